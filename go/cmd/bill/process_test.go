package main

import (
	"os"
	"os/exec"
	"strings"
	"testing"
)

// TestMain lets a test start this program again as the command itself.
func TestMain(m *testing.M) {
	if os.Getenv("RUN_AS_BILL") != "" {
		main()
		return
	}
	m.Run()
}

func runProcess(t *testing.T, request string) (stdout, stderr string, status int) {
	t.Helper()
	var out, log strings.Builder
	command := exec.Command(os.Args[0])
	command.Env = append(os.Environ(), "RUN_AS_BILL=1")
	command.Stdin, command.Stdout, command.Stderr = strings.NewReader(request), &out, &log
	if err := command.Run(); command.ProcessState == nil {
		t.Fatal(err)
	}
	return out.String(), log.String(), command.ProcessState.ExitCode()
}

func TestWithNoPreviousKeyItsAFirstMonth(t *testing.T) {
	request, _, _ := strings.Cut(teamOfFive, ",\n\t\"previous\"")
	if out, log, status := runProcess(t, request+"}"); status != 0 || log != "" || !strings.HasSuffix(out, " 200.00\n") {
		t.Errorf("got status %d, %q\n%s", status, log, out)
	}
}

func TestARefusalExits1AndNamesOnlyTheFirstFault(t *testing.T) {
	spoil := strings.NewReplacer(`"next_month": {"year": 2027, "month": 1,`, `"next_month": {"year": 2027, "month": 13,`)
	const badTier = `"price_changes": [{"day": "2027-02-01", "plan": {"name": "team", "base_fee": 6000, "user_fee": 800,
		"meters": [{"name": "calls", "included": 0, "tiers": [{"above": 0, "rate": {"price": 100, "per": 0}}]}]}}]`
	for request, reason := range map[string]string{
		teamOfFive:        "previous invoice: month is 13, and must be from 1 to 12",
		teamWith(badTier): "price_changes[0].plan.meters[0].tiers[0].rate.per is 0, and must be at least 1",
	} {
		want := "bill: invalid request: " + reason + "\n"
		if out, log, status := runProcess(t, spoil.Replace(request)); status != 1 || log != want || out != "" {
			t.Errorf("got status %d, %q; want %q\n%s", status, log, want, out)
		}
	}
}
