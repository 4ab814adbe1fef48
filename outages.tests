import ./helpers { active, amount_off, brief, down, jan_days, paused, percent_off, round_prices }

// Small for two users is 37.20 a month, or 1.20 a day.
const pair = active("small", 2)

fn all_month(terms: Terms) -> List<Terms> { List.filled(31, terms) }

fn paid(amount: Price, terms: Terms = pair) -> Prepayment { Prepayment { terms, amount } }

fn given_back(days: [Terms], outages: [Outage], prepaid: Prepayment? = none) -> List<Text> {
  outage_lines(jan_days(1, 31), days, outages, prepaid, round_prices).map(brief)
}

test "an outage may be one day long, and no shorter" {
  check_outages([down(5, 5)])
  expect check_outages([down(5, 5), down(5, 4)]) fails :backward_outage(1)
}

test "only the month's own days count, however long an outage is" {
  expect given_back(all_month(pair), [down(-5, 0), down(32, 40)]) == []
  expect given_back(all_month(pair), [down(-700_000, 2_900_000)])
    == ["outage 01-01..01-31 small x2 -37.20"]
}

test "outages that share a day count as one, in any order" {
  var outages: List<Outage> = [down(10, 12), down(12, 14), each(down(10, 12), down(11, 11))]
  outages.swap(0, each(0..3))
  expect given_back(all_month(pair), outages) == ["outage 01-10..01-14 small x2 -6.00"]
}

test "outages that only follow each other have their own lines" {
  expect given_back(all_month(pair), [down(13, 14), down(10, 12)])
    == ["outage 01-10..01-12 small x2 -3.60", "outage 01-13..01-14 small x2 -2.40"]
}

test "an outage that adds no day doesn't lose a cent to rounding" {
  outages: List<Outage> = [down(1, 5), down(6, 9)]
  expect given_back(all_month(pair), outages, paid(10.00))
    == ["outage 01-01..01-05 small x2 -1.61", "outage 01-06..01-09 small x2 -1.29"]
  expect given_back(all_month(pair), outages + [down(3, 7)], paid(10.00))
    == ["outage 01-01..01-09 small x2 -2.90"]
}

test "a paused day has no fee to give back" {
  days = List.filled_by(31, at => if 10 <= at < 12 { paused("small", 2) } else { pair })
  expect given_back(days, [down(11, 12)], paid(37.20)) == []
  expect given_back(days, [down(10, 14)], paid(37.20))
    == ["outage 01-10..01-10 small x2 -1.20", "outage 01-13..01-14 small x2 -2.40"]
}

test "no more is given back than a discount left to pay" {
  half = Terms { ..pair, discount: percent_off(50, 2) }
  expect given_back(all_month(half), [down(10, 12)], each(none, paid(18.60, half)))
    == ["outage 01-10..01-12 small x2 -1.80"]

  free = Terms { ..pair, discount: amount_off(50.00, 2) }
  expect given_back(all_month(free), [down(10, 12)]) == ["outage 01-10..01-12 small x2 0.00"]
}

test "days that were paid in advance get the lower of that and the month's list fee" {
  expect given_back(all_month(pair), [down(10, 12)], paid(31.00))
    == ["outage 01-10..01-12 small x2 -3.00"]
  expect given_back(all_month(pair), [down(10, 12)], paid(62.00))
    == ["outage 01-10..01-12 small x2 -3.60"]
}

test "days whose users changed get their new fee back, whatever was paid in advance" {
  days = List.filled_by(31, at => if at < 10 { pair } else { active("small", 3) })
  expect given_back(days, [down(10, 12)], paid(3.10))
    == ["outage 01-10..01-10 small x2 -0.10", "outage 01-11..01-12 small x3 -2.60"]
}
