#!/bin/sh
# Runs the Go program in README.md as it's shown, and compares what it prints with the page.
set -eu

# Prints the page's first block of this language.
block() {
	awk -v fence="\`\`\`$1" 'inside && /^```/ { exit } inside { print } $0 == fence { inside = 1 }' README.md
}

work=$(mktemp -d)
trap 'rm -rf "$work"' EXIT
mkdir "$work/go" "$work/job"
cp -R go/*.* go/internal "$work/go"
stet build --lib c invoicing.stet -o "$work/go/native"
block go > "$work/job/main.go"
block text > "$work/shown.txt"

cd "$work/job"
go mod init job
go mod edit -require invoicing@v0.0.0 -replace invoicing="$work/go"
go run . > printed.txt
diff "$work/shown.txt" printed.txt
