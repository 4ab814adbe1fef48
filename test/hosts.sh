#!/bin/sh
# Builds the library for Go, and runs the Go tests against it.
set -eu

stet build --lib c invoicing.stet -o go/native
cd go
go vet ./...
go test -count=1 ./...
