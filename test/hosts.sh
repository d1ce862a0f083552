#!/bin/sh
# Builds the library for Go, and runs the Go tests. It runs in the package's folder.
set -e

stet build --lib c matcher.stet -o go/matcher/lib
cd go
go vet ./...
go test -count=1 -race ./...
