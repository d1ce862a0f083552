#!/bin/sh
# Builds the library for Go, runs the Go tests, and sends large feeds through the built caller.
# It runs in the package's folder.
set -e

stet build --lib c matcher.stet -o go/matcher/lib
cd go
go vet ./...
go test -count=1 -race ./...
go build -o ../tmp/matchfeeds ./cmd/matchfeeds
python3 -B ../test/load/load.py ../tmp/matchfeeds
