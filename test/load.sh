#!/bin/sh
# Sends large feeds through the built caller. It runs in the package's folder, beside hosts.sh, so it
# builds a copy of its own.
set -e

rm -rf tmp/load
mkdir -p tmp/load/matcher
cp -r go/go.mod go/cmd tmp/load
cp go/matcher/*.go go/matcher/*.c tmp/load/matcher
stet build --lib c matcher.stet -o tmp/load/matcher/lib
(cd tmp/load && go build -o matchfeeds ./cmd/matchfeeds)
python3 -B test/load/load.py tmp/load/matchfeeds
