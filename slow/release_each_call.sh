#!/bin/sh
# Releases the demo, and a caller for each line of test/callers/every_call.stet, since the proofs that
# a release needs depend on the calls that it makes. Run this from the package's folder.
set -eu
callers=$(mktemp -d)
trap 'rm -rf "$callers"' EXIT

all=test/callers/every_call.stet
first=$(($(sed -n '/^fn main/=' $all) + 1))
last=$(($(wc -l < $all) - 1))
for line in $(seq $first $last); do
  sed "$first,$last{$line!d;}" $all > "$callers/line_$line.stet"
done

test/release.sh demo/main.stet "$callers"/*.stet
