#!/bin/sh
# Pastes each of README.md's programs into a fresh project that has added the package. It has to check
# with no warning, and print exactly the text that's shown below it.
set -eu
package=$PWD
work=$(mktemp -d)
trap 'rm -rf "$work"' EXIT

# Program n goes to n.stet, and the block that comes straight after it to n.txt.
awk -v work="$work" '
  /^```/ { file = "" }
  file { print > file }
  $0 == "```stet" { file = work "/" (++n) ".stet" }
  $0 == "```text" && previous == "```" { file = work "/" n ".txt" }
  { previous = $0 }
' README.md

stet new "$work/app" tool empty > /dev/null
cd "$work/app"
stet add "$package" local/decisions > /dev/null
for example in "$work"/*.stet; do
  cp "$example" src/main.stet
  stet run > "$work/printed"
  diff "${example%.stet}.txt" "$work/printed"
  stet check > "$work/checked" 2>&1
  if grep warning "$work/checked"; then exit 1; fi
done
