#!/bin/sh
# Releases callers of the package, each from a fresh project that has added it. A caller's release
# proves some of the package's claims again, and without the help of proofs/found/.
#
# The arguments are the callers' main files. With none, it takes README.md's example under "Figures",
# and a program that makes every call.
set -eu
package=$PWD
work=$(mktemp -d)
trap 'rm -rf "$work"' EXIT

if [ $# -eq 0 ]; then
  sed -n '/^## Figures$/,/^```$/p' README.md | sed '1,/^```stet$/d; $d' > "$work/figures.stet"
  set -- "$work/figures.stet" test/callers/every_call.stet
fi

for caller in "$@"; do
  echo "Releasing $caller"
  rm -rf "$work/app"
  stet new "$work/app" tool empty > /dev/null
  cp "$caller" "$work/app/src/main.stet"
  (
    cd "$work/app"
    stet add "$package" local/decisions > /dev/null
    stet check --fix
    stet release
    out/main > /dev/null
  )
done
