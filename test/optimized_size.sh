#!/bin/sh
# Runs the large trees again in optimized builds, whose inlining can make a recursion's frames larger.
set -eu
work=$(mktemp -d)
trap 'rm -rf "$work"' EXIT

for name in size figures_size; do
  stet build test/$name.stet -o "$work/$name"
  "$work/$name"
done
