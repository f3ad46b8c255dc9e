#!/bin/sh
# Times trees whose fractions have thousands of digits, in an optimized build.
set -eu
work=$(mktemp -d)
trap 'rm -rf "$work"' EXIT
stet build test/callers/long_fractions.stet -o "$work/long_fractions"

# The limit is in seconds of CPU time, since the other scripts run alongside.
within() {
  echo "$2, within $1 seconds"
  (ulimit -t "$1" && "$work/long_fractions" "$2")
}

within 30 keep_or_sell
for twist in aging costly_failure falling_figure; do within 15 $twist; done
for node in many_customers two_markets days_to_failure unlike_denominators; do within 10 $node; done
