#!/bin/sh
# Traces an instrument that has been checked against itself a great many times.
set -eu

# A balance is checked against itself $2 times, and a pipette is then calibrated from it.
self_checks() {
  "$PROGRAM" "$1" init
  awk -v count="$2" 'BEGIN {
    print "certificate,at,instrument,reference"
    print "C1,2000-01-01,balance,mass"
    for (n = 0; n < count; n++) {
      printf "S%d,%d-%02d-%02d,balance,balance\n", n, 2001 + int(n / 336), int(n / 28) % 12 + 1,
        n % 28 + 1
    }
    print "C2,9000-01-01,pipette,balance"
  }' | "$PROGRAM" "$1" import - > receipt 2> warnings
  "$PROGRAM" "$1" trace mass --since 2000-01-01 > report
  grep -q "^Affected certificates: $(($2 + 2))$" report
  tail -n 1 report | grep -q '  mass > balance (C1) > pipette (C2)$'
}

# Ten years of daily ones print less than 1 MB.
self_checks decade 3653
test "$(wc -c < report)" -lt 1000000

# This would take many minutes if each line's chain walked back through the checks before it.
self_checks endless 500000
"$PROGRAM" endless trace mass --since 2000-01-01 --short-chains | cmp report -
