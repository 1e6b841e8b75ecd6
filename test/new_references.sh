#!/bin/sh
# Imports 200,000 references at once, of which the store knows every other one.
set -eu
. "$(dirname "$0")/helpers.sh"

"$PROGRAM" lab init
long_chain | "$PROGRAM" lab import - > receipt 2> warnings

awk 'BEGIN {
  print "certificate,at,instrument,reference"
  for (n = 199999; n >= 0; n--) printf "D%d,2021-01-01,jig,%s%d\n", n, n % 2 ? "I" : "X", n / 2
}' > mixed.csv
"$PROGRAM" lab import mixed.csv > receipt 2> warnings
awk -F, '$4 ~ /^X/ { print "\"" $4 "\"", $1 }' mixed.csv > expected
awk '{ print $4, $7 }' warnings | cmp expected -
