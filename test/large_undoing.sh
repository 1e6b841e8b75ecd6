#!/bin/sh
# Undoes a slip in a large trace straight away, and then with another calibration coming and going
# behind it.
set -eu
. "$(dirname "$0")/large_lab.sh"

change() { "$PROGRAM" lab "$@" --by QA --reason Mistyped > receipt 2> warnings; }

make_large_lab
"$PROGRAM" lab refresh wide --short-chains > report
"$PROGRAM" lab show wide --short-chains > shown

slip=$(tail -n 1 report | awk '{ print $1 }')
change withdraw "$slip"
change reinstate "$slip"
grep -q '^The saved trace wide is current again' receipt
change withdraw "$slip"
"$PROGRAM" lab add late --instrument jig --reference NPL --at 2030-01-01 > receipt
change reinstate "$slip"
"$PROGRAM" lab traces | grep -q "out of date, as certificate $slip "
change withdraw "$slip"
change withdraw late
change reinstate "$slip"
grep -q '^The saved trace wide is current again' receipt
"$PROGRAM" lab show wide --short-chains | cmp shown -
