#!/bin/sh
# Traces one chain of 100,000 links, all in the same instant.
set -eu
. "$(dirname "$0")/helpers.sh"
. "$(dirname "$0")/large_lab.sh"

"$PROGRAM" lab init
long_chain | "$PROGRAM" lab import - > receipt 2> warnings
trace_both_ways lab I100000 sweep
grep -q '^Affected certificates: 100000$' report
