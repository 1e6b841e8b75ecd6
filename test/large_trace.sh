#!/bin/sh
# Traces a narrow fault and a wide one among half a million calibrations.
set -eu
. "$(dirname "$0")/large_lab.sh"

make_large_lab
trace_both_ways lab rare probe
expect_replay rare
trace_both_ways lab NPL sweep
expect_replay NPL
"$PROGRAM" lab refresh wide --short-chains > refreshed
cmp report refreshed
"$PROGRAM" lab show wide --short-chains > shown
sed 1d shown | cmp report -
