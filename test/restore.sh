#!/bin/sh
# Follows README.md's steps from a damaged segment back to a working store.
set -eu
. "$(dirname "$0")/helpers.sh"
. "$(dirname "$0")/steps.sh"

"$PROGRAM" lab init
rows 1 10 | "$PROGRAM" lab import - > receipt 2> warnings
"$PROGRAM" lab trace gauge --since 2000-01-01 --save recall > report
mkdir backup
cp lab/* backup

# This is merged with the first import, and then loses the later part of its time index.
rows 11 200 | "$PROGRAM" lab import - > receipt
damage_time_index lab/*.segment

mend_copy
if is_mended; then exit 1; fi
cp -R backup lab
"$PROGRAM" lab show recall > report

rescue_rows
test "$list_status" = 3
rescued=$(($(wc -l < rescued.csv) - 1))
test "$rescued" -gt 10
rows 1 "$rescued" | cmp rescued.csv -
rows 11 200 | "$PROGRAM" lab import - > receipt

"$PROGRAM" lab list > listed
rows 1 200 | cmp listed -
"$PROGRAM" lab traces | grep -q '^recall .* out of date'
"$PROGRAM" lab refresh recall | grep -q '^Affected certificates: 200$'
