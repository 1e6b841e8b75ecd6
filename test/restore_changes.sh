#!/bin/sh
# Follows README.md's steps back from a backup, when there have been changes since it was made.
set -eu
. "$(dirname "$0")/helpers.sh"
. "$(dirname "$0")/steps.sh"

change() { "$PROGRAM" lab "$@" --by "Ann Lee" --reason "See worksheet $2" > receipt 2> warnings; }

"$PROGRAM" lab init
rows 1 10 | "$PROGRAM" lab import - > receipt 2> warnings
change withdraw C1
"$PROGRAM" lab trace gauge --since 2000-01-01 --save recall > report
mkdir backup
cp lab/* backup

# Some of these are of calibrations that the backup lacks, and some are beyond the damage.
rows 11 200 | "$PROGRAM" lab import - > receipt
change correct C2 --reference NPL
change withdraw C3
change reinstate C1
change correct C12 --instrument jig
change correct C12 --at 1999-01-01
change withdraw C190
change correct C191 --instrument scale
"$PROGRAM" lab list > listed
"$PROGRAM" lab trace gauge --since 2000-01-01 > traced

damage_time_index lab/*.segment

mend_copy
if is_mended; then exit 1; fi
cp -R backup lab
repeat_changes
test "$(wc -l < missing.csv)" -eq 7

rescue_rows
test "$list_status" = 3
rows 1 200 | "$PROGRAM" lab import - > receipt 2> warnings
test "$(awk '{ printf "%s ", $3 }' warnings)" = "C2 C3 C12 C190 C191 "

"$PROGRAM" lab list | cmp listed -
"$PROGRAM" lab changes | cmp changes.csv -
"$PROGRAM" lab traces | grep -q '^recall .* out of date'
"$PROGRAM" lab refresh recall | cmp traced -
