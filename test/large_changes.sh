#!/bin/sh
# Makes two thousand changes among half a million calibrations, and then checks the files that they
# leave.
set -eu
. "$(dirname "$0")/helpers.sh"
. "$(dirname "$0")/large_lab.sh"

make_large_lab
"$PROGRAM" lab refresh wide --short-chains > report

# Each change is also made to all.csv.
mv all.csv export.csv
awk -F, -v OFS=, '
  NR % 1250 == 0 { print "withdraw " $1 > "planned"; next }
  NR % 1250 == 250 { print "withdraw " $1 "\nreinstate " $1 > "planned" }
  NR % 1250 == 500 { $3 = "X" NR; print "correct " $1 " --instrument " $3 > "planned" }
  NR % 1250 == 750 { $4 = "rare"; print "correct " $1 " --reference " $4 > "planned" }
  { print }
' export.csv > all.csv
while read -r change; do "$PROGRAM" lab $change --by QA --reason Mistyped; done < planned > receipts

# Each mark that's undone straight away comes off, and the first one that isn't stays to the end.
awk '
  /now out of date/ { printf "M" } /current again/ { printf "C" }
  /^Reinstated/ { printf "r" } /^(Withdrew|Corrected)/ { printf "c" }
' receipts | grep -Eq '^([cr]|cMrC)*cMc[cr]*$'
test "$("$PROGRAM" lab changes | wc -l)" -eq 2001

# The old export undoes none of them, and a new store of what stands prints just the same.
"$PROGRAM" lab import export.csv > receipt 2> warnings
grep -q '^Stored 0 calibrations, and skipped 500,000 repeats' receipt
test "$(wc -l < warnings)" -eq 1200
"$PROGRAM" lab list | cmp all.csv -
"$PROGRAM" new init
"$PROGRAM" new import all.csv > receipt 2> warnings
trace_both_ways lab NPL sweep
expect_replay NPL
for gauge in rare NPL; do
  "$PROGRAM" new trace "$gauge" --since 2000-01-01 --short-chains --explain > report 2>&1
  "$PROGRAM" lab trace "$gauge" --since 2000-01-01 --short-chains --explain 2>&1 | cmp report -
done

# A check works on a read-only copy, and reads as far as the last byte of each file.
cp -R lab backup
chmod -R a-w backup
checked=$("$PROGRAM" backup check)
chmod -R u+w backup
test "$checked" = "No damage found."
for file in backup/[0-9]*; do
  flip_bit "$file" $(($(wc -c < "$file") - 1))
  echo "caltrace: $file is damaged"
done | sort > expected
status=0
"$PROGRAM" backup check > report 2> problems || status=$?
test "$status" = 3
test ! -s report
sort problems | cmp expected -
rm -r backup
