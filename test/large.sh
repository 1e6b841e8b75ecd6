#!/bin/sh
# Runs large histories through the built program, $PROGRAM.
set -eu
. "$(dirname "$0")/steps.sh"

# Traces a fault in the instrument $2 of the store $1 by both strategies, which have to agree, and
# checks that the planner chooses $3. Leaves the report in the file report.
trace_both_ways() {
  "$PROGRAM" "$1" trace "$2" --since 2000-01-01 --short-chains --explain > report 2> plan
  grep -q "^Strategy: $3," plan
  for strategy in sweep probe; do
    "$PROGRAM" "$1" trace "$2" --since 2000-01-01 --short-chains --strategy "$strategy" > forced
    cmp report forced
  done
}

# Checks the certificates in the report against a plain replay of all.csv, which has no ties.
expect_replay() {
  awk -F, -v gauge="$1" '
    BEGIN { suspect[gauge] = 1 }
    NR > 1 { suspect[$3] = suspect[$4]; if (suspect[$3]) print $1 }
  ' all.csv > expected
  sed '1,/^  certificate /d' report | awk '{ print $1 }' > found
  test -s expected
  cmp expected found
}

# Half a million calibrations, in four levels below a national laboratory.
awk 'function pick(prefix, count) { return prefix int(rand() * count) }
BEGIN {
  print "certificate,at,instrument,reference"
  for (n = 0; n < 500000; n++) {
    kind = rand()
    if (kind < 0.0001) pair = pick("P", 5) ",NPL"
    else if (kind < 0.002) pair = pick("S", 100) "," pick("P", 5)
    else if (kind < 0.04) pair = pick("W", 2000) "," pick("S", 100)
    else pair = pick("T", 60000) "," pick("W", 2000)
    if (n == 1) pair = "S0,rare"
    if (n == 2) pair = "W0,S0"
    day = int(n / 100)
    printf "C%d,%d-%02d-%02dT09:%02d:%02dZ,%s\n", n, 2001 + int(day / 336), int(day / 28) % 12 + 1,
      day % 28 + 1, int(n % 100 / 60), n % 100 % 60, pair
  }
}' > all.csv

# The second import is backdated throughout, and has to be merged with the first.
"$PROGRAM" lab init
awk 'NR == 1 || NR % 2' all.csv | "$PROGRAM" lab import - > receipt
"$PROGRAM" lab trace NPL --since 2000-01-01 --save wide > report
"$PROGRAM" lab import all.csv > receipt
grep -q '^Stored 250,000 calibrations, and skipped 250,000 repeats' receipt
grep -q '^The saved trace wide is now out of date' receipt
"$PROGRAM" lab list > listed
cmp all.csv listed

trace_both_ways lab rare probe
expect_replay rare
trace_both_ways lab NPL sweep
expect_replay NPL
"$PROGRAM" lab refresh wide --short-chains > refreshed
cmp report refreshed
"$PROGRAM" lab show wide --short-chains > shown
sed 1d shown | cmp report -

# A slip is undone straight away, and then with another calibration coming and going behind it.
cp -R lab slipped
change() { "$PROGRAM" slipped "$@" --by QA --reason Mistyped > receipt 2> warnings; }
slip=$(tail -n 1 report | awk '{ print $1 }')
change withdraw "$slip"
change reinstate "$slip"
grep -q '^The saved trace wide is current again' receipt
change withdraw "$slip"
"$PROGRAM" slipped add late --instrument jig --reference NPL --at 2030-01-01 > receipt
change reinstate "$slip"
"$PROGRAM" slipped traces | grep -q "out of date, as certificate $slip "
change withdraw "$slip"
change withdraw late
change reinstate "$slip"
grep -q '^The saved trace wide is current again' receipt
"$PROGRAM" slipped show wide --short-chains | cmp shown -
rm -r slipped

# Two thousand changes, which are also made to all.csv.
mv all.csv export.csv
awk -F, -v OFS=, '
  NR % 1250 == 0 { print "withdraw " $1 > "planned"; next }
  NR % 1250 == 250 { print "withdraw " $1 "\nreinstate " $1 > "planned" }
  NR % 1250 == 500 { $3 = "X" NR; print "correct " $1 " --instrument " $3 > "planned" }
  NR % 1250 == 750 { $4 = "rare"; print "correct " $1 " --reference " $4 > "planned" }
  { print }
' export.csv > all.csv
while read -r change; do "$PROGRAM" lab $change --by QA --reason Mistyped; done < planned > receipts

# Each mark that's undone straight away comes off, and the first one that isn't stays to the end.
awk '
  /now out of date/ { printf "M" } /current again/ { printf "C" }
  /^Reinstated/ { printf "r" } /^(Withdrew|Corrected)/ { printf "c" }
' receipts | grep -Eq '^([cr]|cMrC)*cMc[cr]*$'
test "$("$PROGRAM" lab changes | wc -l)" -eq 2001

# The old export undoes none of them, and a new store of what stands prints just the same.
"$PROGRAM" lab import export.csv > receipt 2> warnings
grep -q '^Stored 0 calibrations, and skipped 500,000 repeats' receipt
test "$(wc -l < warnings)" -eq 1200
"$PROGRAM" lab list | cmp all.csv -
"$PROGRAM" new init
"$PROGRAM" new import all.csv > receipt 2> warnings
trace_both_ways lab NPL sweep
expect_replay NPL
for gauge in rare NPL; do
  "$PROGRAM" new trace "$gauge" --since 2000-01-01 --short-chains --explain > report 2>&1
  "$PROGRAM" lab trace "$gauge" --since 2000-01-01 --short-chains --explain 2>&1 | cmp report -
done

# A check works on a read-only copy, and reads as far as the last byte of each file.
cp -R lab backup
chmod -R a-w backup
checked=$("$PROGRAM" backup check)
chmod -R u+w backup
test "$checked" = "No damage found."
for file in backup/[0-9]*; do
  flip_bit "$file" $(($(wc -c < "$file") - 1))
  echo "caltrace: $file is damaged"
done | sort > expected
status=0
"$PROGRAM" backup check > report 2> problems || status=$?
test "$status" = 3
test ! -s report
sort problems | cmp expected -
rm -r backup

# One chain of 100,000 links, all in the same instant.
"$PROGRAM" deep init
awk 'BEGIN {
  print "certificate,at,instrument,reference"
  for (n = 0; n < 100000; n++) printf "C%d,2020-01-01,I%d,I%d\n", n, n, n + 1
}' | "$PROGRAM" deep import - > receipt
trace_both_ways deep I100000 sweep
grep -q '^Affected certificates: 100000$' report

# A balance is checked against itself $2 times, and a pipette is then calibrated from it.
self_checks() {
  "$PROGRAM" "$1" init
  awk -v count="$2" 'BEGIN {
    print "certificate,at,instrument,reference"
    print "C1,2000-01-01,balance,mass"
    for (n = 0; n < count; n++) {
      printf "S%d,%d-%02d-%02d,balance,balance\n", n, 2001 + int(n / 336), int(n / 28) % 12 + 1,
        n % 28 + 1
    }
    print "C2,9000-01-01,pipette,balance"
  }' | "$PROGRAM" "$1" import - > receipt
  "$PROGRAM" "$1" trace mass --since 2000-01-01 > report
  grep -q "^Affected certificates: $(($2 + 2))$" report
  tail -n 1 report | grep -q '  mass > balance (C1) > pipette (C2)$'
}

# Ten years of daily ones print less than 1 MB.
self_checks decade 3653
test "$(wc -c < report)" -lt 1000000

# This would take many minutes if each line's chain walked back through the checks before it.
self_checks endless 500000
"$PROGRAM" endless trace mass --since 2000-01-01 --short-chains | cmp report -

# Of 200,000 references, the store knows every other one.
awk 'BEGIN {
  print "certificate,at,instrument,reference"
  for (n = 199999; n >= 0; n--) printf "D%d,2021-01-01,jig,%s%d\n", n, n % 2 ? "I" : "X", n / 2
}' > mixed.csv
"$PROGRAM" deep import mixed.csv > receipt 2> warnings
awk -F, '$4 ~ /^X/ { print "\"" $4 "\"", $1 }' mixed.csv > expected
awk '{ print $4, $7 }' warnings | cmp expected -
