# What the scripts share to make a large store, and to check its traces.

# Leaves half a million calibrations in all.csv, in four levels below a national laboratory.
write_large_csv() {
  awk 'function pick(prefix, count) { return prefix int(rand() * count) }
  BEGIN {
    print "certificate,at,instrument,reference"
    for (n = 0; n < 500000; n++) {
      kind = rand()
      if (kind < 0.0001) pair = pick("P", 5) ",NPL"
      else if (kind < 0.002) pair = pick("S", 100) "," pick("P", 5)
      else if (kind < 0.04) pair = pick("W", 2000) "," pick("S", 100)
      else pair = pick("T", 60000) "," pick("W", 2000)
      if (n == 1) pair = "S0,rare"
      if (n == 2) pair = "W0,S0"
      day = int(n / 100)
      printf "C%d,%d-%02d-%02dT09:%02d:%02dZ,%s\n", n, 2001 + int(day / 336), int(day / 28) % 12 + 1,
        day % 28 + 1, int(n % 100 / 60), n % 100 % 60, pair
    }
  }' > all.csv
}

# Enters those in the store lab, with a saved trace named wide that's out of date. The second import
# is backdated throughout, and has to be merged with the first.
make_large_lab() {
  write_large_csv
  "$PROGRAM" lab init
  awk 'NR == 1 || NR % 2' all.csv | "$PROGRAM" lab import - > receipt 2> warnings
  "$PROGRAM" lab trace NPL --since 2000-01-01 --save wide > report
  "$PROGRAM" lab import all.csv > receipt
  grep -q '^Stored 250,000 calibrations, and skipped 250,000 repeats' receipt
  grep -q '^The saved trace wide is now out of date' receipt
  "$PROGRAM" lab list > listed
  cmp all.csv listed
}

# Traces a fault in the instrument $2 of the store $1 by both strategies, which have to agree, and
# checks that the planner chooses $3. Leaves the report in the file report.
trace_both_ways() {
  "$PROGRAM" "$1" trace "$2" --since 2000-01-01 --short-chains --explain > report 2> plan
  grep -q "^Strategy: $3," plan
  for strategy in sweep probe; do
    "$PROGRAM" "$1" trace "$2" --since 2000-01-01 --short-chains --strategy "$strategy" > forced
    cmp report forced
  done
}

# Checks the certificates in the report against a plain replay of all.csv, which has no ties.
expect_replay() {
  awk -F, -v gauge="$1" '
    BEGIN { suspect[gauge] = 1 }
    NR > 1 { suspect[$3] = suspect[$4]; if (suspect[$3]) print $1 }
  ' all.csv > expected
  sed '1,/^  certificate /d' report | awk '{ print $1 }' > found
  test -s expected
  cmp expected found
}
