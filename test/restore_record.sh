#!/bin/sh
# Follows README.md's steps when the record of a withdrawal is damaged, but the store still lists.
set -eu
. "$(dirname "$0")/helpers.sh"
. "$(dirname "$0")/steps.sh"

"$PROGRAM" lab init
"$PROGRAM" lab import - > receipt 2> warnings <<END
certificate,at,instrument,reference
C1,2026-03-01,mic,gauge
C2,2026-04-01,mic,NPL
C3,2026-05-01,jig,mic
END
cp -R lab backup
"$PROGRAM" lab withdraw C2 --by QA --reason Undone > receipt
"$PROGRAM" lab list > listed
flip_bit lab/2.record "$(grep -abo Undone lab/2.record | cut -d: -f1)"

expect_withdrawal_kept() {
  get_back
  test "$list_status" = 0
  "$PROGRAM" lab list | cmp listed -
  "$PROGRAM" lab trace gauge --since 2026-01-01 | grep -q '^  C3 '
}

expect_withdrawal_kept

# A crash can leave the backup with a useless file of the same name, which mustn't make things worse.
rm -r lab mended
mv damaged lab
echo 'cut short' > backup/2.record
expect_withdrawal_kept

# With the manifest damaged too, nothing can be rescued, and the steps give back just the backup.
rm -r lab mended
mv damaged lab
flip_bit lab/manifest 30
get_back
test "$list_status" = 3
diff -r backup lab
