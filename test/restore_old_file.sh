#!/bin/sh
# Follows README.md's steps when the damage is in a file that the backup has too.
set -eu
. "$(dirname "$0")/helpers.sh"
. "$(dirname "$0")/steps.sh"

"$PROGRAM" lab init
rows 1 1000 | "$PROGRAM" lab import - > receipt 2> warnings
cp -R lab backup
rows 1001 1100 | "$PROGRAM" lab import - > receipt
flip_bit lab/1.segment 40

get_back
"$PROGRAM" lab list > listed
rows 1 1100 | cmp listed -
