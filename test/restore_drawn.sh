#!/bin/sh
# Follows README.md's steps on drawn stores with drawn damage. Each seed gives the same store again.
set -eu
. "$(dirname "$0")/helpers.sh"
. "$(dirname "$0")/steps.sh"

# Leaves a number below $1 in $drawn.
draw() {
  state=$(((state * 1103515245 + 12345) % 2147483648))
  drawn=$((state / 65536 % $1))
}

# Runs $1 commands. With so few certificates and values, changes often undo each other.
use_store() {
  for _ in $(seq "$1"); do
    draw "$2"; certificate=C$drawn
    draw 2; at=2026-01-0$((drawn + 1))
    draw 2; values="--at $at --instrument I$drawn --reference gauge"
    draw 8
    case $drawn in
      0 | 1 | 2) command="add $certificate $values" ;;
      3 | 4) command="correct $certificate $values --by QA --reason Mistyped" ;;
      5 | 6) command="withdraw $certificate --by QA --reason Undone" ;;
      7) command="reinstate $certificate --by QA --reason Found" ;;
    esac
    "$PROGRAM" lab $command > receipt 2> warnings || test $? = 1
  done
}

damage() {
  draw "$(wc -c < "$1")"
  flip_bit "$1" "$drawn"
}

trap 'test $? = 0 || echo "The seed was $seed." >&2' EXIT
lost_records=0
for seed in $(seq 1 100); do
  state=$seed
  rm -rf lab backup damaged mended
  "$PROGRAM" lab init
  use_store 15 3
  cp -R lab backup
  use_store 20 5
  "$PROGRAM" lab list > listed
  for file in lab/*.record; do damage "$file"; done

  # Whenever the damaged store can be listed, the restored one ends with just the same list.
  "$PROGRAM" lab list > receipt 2> problem || continue
  "$PROGRAM" lab changes > receipt 2> problem || lost_records=$((lost_records + 1))
  get_back
  "$PROGRAM" lab list | cmp listed -
done

test "$lost_records" -ge 20

# The first import is large enough that later entries aren't merged with it.
echo certificate,at,instrument,reference > early.csv
for number in $(seq 1 60); do echo "E$number,2025-01-01,jig,gauge"; done >> early.csv

whole=0
rescued=0
for seed in $(seq 101 160); do
  state=$seed
  rm -rf lab backup damaged mended sound
  "$PROGRAM" lab init
  "$PROGRAM" lab import early.csv > receipt 2> warnings
  use_store 10 3
  "$PROGRAM" lab trace gauge --since 2026-01-01 --save recall > report 2> warnings
  cp -R lab backup
  draw 12
  use_store "$drawn" 5
  cp -R lab sound

  is_whole=true
  for file in $(ls lab | grep '^[0-9]'); do
    draw 2
    if [ "$drawn" = 0 ] && [ ! -f "backup/$file" ]; then damage "lab/$file"; is_whole=false; fi
  done

  # Whatever now happens to the files that the backup has, it costs nothing more.
  "$PROGRAM" lab list > listed 2> problem || test $? = 3
  for file in $(ls lab | grep '^[0-9]'); do
    draw 3
    if [ ! -f "backup/$file" ]; then continue; fi
    case $drawn in
      0) damage "lab/$file" ;;
      1) rm "lab/$file" ;;
    esac
  done

  get_back
  if $is_whole; then
    diff -r sound lab
    whole=$((whole + 1))
  else
    cmp listed rescued.csv
    rescued=$((rescued + 1))
  fi
done

test "$whole" -ge 10
test "$rescued" -ge 10
