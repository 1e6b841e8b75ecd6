#!/bin/sh
# Follows README.md's steps on drawn stores with drawn damage. Each seed gives the same store again.
set -eu
. "$(dirname "$0")/steps.sh"

# Leaves a number below $1 in $drawn.
draw() {
  state=$(((state * 1103515245 + 12345) % 2147483648))
  drawn=$((state / 65536 % $1))
}

# Runs $1 commands. With so few certificates and values, changes often undo each other.
use_store() {
  for _ in $(seq "$1"); do
    draw "$2"; certificate=C$drawn
    draw 2; at=2026-01-0$((drawn + 1))
    draw 2; values="--at $at --instrument I$drawn --reference gauge"
    draw 8
    case $drawn in
      0 | 1 | 2) command="add $certificate $values" ;;
      3 | 4) command="correct $certificate $values --by QA --reason Mistyped" ;;
      5 | 6) command="withdraw $certificate --by QA --reason Undone" ;;
      7) command="reinstate $certificate --by QA --reason Found" ;;
    esac
    "$PROGRAM" lab $command > receipt 2> warnings || test $? = 1
  done
}

damage() {
  draw "$(wc -c < "$1")"
  flip_bit "$1" "$drawn"
}

trap 'test $? = 0 || echo "The seed was $seed." >&2' EXIT
lost_records=0
for seed in $(seq 1 100); do
  state=$seed
  rm -rf lab backup damaged
  "$PROGRAM" lab init
  use_store 15 3
  cp -R lab backup
  use_store 20 5
  "$PROGRAM" lab list > listed
  for file in lab/*.record; do damage "$file"; done

  # Whenever the damaged store can be listed, the restored one ends with just the same list.
  "$PROGRAM" lab list > receipt 2> problem || continue
  "$PROGRAM" lab changes > receipt 2> problem || lost_records=$((lost_records + 1))
  get_back
  "$PROGRAM" lab list | cmp listed -
done

test "$lost_records" -ge 20
