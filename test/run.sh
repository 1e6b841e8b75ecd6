#!/bin/sh
# Tries the built program, $PROGRAM, on real files, with several runs at once.
set -eu

"$PROGRAM" lab init
for number in $(seq 1 40); do
  "$PROGRAM" lab add "C$number" --instrument "mic-$number" --reference gauge --at 2026-03-10 \
    > "receipt-$number" 2> "warning-$number" &
done
wait

test "$(cat receipt-* | grep -c '^Stored 1 calibration\.$')" = 40
test "$("$PROGRAM" lab list | grep -c ',gauge$')" = 40
test "$(cat warning-* | grep -c '"gauge"')" = 1
