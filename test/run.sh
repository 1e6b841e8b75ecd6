#!/bin/sh
# Tries the built program, $PROGRAM, on real files, with several runs at once.
set -eu

"$PROGRAM" lab init
for number in $(seq 1 40); do
  "$PROGRAM" lab add "C$number" --instrument "mic-$number" --reference gauge --at 2026-03-10 \
    > "receipt-$number" 2> "warning-$number" &
done
wait

test "$(cat receipt-* | grep -c '^Stored 1 calibration\.$')" = 40
test "$("$PROGRAM" lab list | grep -c ',gauge$')" = 40
test "$(cat warning-* | grep -c '"gauge"')" = 1

# Each certificate is withdrawn by two runs at once, and just one of them is recorded.
for number in $(seq 1 40); do
  "$PROGRAM" lab withdraw "C$((number % 20 + 1))" --by QA --reason Undone > "receipt-$number" &
done
wait

test "$(cat receipt-* | grep -c '^Withdrew ')" = 20
test "$(cat receipt-* | grep -c ' is unchanged\.$')" = 20
test "$("$PROGRAM" lab changes | grep -c ',withdraw,')" = 20
test "$("$PROGRAM" lab list | grep -c ',gauge$')" = 20
