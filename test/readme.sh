#!/bin/sh
# Runs README.md's examples in order, which have to print just what it shows.
set -eu
readme="$(dirname "$0")/../README.md"

# Prints what's inside the page's blocks of the kind $1.
blocks() { awk -v kind="$1" '/^```/ { inside = $0 == "```" kind; next } inside' "$readme"; }

caltrace() { "$PROGRAM" "$@"; }

blocks sh > examples
blocks text > expected
test -s expected
. ./examples > printed 2>&1
diff expected printed
