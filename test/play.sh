#!/bin/sh
# Plays the built program, $PROGRAM.
set -eu

expect_count() {
  count=$(grep -cF -- "$1" out || true)
  [ "$count" = "$2" ] || { echo "expected '$1' $2 times, but found it $count times"; exit 1; }
}

printf 'e w\nquit\n' | "$PROGRAM" > out
expect_count 'TOUCHDOWN!' 1

# Bytes that aren't text, and a line of a million hops.
{ printf '\377\000\n'; yes s | head -n 1000000 | tr '\n' ' '; } | "$PROGRAM" > out
expect_count "That isn't a command." 1
expect_count 'hops of that line left over' 1
