#!/bin/sh
# Runs the built program, $PROGRAM, in an empty folder.
set -e

for level in easy medium hard; do
  for number in 0 7 18446744073709551615; do
    "$PROGRAM" --level $level $number < /dev/null > out
    grep -q "$level puzzle $number\$" out
    awk 'length > 80 { print "too wide: " $0; exit 1 }' out
  done
done
