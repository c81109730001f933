#!/bin/sh
# Plays the built program, $PROGRAM, at each level: it takes every hint, and types in the answer
# that they spell out. A whole sitting takes milliseconds, so the time limit is generous.
set -e

for level in easy medium hard; do
  for number in $(seq 0 30) 18446744073709551615; do
    yes hint | head -n 30 | timeout 5 "$PROGRAM" --level $level "$number" > hints
    grep -q "$level puzzle $number\$" hints

    sed -n -e 's/^\([A-E]\) has rank .*/\1/p' -e "s/^[A-E]'s [a-z]* is \([0-9]*\)\./\1/p" hints |
      tr '\n' ' ' > answer
    "$PROGRAM" --level $level "$number" < answer > verdict
    grep -qx 'Solved!' verdict

    awk 'length > 80 { print "too wide: " $0; exit 1 }' verdict
  done
done

# Input that can't be read, such as a folder, is reported with exit code 1.
status=0
"$PROGRAM" 7 < . > sheet 2> complaint || status=$?
[ "$status" -eq 1 ]
grep -q '^guess-tasks: ' complaint

# A sheet that can't be written is reported too, and isn't taken for a success.
status=0
"$PROGRAM" 7 < /dev/null >&- 2> complaint || status=$?
[ "$status" -eq 101 ]
grep -q 'standard output' complaint
