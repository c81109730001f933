#!/bin/sh
# Times hard sittings with ticks uncovered. The limits leave room for a slow machine.
set -e

# These are among the slowest checks that a search found. Each takes under a fifth of a second.
slow_check() {
  { printf 'reveal %s\n' $2; printf '%s\ncheck\n' "$3"; } |
    timeout 3 "$PROGRAM" --level hard "$1" > sitting
  grep -qxF "$4" sitting
}

slow_check 74071 '0 1 4 7 15 17 26 27 31 37 43 44 46 47 48 50 51 52 53 54 55 58 59 61 63' \
  'note C cost 1' 'Note 1 is wrong. Study ticks 46 and 47.'
slow_check 50912 '1 5 23 44 53 55 57 58 59 61 62 63' \
  'note A cost 1' 'Note 1 is wrong. Study ticks 58 and 59.'

# Late ticks leave the most to search. Asking for every tick from the last leaves 33 hidden.
{ seq -f 'reveal %g' 63 -1 0; yes hint | head -n 30; printf 'note A cost 1\ncheck\n'; } > requests
timeout 30 sh -ec '
  for number in $(seq 1 200); do
    "$PROGRAM" --level hard "$number" < requests > sitting
    grep -q "^That was the last hint" sitting
    [ "$(grep "^shown" sitting | tail -n 1 | tr -cd . | wc -c)" -eq 33 ]
  done
'
