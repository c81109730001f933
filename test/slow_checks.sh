#!/bin/sh
# Times some of the slowest checks that a search found on hard. Each takes under a fifth of a
# second, so the limit leaves room for a slow machine.
set -e

# Takes a puzzle's number, the ticks to uncover, the notes to take, and the reply to expect.
slow_check() {
  { for tick in $2; do echo "reveal $tick"; done; printf '%b\ncheck\n' "$3"; } |
    timeout 3 "$PROGRAM" --level hard "$1" > sitting
  grep -qxF "$4" sitting
}

slow_check 14894 '' 'note D cost 1' 'Note 1 is wrong. Study ticks 52 and 53.'
slow_check 1034 '' 'note B period not 11' 'Note 1 is wrong. Study ticks 43 and 44.'
slow_check 33983 '' 'note B rank 2 5\nnote B cost 2 3\nnote D rank 1 4\nnote B period 13' \
  'Note 4 is wrong. Study tick 53.'
slow_check 74071 '0 1 4 7 15 17 26 27 31 37 43 44 46 47 48 50 51 52 53 54 55 58 59 61 63' \
  'note C cost 1' 'Note 1 is wrong. Study ticks 46 and 47.'
slow_check 50912 '1 5 23 44 53 55 57 58 59 61 62 63' \
  'note A cost 1' 'Note 1 is wrong. Study ticks 58 and 59.'
