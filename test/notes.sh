#!/bin/sh
# Times the notes on hard. The limits leave room for a slow machine.
set -e

# These are among the slowest checks that a search found. Each takes up to a tenth of a second.
slow_check() {
  printf '%b\ncheck\n' "$2" | timeout 3 "$PROGRAM" --level hard "$1" > sitting
  grep -qxF "$3" sitting
}

slow_check 14894 'note D cost 1' 'Note 1 is wrong. Study ticks 52 and 53.'
slow_check 1034 'note B period not 11' 'Note 1 is wrong. Study ticks 43 and 44.'
slow_check 33983 'note B rank 2 5\nnote B cost 2 3\nnote D rank 1 4\nnote B period 13' \
  'Note 4 is wrong. Study tick 53.'

# A lone note leaves the most to search. This tries each value alone, and all but 15 are wrong.
number=0
for task in A B C D E; do
  { seq -f 'rank %g' 5; seq -f 'period %g' 6 18; seq -f 'cost %g' 4; } > facts
  while read -r fact; do
    number=$((number + 1))
    printf 'note %s %s\ncheck\nerase %d\n' $task "$fact" $number
  done < facts
done > requests

timeout 40 sh -ec '
  for number in $(seq 1 15); do "$PROGRAM" --level hard "$number" < requests; done
' > sittings
[ "$(grep -c 'is wrong. Study tick' sittings)" -eq $((15 * 95)) ]

# There's no limit on notes.
{ yes 'note D rank 1' | head -n 100000; printf 'erase 1\nnotes\nnote E period 6\nhint\n'; } |
  timeout 20 "$PROGRAM" --level hard 42 > sitting
grep -q '^Note 100001 is wrong' sitting
