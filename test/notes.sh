#!/bin/sh
# Times the notes on hard. The limits leave room for a slow machine.
set -e

# A lone note leaves the most to search. This tries each value alone, and all but 15 are wrong.
number=0
for task in A B C D E; do
  { seq -f 'rank %g' 5; seq -f 'period %g' 6 18; seq -f 'cost %g' 4; } > facts
  while read -r fact; do
    number=$((number + 1))
    printf 'note %s %s\ncheck\nerase %d\n' $task "$fact" $number
  done < facts
done > requests

timeout 40 sh -ec '
  for number in $(seq 1 15); do "$PROGRAM" --level hard "$number" < requests; done
' > sittings
[ "$(grep -c 'is wrong. Study tick' sittings)" -eq $((15 * 95)) ]

# There's no limit on notes.
{ yes 'note D rank 1' | head -n 100000; printf 'erase 1\nnotes\nnote E period 6\nhint\n'; } |
  timeout 20 "$PROGRAM" --level hard 42 > sitting
grep -q '^Note 100001 is wrong' sitting
