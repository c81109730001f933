#!/bin/sh
# Times hard sittings with ticks uncovered. The limits leave room for a slow machine.
set -e

# Late ticks leave the most to search. Asking for every tick from the last leaves 33 hidden.
{ seq -f 'reveal %g' 63 -1 0; yes hint | head -n 30; printf 'note A cost 1\ncheck\n'; } > requests
timeout 30 sh -ec '
  for number in $(seq 1 200); do
    "$PROGRAM" --level hard "$number" < requests > sitting
    grep -q "^That was the last hint" sitting
    [ "$(grep "^shown" sitting | tail -n 1 | tr -cd . | wc -c)" -eq 33 ]
  done
'
