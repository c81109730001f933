#!/bin/sh
# Invents 500 hard puzzles and gives all of their hints. That takes about a second, so the limit
# leaves room for a slow machine, but not for a sitting that anyone would have to wait for.
set -e

yes hint | head -n 30 > requests
timeout 30 sh -ec '
  for number in $(seq 1 500); do "$PROGRAM" --level hard "$number" < requests; done
' > sittings

[ "$(grep -c '^That was the last hint' sittings)" -eq 500 ]
