# Notes

## Open questions
- SPEC.md doesn't say what happens to a job that's unfinished when its task's next period starts.
  Here the rest of it is dropped. The hidden tasks never need that rule, but a player's answer may.
  If work carried over instead, 4% of easy puzzles and 10% of hard ones would have other solutions.
- SPEC.md doesn't say when tasks first start. Here they all start at tick 0.
- May a hint build on ranks that the players skipped? Here it does, since they follow from the
  visible ticks. So skipping to the last rank names its task at once, with no ticks to study first.
  It could say "It's the task that's left over" first.
- Should a medium or hard puzzle always have a dead end? Here 44% and 9% have none. Requiring one
  would change which puzzle those numbers give.
- Should a hint always narrow things down? In 1 hard puzzle in 200, such as 31, one cites every
  visible tick, since without any of them there'd be more to try. It could just give its answer.
- Should the example in `help` never be a solution? It solves about 1 easy puzzle in 12,000, such as
  4506. An example with two equal periods would solve none.
- Should `guess-tasks 7 > sheet` just print the puzzle? Here it waits for the keyboard, with its
  prompt in the file, until Ctrl-D. That lets a group play through `| tee`.

## Rules that must always hold
1. Every puzzle has exactly one solution within its stated ranges.
2. Every revealed tick matches the hidden schedule.
3. The right answer is accepted, and a wrong one is met with a visible tick that it contradicts.
4. A hint is true, and never depends on anything that the players can't see.
5. Most of a puzzle's ticks are hidden.
6. Nobody is kept waiting for a puzzle or a hint.
7. A level and a number always give the same puzzle, and it's no harder than the level says.

## Other rules
- A guess that's out of range or names a task twice isn't an answer. It's told which rule it breaks,
  and gets no tick.
- Top ranks are judged only on the tasks that they list, and not on whether they leave room for the
  others. There's no limit on guesses.
- Top ranks that fit the visible ticks may still be wrong, except in an easy puzzle.
- The hidden tasks have different periods, and none of their work is dropped. Players aren't told
  this, so no hint relies on it, and the solution is the only one even without it.
- After the last hint about rank N, `hint N` starts that rank's hints again.
- When input isn't a terminal, there's no prompt or list of commands.
- The exit code is 0 whether or not the puzzle is solved, 1 if input can't be read, and 2 for a bad
  command line. If output can't be written it's 101, or 141 for a closed pipe, or 1 if it was the
  prompt that failed.
