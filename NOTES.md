# Notes

## Open questions
- SPEC.md doesn't say what happens to a job that's unfinished when its task's next period starts.
  Here the rest of it is dropped. The hidden tasks never need that rule, but a player's answer may.
- SPEC.md doesn't say when tasks first start. Here they all start at tick 0.

## Rules that must always hold
1. Every puzzle has exactly one solution within its stated ranges.
2. Every revealed tick matches the hidden schedule.
3. The right answer is accepted, and a wrong one is met with a visible tick that it contradicts.
4. A hint is true, and never depends on anything that the players can't see.
5. Most of a puzzle's ticks are hidden.
6. Nobody is kept waiting for a puzzle or a hint.
