# Notes

## Rules that must always hold
1. Every puzzle has exactly one solution within its stated ranges.
2. Every visible tick matches the hidden schedule, whether it was on the sheet or uncovered later.
3. The right answer is accepted, and a wrong one is met with a visible tick that it contradicts.
4. A hint is true, and never depends on anything that the players can't see.
5. Most of a puzzle's ticks are hidden, all through the sitting: at most 31 are ever visible.
6. Nobody is kept waiting for a puzzle, a hint or a check, whatever the notes say, even on hard.
7. A level and a number always give the same puzzle, and it's no harder than the level says.
8. Taking, listing and erasing notes gives nothing away: the same such lines get the same replies in
   every puzzle of a level.
9. `check` never calls a true note wrong or passes a false one, and the visible ticks that it cites
   are enough to show the mistake.
10. Hints and guesses add no notes, and notes never affect how a guess is judged.
11. No tick is uncovered that the group didn't ask for, and none is hidden again during the sitting.
12. A dead end is always warned of, and the warning gives nothing away.
13. A note that could be true is never told that it would leave no possible answer.
14. The hints are only said to have run out once every fact has been given in the sitting.
15. No line that a sitting prints is wider than 80 columns.
16. At a terminal, all from the title to the first prompt fits in 24 rows, at every level.

## Other rules
- A hint builds on the ranks above, even if the players skipped them. So skipping to the last rank
  names its task at once, with no ticks to study first.
- A medium or hard puzzle needn't have a dead end.
- A hint may cite every visible tick, as one does in hard puzzle 31.
- The example guess in `help` may be the solution, as it is in easy puzzle 4506.
- `guess-tasks 7 > sheet` waits for the keyboard until Ctrl-D, with its prompt in the file. That
  lets a group play through `| tee`.
- A guess that's out of range or names a task twice isn't an answer. It's told which rule it breaks,
  and gets no tick.
- Top ranks are judged only on the tasks that they list, and not on whether they leave room for the
  others. There's no limit on guesses.
- Top ranks that fit the visible ticks may still be wrong, except in an easy puzzle. On medium and
  hard the reply always says so, even if they're right or the puzzle has no dead end.
- The hidden tasks have different periods, and none of their work is dropped. Players aren't told
  this, so no hint relies on it, and the solution is the only one even without it.
- After the last hint about rank N, `hint N` starts that rank's hints again.
- After the last rank's hints, `hint` names the first rank with a fact not yet given, if there is
  one, and doesn't go there. Naming a fact's ticks doesn't give it, and nor does a note that settles
  it, until `hint` passes over it.
- Notes last for the sitting. They're numbered from 1, and no number is reused. There's no limit on
  them, and one that adds nothing to the others is still kept.
- A refused note changes nothing. It's told the first of these: it isn't of the form, its task is
  unknown, a value is out of range, no answer would obey it, or it clashes with the other notes.
  Ticks play no part, so a clash doesn't say which of the notes is false.
- Case is ignored in every command, but commas only in a guess or a note. Any line whose first word
  is `erase`, and that isn't just that and a note's number, gets `There's no such note.`
- `check` gives the earliest tick that's enough by itself, or else a list from which no tick can be
  left out. The same sitting always gets the same replies.
- While a note is false, `hint` gives `check`'s reply and doesn't move on, even after the last hint.
- `hint` passes over a fact for which the table leaves one value, even if its ticks have just been
  given. The fact then counts as given, even if the notes are erased. `hint N` ignores the notes.
- An uncovered tick is a visible tick like any other, until the sitting ends. Uncovering leaves the
  notes as they are, and doesn't move the hints on or back.
- A refused `reveal` uncovers nothing. It's told the first of these: the rest of the line isn't one
  or two whole numbers, one is outside the timeline, or most ticks would no longer be hidden. That
  last reply says how many more can be uncovered, and ticks that are visible already don't count.
- A number after `reveal` may have a sign, and any number of digits. So `reveal +07` is tick 7.
- A longer line breaks at the last space that leaves at most 80 columns before it. That space is
  dropped, and the rest is indented five spaces, under the same rule. The prompt doesn't count, as
  the player's Enter ends its line. So pasted lines, or a copy made by `| tee`, can show a reply's
  first line after the prompt.
- When input isn't a terminal, there's no prompt, and nothing about how to guess or `help`.
- The exit code is 0 whether or not the puzzle is solved, 1 if input can't be read, and 2 for a bad
  command line. If output can't be written it's 101, or 141 for a closed pipe, or 1 if it was the
  prompt that failed.
