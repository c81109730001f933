# Notes

## Rules that must always hold
1. Every puzzle has exactly one solution within its stated ranges.
2. A level and a number always give the same puzzle, and it's no harder than the level says. The
   same sitting always gets the same replies.
3. Every visible tick matches the hidden schedule, whether it was on the sheet or uncovered later.
4. Most ticks stay hidden, so at most 31 are ever visible. No tick is uncovered that the group
   didn't ask for, and none is hidden again during the sitting.
5. The right answer is accepted, and a wrong one is met with a visible tick that it contradicts.
6. A dead end is always warned of, and the warning gives nothing away: on medium and hard, all top
   ranks that fit get it, even if they're right or the puzzle has no dead end.
7. A hint is true, and never depends on anything that the players can't see.
8. The hints are only said to have run out once every fact has been given in the sitting. Until
   then, `hint` after the last rank names the first rank with a fact not yet given, and doesn't go
   there. A fact is given when a hint tells it or passes over it, and stays given even if notes are
   erased. Naming its ticks doesn't give it, and nor does noting it.
9. Taking, listing and erasing notes gives nothing away: the same such lines get the same replies in
   every puzzle of a level.
10. A note that could be true is never told that it would leave no possible answer.
11. `check` never calls a true note wrong or passes a false one, and the visible ticks that it cites
    are enough to show the mistake.
12. Hints and guesses add no notes, and notes never affect how a guess is judged.
13. Nobody is kept waiting for a puzzle, a hint or a check, whatever the notes say, even on hard.
14. No line that a sitting prints is wider than 80 columns. A longer one breaks at the last space
    that leaves at most 80 before it. That space is dropped, and the rest is indented five spaces,
    under the same rule. The prompt doesn't count, as the player's Enter ends its line, so pasted
    lines or a copy made by `| tee` can show a reply's first line after the prompt.
15. At a terminal, all from the title to the first prompt fits in 24 rows, at every level.

## Other rules
**Typing**
- Case is ignored in every command, but commas only in a guess or a note.
- A number may have a sign, and any number of digits. So `reveal +07` is tick 7.

**Guesses**
- A guess that's out of range or names a task twice isn't an answer, so it gets no tick.
- Top ranks are judged only on the tasks that they list, and not on whether they leave room for the
  others. There's no limit on guesses.

**Hints**
- Skipping to the last rank names its task at once, with no ticks to study first.
- After the last hint about rank N, `hint N` starts that rank's hints again.
- While a note is false, `hint` doesn't move on, and points the note out even after the last hint.
- `hint` passes over a fact for which the table leaves one value, even if its ticks were just named.
- The sheet doesn't say that the hidden tasks have different periods and drop no work. So no hint
  relies on that, and the solution is the only one even without it.

**Notes**
- Notes are numbered from 1. There's no limit on them, and one that adds nothing is still kept.
- A refused note is told the first of these: it isn't of the form, its task is unknown, a value is
  out of range, no answer would obey it, or it clashes with the other notes. A clash doesn't say
  which of the notes is false.
- Any line whose first word is `erase`, and that isn't just that and a note's number, gets
  `There's no such note.`

**Uncovering**
- A refused `reveal` is told the first of these: the rest of the line isn't one or two whole
  numbers, one is outside the timeline, or most ticks would no longer be hidden. That last reply
  says how many more can be uncovered, and ticks that are visible already don't count.

**The command**
- The prompt, and the lines on how to guess and on `help`, appear just when input is a terminal,
  wherever the output goes. So a group can play through `| tee`, and `guess-tasks 7 > sheet` waits
  for the keyboard until Ctrl-D, with its prompt in the file.
- The exit code is 0 whether or not the puzzle is solved, 1 if input can't be read, and 2 for a bad
  command line. If output can't be written it's 101, or 141 for a closed pipe, or 1 if it was the
  prompt that failed.
