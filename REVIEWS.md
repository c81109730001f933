# Reviews

## 2027-01-08, at cfcf961
No bug was found.

### What was tried
- 16,575 random sittings, a third at each level, against a separate tick-by-tick model. Their
  820,000 lines mixed `reveal`, guesses, notes, `erase`, `notes`, `check`, `show` and both kinds of
  hint. Every reply agreed with it, every sheet had one solution, and the ticks that a hint or
  `check` cited were always visible and enough.
- Puzzles 1 to 99,999 at each level, with all of their hints. None failed or took over 7 ms.
- A search of 176,000 hard sittings for a slow `check` after `reveal`. The slowest took 0.2 s.
- Odd lines: signs, zeros, huge numbers, tabs, CR LF, commas, a byte order mark, wide digits and bad
  UTF-8. Also 100 MB lines (1.5 s), 20 MB of random bytes, and 20,000 notes taken and erased.
- Odd command lines, a real terminal with Ctrl-D, closed input, a full disk, and the game piped into
  itself.

### For the owner to decide
NOTES.md gives each of these as a rule, and the program does what it says.
1. `reveal` has a limit that its ticket doesn't give. In easy puzzle 7, `reveal 0 31` uncovers
   nothing, and gets `Most ticks have to stay hidden, so you can only uncover 18 more.` Puzzles 1 to
   99,999 allow 12 to 20 ticks in a sitting. A group that has used them up can't see the part that
   it's arguing about, and `help` doesn't warn of the limit. This is the open question in NOTES.md.
2. Wrong top ranks can get the same encouragement as right ones. In hard puzzle 1, `B 14 1` gets
   `No visible tick contradicts that so far. Now try to add rank 2.`, though rank 1 is `C 13 1`. The
   reply is true, but nothing on the sheet or in `help` warns that it may be a dead end.
3. A hint may be no help. The first in hard puzzle 31 says to study all 15 visible ticks.
4. Skipping ahead can give a fact away. In easy puzzle 7, `hint 3` says `A has rank 3.` at once,
   though `help` says that a hint first tells you which ticks to study.
5. `guess-tasks 7 > sheet` seems to hang, since its prompt goes to the file.

## 2027-01-08, second review, at 5ca3ce7
No bug was found. This review looked where the first one didn't.

### What was tried
- 2,000 puzzle numbers from the whole 64-bit range, at each level. A separate solver found one
  solution on each printed sheet, within the level's limits, and the game accepted it. A development
  build printed the same in the 297 sittings that were compared.
- 3,000 starts with no number. The printed number always gave the same sheet again, and each order
  of the three tasks came up about as often.
- All 55,565 wrong answers to each of eight easy puzzles. The row, pointer and tick were right.
- In easy puzzle 7, every set of the nine facts noted at every place in the hints, and then erased.
  `hint` passed over just the settled facts, and didn't go back to them.
- All 50,625 ways to note each medium task's possible ranks. The refusals and the ranks in the table
  were right.
- Four slow hard checks, with notes and `reveal` lines added and removed to slow them further. The
  worst in 9,500 tries took 0.16 s, and none took over 14 MB.
- At a terminal: Ctrl-C, Ctrl-Z with `bg` and `fg`, Ctrl-D within a line, an arrow key, pasted lines,
  a resize signal, a hang-up and `| tee`. Through pipes: a byte at a time, non-blocking ends, a
  reader that stalls for two minutes, and 11 minutes between two lines.

### For the owner to decide
The five points above still stand. These break no stated rule either.

6. Two numbers are a list in a note, but a span in `reveal`, as their tickets ask. With the limit in
   point 1, mixing them up can't be undone. In easy puzzle 7, a group that types `reveal 12 30` for
   two ticks uncovers 18, and can uncover no more in that sitting.
7. The hints can end without having covered every rank. In easy puzzle 7, `hint 3` and then `hint`
   five times ends with `That was the last hint. Type your answer!`, though nothing was said about
   ranks 1 and 2. `hint 1` still works, but the reply doesn't say so.
8. A false note can keep a true one out. In easy puzzle 7, where B has rank 1, `note B rank 2` and
   then `note B rank 1` gets `That would leave no possible answer.` The ticket asks for those words,
   but they don't say that an earlier note is in the way, so they can read as "B isn't rank 1".
9. Lists of ticks can pass 80 columns after `reveal`, though test/run.sh holds a sheet to that
   width. In easy puzzle 1865, `reveal 25 50` prints a line of 86, and `show` then prints one of 96.
   The timeline's rows still fit.
