# Reviews

## 2027-01-08, at cfcf961
No bug was found.

### What was tried
- 16,575 random sittings, a third at each level, against a separate tick-by-tick model. Their
  820,000 lines mixed `reveal`, guesses, notes, `erase`, `notes`, `check`, `show` and both kinds of
  hint. Every reply agreed with it, every sheet had one solution, and the ticks that a hint or
  `check` cited were always visible and enough.
- Puzzles 1 to 99,999 at each level, with all of their hints. None failed or took over 7 ms.
- A search of 176,000 hard sittings for a slow `check` after `reveal`. The slowest took 0.2 s.
- Odd lines: signs, zeros, huge numbers, tabs, CR LF, commas, a byte order mark, wide digits and bad
  UTF-8. Also 100 MB lines (1.5 s), 20 MB of random bytes, and 20,000 notes taken and erased.
- Odd command lines, a real terminal with Ctrl-D, closed input, a full disk, and the game piped into
  itself.

### For the owner to decide
NOTES.md gives each of these as a rule, and the program does what it says.
1. `reveal` has a limit that its ticket doesn't give. In easy puzzle 7, `reveal 0 31` uncovers
   nothing, and gets `Most ticks have to stay hidden, so you can only uncover 18 more.` Puzzles 1 to
   99,999 allow 12 to 20 ticks in a sitting. A group that has used them up can't see the part that
   it's arguing about, and `help` doesn't warn of the limit. This is the open question in NOTES.md.
2. Wrong top ranks can get the same encouragement as right ones. In hard puzzle 1, `B 14 1` gets
   `No visible tick contradicts that so far. Now try to add rank 2.`, though rank 1 is `C 13 1`. The
   reply is true, but nothing on the sheet or in `help` warns that it may be a dead end.
3. A hint may be no help. The first in hard puzzle 31 says to study all 15 visible ticks.
4. Skipping ahead can give a fact away. In easy puzzle 7, `hint 3` says `A has rank 3.` at once,
   though `help` says that a hint first tells you which ticks to study.
5. `guess-tasks 7 > sheet` seems to hang, since its prompt goes to the file.
