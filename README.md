# Guess the Task Set

A terminal puzzle for a group to solve over lunch. A few repeating tasks share a processor under a
preemptive priority scheduler. You see about 14 of its first 64 ticks, and deduce each task's
period, cost and rank.

    stet build -o tmp/guess-tasks
    tmp/guess-tasks                  # a random easy puzzle
    tmp/guess-tasks --level hard 42  # a level and a number always give the same puzzle
    tmp/guess-tasks 7 < /dev/null    # just print it, to pass around

## Playing

Each task gets a job at tick 0, and another every *period*. A job needs *cost* ticks of running
time. At each tick, the task with the best *rank* that has work left runs, and rank 1 is the best.
Work that's still left when a task's next job comes is dropped.

Type a guess from rank 1 down, as in `B 7 2, A 10 3, C 9 1`: a letter, a period and a cost for each
task. Start with rank 1, since nothing ever delays it. You can list just the top ranks to check
them, as here in easy puzzle 7, where `.` is hidden and `-` is idle:

    > B 9 2
    tick   0          10         20         30         40         50         60
           0123456789 0123456789 0123456789 0123456789 0123456789 0123456789 0123
    shown  .B....A.AB ....C..... .......... .C.A...... ....-..... .C....BA.. .C.B
    yours  BB-------B B-------BB -------BB- ------BB-- -----BB--- ----BB---- ---B
                                                                        ^
    No: tick 56 shows B running, but your guess has nothing running.

    > hint
    Study ticks 1, 6, 8 and 31.
    That's enough to tell which task has rank 1.

Another `hint` says what those ticks prove, and `hint 2` skips to rank 2. After the last rank,
`hint` points you back to any that you skipped. There are also `show`, `help`, `give up` and `quit`.

The game can keep your notes for the sitting, and check them:

    > note B period 6 9
    Note 1: B's period is 6 or 9.

    > note B rank 1
    Note 2: B's rank is 1.

    > note B cost not 3
    Note 3: B's cost isn't 3.

    > check
    Note 3 is wrong. Study tick 56.

`check` names the first false note, and visible ticks that rule it out, given the notes before it.
`erase 3` removes that note. `notes` lists them, with a table of the values that they leave for each
task, ticks aside. `hint` follows the notes: it gives `check`'s reply while one is false, and passes
over what the table has settled. `hint 2` ignores them.

If you're stuck, `reveal 12` uncovers a tick, and two numbers uncover a span, in either order:

    > reveal 20 24
    Uncovered ticks 20, 21, 22, 23 and 24.
    tick   0          10         20         30         40         50         60
           0123456789 0123456789 0123456789 0123456789 0123456789 0123456789 0123
    shown  .B....A.AB ....C..... BCCCA..... .C.A...... ....-..... .C....BA.. .C.B

They stay visible for the sitting, and guesses, hints and `check` all use them. Most ticks always
stay hidden, so a request that would make more than 31 visible in all is refused.

| Level | Tasks | Periods | Costs | Each task is seen | Dead ends |
|-|-|-|-|-|-|
| easy | 3 | 4 to 10 | 1 to 3 | 4 times or more | none |
| medium | 4 | 5 to 14 | 1 to 3 | 3 times or more | up to 3 |
| hard | 5 | 6 to 18 | 1 to 4 | twice or more | up to 12 |

A dead end is a wrong choice of top ranks that fits the clues, and only fails further down. So on
medium and hard, the game warns you that top ranks which fit may still be wrong.

## How it works

A set of ticks is one 64-bit word, and one subtraction gives every job of a task its next tick
(src/schedule.stet). The solver places tasks from rank 1 down, and drops a candidate as soon as its
mask disagrees with a clue (src/solver.stet). A puzzle starts as a whole timeline, and its ticks are
hidden one by one while the solver still finds just one solution (src/puzzle.stet). Inventing a hard
puzzle and giving all of its hints took under 3 ms in the slowest of 1,500 runs.

`check` has to search boards that show only a tick or two, which billions of answers may fit. So it
has a search of its own, which tries each set of placed tasks and free ticks just once
(src/choices.stet). The slowest check in over 400,000 hard sittings took about a tenth of a second,
and the slowest in 88,000 with ticks uncovered took 0.15 s.

## What's proved

These proofs are about what the game works out. Two jobs around them are only tested: putting a
result into words, and passing each guess, hint, note, `erase` or `check` to the proved code with
the right puzzle and notes.

**Puzzles**
- The bit masks give the same schedule as the rule under Playing, applied a tick at a time.
- Every puzzle has exactly one solution within its ranges. Every visible tick matches the hidden
  schedule, and most ticks are hidden. All of that stays true when ticks are uncovered, and the
  solution stays the same.
- A new puzzle has its level's ranges, shows each task as often as the level asks, and has no more
  dead ends than it allows. That the levels have the numbers in the table above is only tested.
- The hidden tasks have different periods, and none of their work is dropped.

A new puzzle is checked as it's made, for one solution, for most ticks hidden and for the last two
rules, and other tasks are drawn if it fails. It's those checks, with the solver behind them, that
are proved.

**Uncovering**
- `reveal` with one or two ticks from 0 to 63 uncovers just that tick or span, if that leaves most
  ticks hidden. Otherwise it uncovers nothing.
- No other line uncovers a tick, and no line hides one.

**Guesses**
- A guess is read as the letters and numbers that were typed. It's judged just when it's within the
  ranges and names no task twice. If it's refused, it really has the fault that's named.
- The solution is accepted, and its top ranks are never called wrong. Any other full answer is given
  a visible tick at which its schedule differs from the hidden one.
- That tick is the earliest visible one at which the guess is wrong about a task that it lists.
- The reply to a dead end ends with a warning. That right top ranks get the same reply is only
  tested.
- Typing the solution, `give up` or `quit` ends the game, and no other line does.

**Hints**
- A hint has the true task, period and cost for its rank. They're worked out from the visible ticks,
  since the program doesn't keep the hidden tasks or ticks.
- The ticks that it cites are visible. They rule out every other answer to its question, given the
  ranks above and the earlier facts about its own rank, even if you skipped those hints.
- It warns that you may need the ranks below just when a wrong choice for its rank fits those ticks.
- Only a line that starts with `hint` changes your place in the hints.

**Notes**
- A note is read as the task, field and values that were typed, and every note of the right form
  within the ranges can be read. Which complaint any other note gets is only tested.
- A note is kept just when some answer obeys it and the other notes, and it gets a number that no
  note has had. Otherwise nothing changes. It's called impossible just when no answer obeys it
  alone, and any other that isn't kept is said to clash with the earlier notes.
- Erasing a note removes just that one. Reading the number after `erase` is only tested.
- The table has a value just when some answer within the ranges has it and obeys every note.
- `note`, `notes` and `erase` give nothing away: what they say and do depends only on the ranges and
  the notes taken so far. No other line changes the notes.
- `check` finds a mistake just when a note is false, and picks the first such note.
- The ticks that `check` cites are visible, and no answer within the ranges fits them, that note and
  those before it. None of them can be left out. If one tick is enough, it's the earliest such.

**Drawing**
- The `shown` and `yours` rows put each tick's symbol in the right column. That each row is given
  the right timeline is only tested, as is the rest of the page.
- Apart from the prompt, a sitting prints only lines of at most 80 columns. That a longer one always
  has a space to break at, where it breaks, and that none of it is lost, are only tested.

**Crashes**
- No index or number in the game's own code goes out of range. The proofs don't rule out the six
  `panic` calls that are written there, a panic in a library, or running out of stack or memory.

## What's only tested

- All that's printed. Tests play generated puzzles at every level, and read the output back as a
  player would. A plain scheduler solves each one from its printed sheet, and checks the ranges, the
  ruler, the list of clues, the solution's chart, the replies to wrong guesses, and every hint.
- The printed notes, table and checks, which tests compare with a plain model at every level.
- The replies to `reveal`, and the sheets, guesses, hints and checks that are printed after it.
- The order of the hints, how they follow the notes, and which skipped rank the last one names.
- The commands, the prompt and the exit codes.
- That the opening fits in a terminal of 24 rows. A hard one fills them all, so it relies on each
  list of clues taking one line. The widest in the first 150,000 hard puzzles has 59 columns.
- That a level and a number always give the same puzzle. The first 200 of each level are pinned.
- That some of a level's puzzles reach both of its limits. Most medium and hard ones have fewer dead
  ends, or none.
- That a puzzle and a hint are always found, and quickly. A script times 500 hard sittings.
- That a check is quick. A script times some 1,600 on hard, and three of the slowest that are known.
  Another times hints and checks in 200 hard sittings with 31 ticks visible.
