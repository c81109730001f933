# Guess the Task Set

This is a terminal puzzle for a group to solve over lunch. A few repeating tasks share a processor
under a preemptive priority scheduler. You see about 14 of its first 64 ticks, and deduce each
task's period, cost and rank. Every puzzle has exactly one solution.

Build the game with the first of these commands, and start it with any of the others:

    stet build -o tmp/guess-tasks
    tmp/guess-tasks                  # Play a random easy puzzle.
    tmp/guess-tasks --level hard 42  # A level and a number always give the same puzzle.
    tmp/guess-tasks 7 < /dev/null    # Just print easy puzzle 7, to pass around.

## How to play

Each task gets a job at tick 0, and another every *period*. A job needs *cost* ticks of running
time. At each tick, the task with the best *rank* that has work left runs, and rank 1 is the best.
Work that's still left when a task's next job comes is dropped.

Here is a whole *sitting*, which is one run of the game. It opens with the puzzle's *sheet*, and you
type what follows each `>`.

    $ tmp/guess-tasks 7
    Guess the Task Set: easy puzzle 7

    3 tasks, A to C, share one processor. Find each one's
      period, 4 to 10: it gets a job at tick 0, and another every period
      cost, 1 to 3: each job needs that many ticks of running time
      rank, 1 to 3: no two are the same, and 1 is the highest priority
    At each tick, the highest-priority task with work left runs, even if another is
    halfway through a job. Work still left when a task's next job comes is dropped.

    tick   0          10         20         30         40         50         60
           0123456789 0123456789 0123456789 0123456789 0123456789 0123456789 0123
    shown  .B....A.AB ....C..... .......... .C.A...... ....-..... .C....BA.. .C.B

      A  runs at ticks 6, 8, 33 and 57
      B  runs at ticks 1, 9, 56 and 63
      C  runs at ticks 14, 31, 51 and 61
      -  nothing runs at tick 44
      .  is hidden, and could be any task or none

    Type a guess from rank 1 down, as a letter, a period and a cost for each task,
    like B 7 2, A 10 3. Type help to list the commands.
    > hint
    Study ticks 1, 6, 8 and 31.
    That's enough to tell which task has rank 1.

    > hint
    B has rank 1.

    > B 9 2
    tick   0          10         20         30         40         50         60
           0123456789 0123456789 0123456789 0123456789 0123456789 0123456789 0123
    shown  .B....A.AB ....C..... .......... .C.A...... ....-..... .C....BA.. .C.B
    yours  BB-------B B-------BB -------BB- ------BB-- -----BB--- ----BB---- ---B
                                                                        ^
    No: tick 56 shows B running, but your guess has nothing running.

    > B 9 3
    tick   0          10         20         30         40         50         60
           0123456789 0123456789 0123456789 0123456789 0123456789 0123456789 0123
    shown  .B....A.AB ....C..... .......... .C.A...... ....-..... .C....BA.. .C.B
    yours  BBB------B BB------BB B------BBB ------BBB- -----BBB-- ----BBB--- ---B
    No visible tick contradicts that so far. Now try to add rank 2.

    > note C rank 2
    Note 1: C's rank is 2.

    > note C period 7
    Note 2: C's period is 7.

    > check
    Note 2 is wrong. Study ticks 1, 8 and 31.

    > erase 2
    Erased note 2.

    > reveal 20 24
    Uncovered ticks 20, 21, 22, 23 and 24.
    tick   0          10         20         30         40         50         60
           0123456789 0123456789 0123456789 0123456789 0123456789 0123456789 0123
    shown  .B....A.AB ....C..... BCCCA..... .C.A...... ....-..... .C....BA.. .C.B

    > B 9 3, C 10 3, A 8 1
    tick   0          10         20         30         40         50         60
           0123456789 0123456789 0123456789 0123456789 0123456789 0123456789 0123
    shown  .B....A.AB ....C..... BCCCA..... .C.A...... ....-..... .C....BA.. .C.B
    rank 1 BBB      B BB      BB B      BBB       BBB       BBB       BBB       B
    rank 2    CCC       CCC       CCC       CCC        CCC        CCC        CCC
    rank 3       A A        A        A         A          A    A         A

      B  has rank 1, period 9 and cost 3
      C  has rank 2, period 10 and cost 3
      A  has rank 3, period 8 and cost 1

    Solved!

**Guesses.** Type a letter, a period and a cost for each task, from rank 1 down. Start with rank 1,
since nothing ever delays it, and list just the top ranks to check your work so far. A wrong answer
is met with a visible tick that it contradicts.

**Hints.** `hint` tells you which ticks to study, and another `hint` says what they prove. The hints
go from rank 1 down, through each rank's task, period and cost, and `hint 2` skips to rank 2. After
the last rank, `hint` points you back to any that you skipped.

**Notes.** The game keeps your notes until the sitting ends. `note B period 6 9` says that B's
period is 6 or 9, and `note B cost not 3` crosses a value off. `erase 2` removes note 2. `notes`
lists them, with a table of the values that they leave for each task, whatever the ticks show.

`check` names the first false note, and visible ticks that rule it out, given the notes before it.
A plain `hint` follows the notes: it gives `check`'s reply while one is false, and passes over what
the table has settled. A hint about one rank, such as `hint 2`, ignores them.

**Uncovering.** If you're stuck, `reveal 12` uncovers a tick, and two numbers uncover a span, in
either order. Those ticks stay visible for the sitting, and guesses, hints and `check` all use them.
Most ticks always stay hidden, so a request that would make more than 31 visible in all is refused.

**Other commands.** `show` prints the sheet again, and `help` or `?` lists the commands. `give up`
ends the sitting and shows the solution, and `quit` ends it without showing it.

**Levels.** There are three, and the default is easy.

| Level | Tasks | Periods | Costs | Each task is seen | Dead ends |
|-|-|-|-|-|-|
| easy | 3 | 4 to 10 | 1 to 3 | 4 times or more | none |
| medium | 4 | 5 to 14 | 1 to 3 | 3 times or more | up to 3 |
| hard | 5 | 6 to 18 | 1 to 4 | twice or more | up to 12 |

A *dead end* is a wrong choice of top ranks that fits the visible ticks, and only fails further
down. So on medium and hard, the game warns you that top ranks which fit may still be wrong. Most of
those puzzles have fewer dead ends than the table allows, or none.

## What's proved

`stet prove` proves these for every puzzle and every line that you could type. They're about what
the game works out, and the next section has the jobs around them.

**Puzzles**
- The game's schedule is the one that the rule under "How to play" gives, a tick at a time.
- Every puzzle has exactly one solution within its ranges. Every visible tick matches the hidden
  schedule, and most ticks are hidden. All of that stays true when ticks are uncovered, and the
  solution stays the same.
- A new puzzle has its level's ranges, shows each task as often as the level asks, and has no more
  dead ends than it allows.
- The hidden tasks have different periods, and none of their work is dropped.

Each new puzzle is checked as it's made, and other tasks are drawn if it fails. The checks are that
it has one solution, hides most ticks, shows each task often enough and has few enough dead ends,
and that its periods differ and no work is dropped. For those rules, what's proved is the checks and
the solver behind them.

**Guesses**
- A guess is read as the letters and numbers that were typed. It's judged just when it's within the
  ranges and names no task twice. If it's refused, it really has the problem that's named.
- The solution is accepted, and its top ranks are never called wrong. Any other full answer is given
  a visible tick at which its schedule differs from the hidden one.
- That tick is the earliest visible one at which the guess is wrong about a task that it lists.
- The reply to a dead end ends with a warning.
- Typing the solution, `give up` or `quit` ends the game, and no other line does.

**Hints**
- A hint has the true task, period and cost for its rank. They're worked out from the visible ticks,
  since the program doesn't keep the hidden tasks or ticks.
- The ticks that it cites are visible. They rule out every other answer to its question, given the
  ranks above and the earlier facts about its own rank, even if you skipped those hints.
- It warns that you may need the ranks below just when a wrong choice for its rank fits those ticks.
- Only a line that starts with `hint` changes your place in the hints.

**Notes**
- A note is read as the task, field and values that were typed, and every note of the right form
  within the ranges can be read.
- A note is kept just when some answer within the ranges obeys it and the other notes, whatever the
  ticks show. It then gets a number that no note has had, and otherwise nothing changes.
- A note is called impossible just when no answer obeys it alone. Any other that's read but isn't
  kept is said to clash with the earlier notes.
- Erasing a note removes just that one.
- The table has a value just when some answer within the ranges has it and obeys every note.
- `note`, `notes` and `erase` give nothing away: what they say and do depends only on the ranges and
  the notes taken so far. No other line changes the notes.
- `check` finds a mistake just when a note is false, and picks the first such note.
- The ticks that `check` cites are visible, and no answer within the ranges fits them, that note and
  those before it. None of them can be left out. If one tick is enough, it's the earliest such.

**Uncovering**
- `reveal` with one or two ticks from 0 to 63 uncovers just that tick or span, if that leaves most
  ticks hidden. Otherwise it uncovers nothing.
- No other line uncovers a tick, and no line hides one.

**Drawing**
- The `shown` and `yours` rows put each tick's symbol in the right column.
- Apart from the prompt, a sitting prints only lines of at most 80 columns.

**Crashes**
- No index or number in the game's own code goes out of range. The proofs don't rule out the six
  `panic` calls that are written there, a panic in a library, or running out of stack or memory.

## What's only tested

`stet test --scripts` runs the tests. Two jobs around all of the proofs are only tested: putting a
result into words, and passing each guess, hint, note, `erase` or `check` to the proved code with
the right puzzle and notes. For those, tests play generated puzzles at every level, read the output
back as a player would, and compare it with a slow, plain model of the rules. They cover the sheet,
the solution's chart, the table of notes and the replies, including those after a `reveal`.

These rules are only tested too.

**Puzzles**
- The levels have the numbers in the table above, and some of each level's puzzles reach both of its
  limits.
- A level and a number always give the same puzzle. The first 200 of each level are pinned.

**Guesses, hints and notes**
- Right top ranks get the same reply as a dead end.
- The hints come in order and follow the notes, and the last one names the first skipped rank.
- A note that's badly formed or out of range gets the right complaint.
- The number after `erase` is read correctly.

**The screen and the command**
- Each row is given the right timeline, and the ruler and the list of clues are right.
- A line of over 80 columns always has a space to break at, breaks at the right one, and loses
  nothing else.
- The opening fits in a terminal of 24 rows. A hard one fills them all, so it relies on each list of
  clues taking one line. The widest in the first 150,000 hard puzzles has 59 columns.
- The command line, `show`, `help`, the prompt and the exit codes work as described.

**Speed**
- A puzzle and a hint are always found, and quickly. A script times 500 hard sittings.
- A check is quick. Scripts time some 1,600 on hard, five of the slowest that are known, and the
  hints and checks of 200 hard sittings with 31 ticks visible.

## How it works

A set of ticks is one 64-bit word, and one subtraction gives every job of a task its next tick
(src/schedule.stet). The solver places tasks from rank 1 down, and drops a candidate as soon as its
mask disagrees with a clue (src/solver.stet). A puzzle starts as a whole timeline, and its ticks are
hidden one by one while the solver still finds just one solution (src/puzzle.stet). Inventing a hard
puzzle and giving all of its hints takes a few milliseconds.

`check` has to search boards that show only a tick or two, which billions of answers may fit. So it
has a search of its own, which tries each set of placed tasks and free ticks just once
(src/choices.stet). The slowest checks that are known take about a fifth of a second.

Each line that you type is routed by src/game.stet, and src/replies.stet words the reply. Guesses,
notes and spans are read from the parts in src/parsing.stet, and src/hint_walk.stet keeps your place
in the hints. A module's tests are beside it, src/sittings/ has whole sittings by topic, and the
scripts in test/ run the built program. NOTES.md lists the rules that any change has to keep.
