// Sittings that uncover ticks, and then use them in guesses, checks and hints.
import server/scenarios
import /src/main { check_sitting }

test "reveal uncovers a tick or a span, and show lists them" with scenarios {
  check_sitting(
    "7",
    """
      > reveal 12
      Uncovered tick 12.
      tick   0          10         20         30         40         50         60
             0123456789 0123456789 0123456789 0123456789 0123456789 0123456789 0123
      shown  .B....A.AB ..C.C..... .......... .C.A...... ....-..... .C....BA.. .C.B
      > REVEAL 0 3
      Uncovered ticks 0, 2 and 3.
      tick   0          10         20         30         40         50         60
             0123456789 0123456789 0123456789 0123456789 0123456789 0123456789 0123
      shown  BBBC..A.AB ..C.C..... .......... .C.A...... ....-..... .C....BA.. .C.B
      > reveal 24 20
      Uncovered ticks 20, 21, 22, 23 and 24.
      tick   0          10         20         30         40         50         60
             0123456789 0123456789 0123456789 0123456789 0123456789 0123456789 0123
      shown  BBBC..A.AB ..C.C..... BCCCA..... .C.A...... ....-..... .C....BA.. .C.B
      > reveal 8 9
      There's nothing hidden there.
      > reveal 12
      There's nothing hidden there.
      > reveal 62 63
      Uncovered tick 62.
      tick   0          10         20         30         40         50         60
             0123456789 0123456789 0123456789 0123456789 0123456789 0123456789 0123
      shown  BBBC..A.AB ..C.C..... BCCCA..... .C.A...... ....-..... .C....BA.. .CCB
      > reveal 40 40
      Uncovered tick 40.
      tick   0          10         20         30         40         50         60
             0123456789 0123456789 0123456789 0123456789 0123456789 0123456789 0123
      shown  BBBC..A.AB ..C.C..... BCCCA..... .C.A...... C...-..... .C....BA.. .CCB
      > show
      3 tasks, A to C, share one processor. Find each one's
        period, 4 to 10: it gets a job at tick 0, and another every period
        cost, 1 to 3: each job needs that many ticks of running time
        rank, 1 to 3: no two are the same, and 1 is the highest priority
      At each tick, the highest-priority task with work left runs, even if another is
      halfway through a job. Work still left when a task's next job comes is dropped.

      tick   0          10         20         30         40         50         60
             0123456789 0123456789 0123456789 0123456789 0123456789 0123456789 0123
      shown  BBBC..A.AB ..C.C..... BCCCA..... .C.A...... C...-..... .C....BA.. .CCB

        A  runs at ticks 6, 8, 24, 33 and 57
        B  runs at ticks 0, 1, 2, 9, 20, 56 and 63
        C  runs at ticks 3, 12, 14, 21, 22, 23, 31, 40, 51, 61 and 62
        -  nothing runs at tick 44
        .  is hidden, and could be any task or none
      """,
  )
}

test "the first idle tick to be uncovered gets its line in the list" with scenarios {
  check_sitting(
    "--level medium 34",
    """
      > reveal 35
      Uncovered tick 35.
      tick   0          10         20         30         40         50         60
             0123456789 0123456789 0123456789 0123456789 0123456789 0123456789 0123
      shown  ..C.AA.... .C.......D ....B....D ....C-B... ......D.BD A...D..... ....
      > show
      4 tasks, A to D, share one processor. Find each one's
        period, 5 to 14: it gets a job at tick 0, and another every period
        cost, 1 to 3: each job needs that many ticks of running time
        rank, 1 to 4: no two are the same, and 1 is the highest priority
      At each tick, the highest-priority task with work left runs, even if another is
      halfway through a job. Work still left when a task's next job comes is dropped.

      tick   0          10         20         30         40         50         60
             0123456789 0123456789 0123456789 0123456789 0123456789 0123456789 0123
      shown  ..C.AA.... .C.......D ....B....D ....C-B... ......D.BD A...D..... ....

        A  runs at ticks 4, 5 and 50
        B  runs at ticks 24, 36 and 48
        C  runs at ticks 2, 11 and 34
        D  runs at ticks 19, 29, 46, 49 and 54
        -  nothing runs at tick 35
        .  is hidden, and could be any task or none
      """,
  )
}

test "a refused reveal is told why, and uncovers nothing" with scenarios {
  check_sitting(
    "7",
    """
      > reveal
      Ask like this: reveal 12 or reveal 20 24
      > reveal x
      Ask like this: reveal 12 or reveal 20 24
      > reveal 2 3 4
      Ask like this: reveal 12 or reveal 20 24
      > reveal 20-24
      Ask like this: reveal 12 or reveal 20 24
      > reveal 64
      The ticks are 0 to 63.
      > reveal 60 64
      The ticks are 0 to 63.
      > reveal -1 3
      The ticks are 0 to 63.
      > show
      3 tasks, A to C, share one processor. Find each one's
        period, 4 to 10: it gets a job at tick 0, and another every period
        cost, 1 to 3: each job needs that many ticks of running time
        rank, 1 to 3: no two are the same, and 1 is the highest priority
      At each tick, the highest-priority task with work left runs, even if another is
      halfway through a job. Work still left when a task's next job comes is dropped.

      tick   0          10         20         30         40         50         60
             0123456789 0123456789 0123456789 0123456789 0123456789 0123456789 0123
      shown  .B....A.AB ....C..... .......... .C.A...... ....-..... .C....BA.. .C.B

        A  runs at ticks 6, 8, 33 and 57
        B  runs at ticks 1, 9, 56 and 63
        C  runs at ticks 14, 31, 51 and 61
        -  nothing runs at tick 44
        .  is hidden, and could be any task or none
      """,
  )
}

test "a reveal that would leave half of the ticks visible is refused whole" with scenarios {
  check_sitting(
    "7",
    """
      > reveal 0 63
      Most ticks have to stay hidden, so you can only uncover 18 more.
      > reveal 0 23
      Most ticks have to stay hidden, so you can only uncover 18 more.
      > reveal 0 22
      Uncovered ticks 0, 2, 3, 4, 5, 7, 10, 11, 12, 13, 15, 16, 17, 18, 19, 20, 21 and
           22.
      tick   0          10         20         30         40         50         60
             0123456789 0123456789 0123456789 0123456789 0123456789 0123456789 0123
      shown  BBBCCCA-AB BBCCC-A-BB BCC....... .C.A...... ....-..... .C....BA.. .C.B
      > reveal 23
      Most ticks have to stay hidden, so you can't uncover any more.
      > reveal 0 22
      There's nothing hidden there.
      """,
  )
}

test "guesses are judged against uncovered ticks" with scenarios {
  check_sitting(
    "7",
    """
      > B 9 2
      tick   0          10         20         30         40         50         60
             0123456789 0123456789 0123456789 0123456789 0123456789 0123456789 0123
      shown  .B....A.AB ....C..... .......... .C.A...... ....-..... .C....BA.. .C.B
      yours  BB-------B B-------BB -------BB- ------BB-- -----BB--- ----BB---- ---B
                                                                          ^
      No: tick 56 shows B running, but your guess has nothing running.
      > reveal 2
      Uncovered tick 2.
      tick   0          10         20         30         40         50         60
             0123456789 0123456789 0123456789 0123456789 0123456789 0123456789 0123
      shown  .BB...A.AB ....C..... .......... .C.A...... ....-..... .C....BA.. .C.B
      > B 9 2
      tick   0          10         20         30         40         50         60
             0123456789 0123456789 0123456789 0123456789 0123456789 0123456789 0123
      shown  .BB...A.AB ....C..... .......... .C.A...... ....-..... .C....BA.. .C.B
      yours  BB-------B B-------BB -------BB- ------BB-- -----BB--- ----BB---- ---B
               ^
      No: tick 2 shows B running, but your guess has nothing running.
      > B 9 3
      tick   0          10         20         30         40         50         60
             0123456789 0123456789 0123456789 0123456789 0123456789 0123456789 0123
      shown  .BB...A.AB ....C..... .......... .C.A...... ....-..... .C....BA.. .C.B
      yours  BBB------B BB------BB B------BBB ------BBB- -----BBB-- ----BBB--- ---B
      No visible tick contradicts that so far. Now try to add rank 2.
      > reveal 10 13
      Uncovered ticks 10, 11, 12 and 13.
      tick   0          10         20         30         40         50         60
             0123456789 0123456789 0123456789 0123456789 0123456789 0123456789 0123
      shown  .BB...A.AB BBCCC..... .......... .C.A...... ....-..... .C....BA.. .C.B
      > B 9 3, C 10 3, A 8 1
      tick   0          10         20         30         40         50         60
             0123456789 0123456789 0123456789 0123456789 0123456789 0123456789 0123
      shown  .BB...A.AB BBCCC..... .......... .C.A...... ....-..... .C....BA.. .C.B
      rank 1 BBB      B BB      BB B      BBB       BBB       BBB       BBB       B
      rank 2    CCC       CCC       CCC       CCC        CCC        CCC        CCC
      rank 3       A A        A        A         A          A    A         A

        B  has rank 1, period 9 and cost 3
        C  has rank 2, period 10 and cost 3
        A  has rank 3, period 8 and cost 1

      Solved!
      """,
  )
}

test "a hard puzzle is solved with ticks uncovered" with scenarios {
  check_sitting(
    "--level hard 42",
    """
      > reveal 0 5
      Uncovered ticks 1, 2, 3, 4 and 5.
      tick   0          10         20         30         40         50         60
             0123456789 0123456789 0123456789 0123456789 0123456789 0123456789 0123
      shown  DDBBAA.... .E....E... .....DA.C- ....B..... .C........ C.B...A..- ....
      > reveal 63
      Uncovered tick 63.
      tick   0          10         20         30         40         50         60
             0123456789 0123456789 0123456789 0123456789 0123456789 0123456789 0123
      shown  DDBBAA.... .E....E... .....DA.C- ....B..... .C........ C.B...A..- ...-
      > B 17 2
      tick   0          10         20         30         40         50         60
             0123456789 0123456789 0123456789 0123456789 0123456789 0123456789 0123
      shown  DDBBAA.... .E....E... .....DA.C- ....B..... .C........ C.B...A..- ...-
      yours  BB-------- -------BB- ---------- ----BB---- ---------- -BB------- ----
             ^
      No: tick 0 shows D running, but your guess has B running.
      > D 6 2, B 17 2, A 13 2, E 11 2, C 12 1
      tick   0          10         20         30         40         50         60
             0123456789 0123456789 0123456789 0123456789 0123456789 0123456789 0123
      shown  DDBBAA.... .E....E... .....DA.C- ....B..... .C........ C.B...A..- ...-
      rank 1 DD    DD     DD    DD     DD     DD    DD     DD    DD     DD     DD
      rank 2   BB              B   B              BB                 BB
      rank 3     AA         AA           AA            A A             A  A
      rank 4         EE  E    E      EE          E    E      EE            EE
      rank 5            C           C      C              C         C            C

        D  has rank 1, period 6 and cost 2
        B  has rank 2, period 17 and cost 2
        A  has rank 3, period 13 and cost 2
        E  has rank 4, period 11 and cost 2
        C  has rank 5, period 12 and cost 1

      Solved!
      """,
  )
}

test "check cites uncovered ticks, and the notes stay as they were" with scenarios {
  check_sitting(
    "7",
    """
      > note B rank 1
      Note 1: B's rank is 1.
      > note B period 9
      Note 2: B's period is 9.
      > note B cost not 3
      Note 3: B's cost isn't 3.
      > check
      Note 3 is wrong. Study tick 56.
      > reveal 20
      Uncovered tick 20.
      tick   0          10         20         30         40         50         60
             0123456789 0123456789 0123456789 0123456789 0123456789 0123456789 0123
      shown  .B....A.AB ....C..... B......... .C.A...... ....-..... .C....BA.. .C.B
      > check
      Note 3 is wrong. Study tick 20.
      > hint
      Note 3 is wrong. Study tick 20.
      > reveal 2
      Uncovered tick 2.
      tick   0          10         20         30         40         50         60
             0123456789 0123456789 0123456789 0123456789 0123456789 0123456789 0123
      shown  .BB...A.AB ....C..... B......... .C.A...... ....-..... .C....BA.. .C.B
      > check
      Note 3 is wrong. Study tick 2.
      > notes
      Note 1: B's rank is 1.
      Note 2: B's period is 9.
      Note 3: B's cost isn't 3.
        A  rank 2 3; period 4 5 6 7 8 9 10; cost 1 2 3
        B  rank 1; period 9; cost 1 2
        C  rank 2 3; period 4 5 6 7 8 9 10; cost 1 2 3
      """,
  )
}

test "uncovering doesn't move the hints" with scenarios {
  check_sitting(
    "7",
    """
      > hint
      Study ticks 1, 6, 8 and 31.
      That's enough to tell which task has rank 1.
      > reveal 0
      Uncovered tick 0.
      tick   0          10         20         30         40         50         60
             0123456789 0123456789 0123456789 0123456789 0123456789 0123456789 0123
      shown  BB....A.AB ....C..... .......... .C.A...... ....-..... .C....BA.. .C.B
      > hint
      B has rank 1.
      > notes
      You have no notes.
        A  rank 1 2 3; period 4 5 6 7 8 9 10; cost 1 2 3
        B  rank 1 2 3; period 4 5 6 7 8 9 10; cost 1 2 3
        C  rank 1 2 3; period 4 5 6 7 8 9 10; cost 1 2 3
      """,
  )
}
