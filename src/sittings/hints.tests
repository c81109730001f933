// Sittings that ask for hints, first with no notes and then with some.
import server/scenarios
import /src/main { check_sitting }

test "a hint says where to look, and the next says what's there" with scenarios {
  check_sitting(
    "7",
    """
      > hint
      Study ticks 1, 6, 8 and 31.
      That's enough to tell which task has rank 1.
      > hint
      B has rank 1.
      > hint
      Study ticks 8 and 9.
      That's enough to tell B's period.
      > hint 3
      A has rank 3.
      > hint 3
      Study ticks 8 and 44.
      That's enough to tell A's period, once the ranks above are in place.
      > hint
      A's period is 8.
      > hint
      Study tick 44.
      That's enough to tell A's cost, once the ranks above are in place.
      > hint
      A's cost is 1.
      > hint
      That was the last hint about rank 3. Type hint 1 for those that you skipped.
      > hint 4
      The ranks are 1 to 3.
      > hint 0
      The ranks are 1 to 3.
      """,
  )
}

test "hints that were skipped can be gone back to" with scenarios {
  check_sitting(
    "7",
    """
      > hint 3
      A has rank 3.
      > hint 1
      Study ticks 1, 6, 8 and 31.
      That's enough to tell which task has rank 1.
      """,
  )
}

test "asking for a rank goes through its hints, and then starts them again" with scenarios {
  check_sitting(
    "--level hard 42",
    """
      > hint 1
      Study tick 0.
      That's enough to tell which task has rank 1.
      > hint 1
      D has rank 1.
      > hint 1
      Study ticks 11, 16, 25, 26, 41, 52 and 56.
      That's enough to tell D's period.
      A wrong choice may only fail when you try the ranks below.
      > hint 1
      D's period is 6.
      > hint 1
      Study ticks 25 and 26.
      That's enough to tell D's cost.
      > hint 1
      D's cost is 2.
      > hint 1
      Study tick 0.
      That's enough to tell which task has rank 1.
      > hint 0
      The ranks are 1 to 5.
      > hint 6
      The ranks are 1 to 5.
      > hint 1 2
      That isn't a command, or a guess like B 7 2, A 10 3. Type help for more.
      > hint
      D has rank 1.
      > hint 5
      C has rank 5.
      > hint 5
      Study ticks 28, 29, 50 and 59.
      That's enough to tell C's period, once the ranks above are in place.
      > hint 5
      C's period is 12.
      > hint 5
      Study tick 29.
      That's enough to tell C's cost, once the ranks above are in place.
      > hint 5
      C's cost is 1.
      > hint
      That was the last hint about rank 5. Type hint 2 for those that you skipped.
      > hint 5
      C has rank 5.
      """,
  )
}

test "the hints only run out once every fact has been given" with scenarios {
  check_sitting(
    "7",
    """
      > hint
      Study ticks 1, 6, 8 and 31.
      That's enough to tell which task has rank 1.
      > hint
      B has rank 1.
      > hint
      Study ticks 8 and 9.
      That's enough to tell B's period.
      > hint
      B's period is 9.
      > hint
      Study tick 56.
      That's enough to tell B's cost.
      > hint
      B's cost is 3.
      > hint
      Study ticks 6, 8 and 14.
      That's enough to tell which task has rank 2, once the ranks above are in place.
      > hint 3
      A has rank 3.
      > hint
      Study ticks 8 and 44.
      That's enough to tell A's period, once the ranks above are in place.
      > hint
      A's period is 8.
      > hint
      Study tick 44.
      That's enough to tell A's cost, once the ranks above are in place.
      > hint
      A's cost is 1.
      > hint
      That was the last hint about rank 3. Type hint 2 for those that you skipped.
      > hint 2
      Study ticks 6, 8 and 14.
      That's enough to tell which task has rank 2, once the ranks above are in place.
      > hint
      C has rank 2.
      > hint
      Study ticks 6, 8 and 51.
      That's enough to tell C's period, once the ranks above are in place.
      > hint
      C's period is 10.
      > hint
      Study tick 14.
      That's enough to tell C's cost, once the ranks above are in place.
      > hint
      C's cost is 3.
      > hint
      A has rank 3.
      > hint
      Study ticks 8 and 44.
      That's enough to tell A's period, once the ranks above are in place.
      > hint
      A's period is 8.
      > hint
      Study tick 44.
      That's enough to tell A's cost, once the ranks above are in place.
      > hint
      A's cost is 1.
      > hint
      That was the last hint. Type your answer!
      """,
  )
}

test "hints follow the notes" with scenarios {
  check_sitting(
    "7",
    """
      > note B rank 1
      Note 1: B's rank is 1.
      > hint
      Study ticks 8 and 9.
      That's enough to tell B's period.
      > note B period 9
      Note 2: B's period is 9.
      > hint
      Study tick 56.
      That's enough to tell B's cost.
      > note B cost not 3
      Note 3: B's cost isn't 3.
      > hint
      Note 3 is wrong. Study tick 56.
      > hint
      Note 3 is wrong. Study tick 56.
      > erase 3
      Erased note 3.
      > hint
      B's cost is 3.
      > note B cost 3
      Note 4: B's cost is 3.
      > note A rank 3
      Note 5: A's rank is 3.
      > hint
      Study ticks 6, 8 and 51.
      That's enough to tell C's period, once the ranks above are in place.
      > note C period 7
      Note 6: C's period is 7.
      > hint
      Note 6 is wrong. Study tick 57.
      """,
  )
}

test "a guess and a hint about one rank ignore the notes" with scenarios {
  check_sitting(
    "7",
    """
      > note B rank 1
      Note 1: B's rank is 1.
      > note A period 4
      Note 2: A's period is 4.
      > hint 1
      Study ticks 1, 6, 8 and 31.
      That's enough to tell which task has rank 1.
      > hint 1
      B has rank 1.
      > check
      Note 2 is wrong. Study tick 44.
      > B 9 2
      tick   0          10         20         30         40         50         60
             0123456789 0123456789 0123456789 0123456789 0123456789 0123456789 0123
      shown  .B....A.AB ....C..... .......... .C.A...... ....-..... .C....BA.. .C.B
      yours  BB-------B B-------BB -------BB- ------BB-- -----BB--- ----BB---- ---B
                                                                          ^
      No: tick 56 shows B running, but your guess has nothing running.
      > B 9 3, C 10 3, A 8 1
      tick   0          10         20         30         40         50         60
             0123456789 0123456789 0123456789 0123456789 0123456789 0123456789 0123
      shown  .B....A.AB ....C..... .......... .C.A...... ....-..... .C....BA.. .C.B
      rank 1 BBB      B BB      BB B      BBB       BBB       BBB       BBB       B
      rank 2    CCC       CCC       CCC       CCC        CCC        CCC        CCC
      rank 3       A A        A        A         A          A    A         A

        B  has rank 1, period 9 and cost 3
        C  has rank 2, period 10 and cost 3
        A  has rank 3, period 8 and cost 1

      Solved!
      """,
  )
}

test "a fact that was passed over counts as given" with scenarios {
  check_sitting(
    "7",
    """
      > note A period 8
      Note 1: A's period is 8.
      > note A cost 1
      Note 2: A's cost is 1.
      > hint 3
      A has rank 3.
      > hint
      That was the last hint about rank 3. Type hint 1 for those that you skipped.
      > erase 2
      Erased note 2.
      > hint
      That was the last hint about rank 3. Type hint 1 for those that you skipped.
      > hint 1
      Study ticks 1, 6, 8 and 31.
      That's enough to tell which task has rank 1.
      """,
  )
}

test "after the last rank, facts that were passed over aren't offered again" with scenarios {
  check_sitting(
    "7",
    """
      > note B rank 1
      Note 1: B's rank is 1.
      > note B period 9
      Note 2: B's period is 9.
      > note B cost 3
      Note 3: B's cost is 3.
      > hint
      Study ticks 6, 8 and 14.
      That's enough to tell which task has rank 2, once the ranks above are in place.
      > hint 3
      A has rank 3.
      > hint
      Study ticks 8 and 44.
      That's enough to tell A's period, once the ranks above are in place.
      > hint
      A's period is 8.
      > hint
      Study tick 44.
      That's enough to tell A's cost, once the ranks above are in place.
      > hint
      A's cost is 1.
      > hint
      That was the last hint about rank 3. Type hint 2 for those that you skipped.
      > note C rank 3
      Note 4: C's rank is 3.
      > hint
      Note 4 is wrong. Study ticks 6, 8 and 14.
      > erase 4
      Erased note 4.
      > hint
      That was the last hint about rank 3. Type hint 2 for those that you skipped.
      """,
  )
}
