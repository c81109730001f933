// Sittings that take, list, erase and check notes.
import server/scenarios
import /src/main { check_sitting }

test "notes are numbered, listed and erased" with scenarios {
  check_sitting(
    "7",
    """
      > notes
      You have no notes.
        A  rank 1 2 3; period 4 5 6 7 8 9 10; cost 1 2 3
        B  rank 1 2 3; period 4 5 6 7 8 9 10; cost 1 2 3
        C  rank 1 2 3; period 4 5 6 7 8 9 10; cost 1 2 3
      > check
      You have no notes.
      > note B period 9 6 9
      Note 1: B's period is 6 or 9.
      > NOTE c Period not 9, 5, 6
      Note 2: C's period isn't 5, 6 or 9.
      > note B rank 1
      Note 3: B's rank is 1.
      > notes
      Note 1: B's period is 6 or 9.
      Note 2: C's period isn't 5, 6 or 9.
      Note 3: B's rank is 1.
        A  rank 2 3; period 4 5 6 7 8 9 10; cost 1 2 3
        B  rank 1; period 6 9; cost 1 2 3
        C  rank 2 3; period 4 7 8 10; cost 1 2 3
      > check
      Your notes are all true.
      > erase 3
      Erased note 3.
      > erase 3
      There's no such note.
      > note A cost 1
      Note 4: A's cost is 1.
      > notes
      Note 1: B's period is 6 or 9.
      Note 2: C's period isn't 5, 6 or 9.
      Note 4: A's cost is 1.
        A  rank 1 2 3; period 4 5 6 7 8 9 10; cost 1
        B  rank 1 2 3; period 6 9; cost 1 2 3
        C  rank 1 2 3; period 4 7 8 10; cost 1 2 3
      """,
  )
}

test "the table shows only the ranks that leave room for the other tasks" with scenarios {
  check_sitting(
    "--level hard 42",
    """
      > note B rank 1 2
      Note 1: B's rank is 1 or 2.
      > note D rank 1 2
      Note 2: D's rank is 1 or 2.
      > note A rank 1 2
      That clashes with your earlier notes. Type check to see if they're true.
      > note C rank not 3 4
      Note 3: C's rank isn't 3 or 4.
      > note E period 11
      Note 4: E's period is 11.
      > notes
      Note 1: B's rank is 1 or 2.
      Note 2: D's rank is 1 or 2.
      Note 3: C's rank isn't 3 or 4.
      Note 4: E's period is 11.
        A  rank 3 4; period 6 7 8 9 10 11 12 13 14 15 16 17 18; cost 1 2 3 4
        B  rank 1 2; period 6 7 8 9 10 11 12 13 14 15 16 17 18; cost 1 2 3 4
        C  rank 5; period 6 7 8 9 10 11 12 13 14 15 16 17 18; cost 1 2 3 4
        D  rank 1 2; period 6 7 8 9 10 11 12 13 14 15 16 17 18; cost 1 2 3 4
        E  rank 3 4; period 11; cost 1 2 3 4
      > check
      Your notes are all true.
      """,
  )
}

test "a refused note is told why, and changes nothing" with scenarios {
  check_sitting(
    "7",
    """
      > note D cost 9
      The tasks are A to C.
      > note B period 9 11
      B's period has to be from 4 to 10.
      > note B cost not 4
      B's cost has to be from 1 to 3.
      > note B rank 0
      The ranks are 1 to 3.
      > note B period
      Write a note like this: note B period 6 9
      > note B 9 3
      Write a note like this: note B period 6 9
      > note B cost not 1 2 3
      That would leave no possible answer.
      > note B rank 2
      Note 1: B's rank is 2.
      > note C rank 2
      That clashes with your earlier notes. Type check to see if they're true.
      > note B rank not 2
      That clashes with your earlier notes. Type check to see if they're true.
      > note C rank 1
      Note 2: C's rank is 1.
      > erase
      There's no such note.
      > erase two
      There's no such note.
      > notes
      Note 1: B's rank is 2.
      Note 2: C's rank is 1.
        A  rank 3; period 4 5 6 7 8 9 10; cost 1 2 3
        B  rank 2; period 4 5 6 7 8 9 10; cost 1 2 3
        C  rank 1; period 4 5 6 7 8 9 10; cost 1 2 3
      """,
  )
}

test "a note that's only refused because of the others is told so" with scenarios {
  check_sitting(
    "7",
    """
      > note B rank 2
      Note 1: B's rank is 2.
      > note B rank 1
      That clashes with your earlier notes. Type check to see if they're true.
      > note B cost not 1 2 3
      That would leave no possible answer.
      > note C rank 2
      That clashes with your earlier notes. Type check to see if they're true.
      > check
      Note 1 is wrong. Study ticks 1, 6, 8 and 31.
      > erase 1
      Erased note 1.
      > note B rank 1
      Note 2: B's rank is 1.
      > note C period 9 10
      Note 3: C's period is 9 or 10.
      > note C period not 9
      Note 4: C's period isn't 9.
      > note C period not 10
      That clashes with your earlier notes. Type check to see if they're true.
      > check
      Your notes are all true.
      """,
  )
}

test "check names the first false note, and the ticks to study" with scenarios {
  check_sitting(
    "7",
    """
      > note B rank 1
      Note 1: B's rank is 1.
      > note B period 9
      Note 2: B's period is 9.
      > note B cost 2
      Note 3: B's cost is 2.
      > note C period 4
      Note 4: C's period is 4.
      > check
      Note 3 is wrong. Study tick 56.
      > erase 3
      Erased note 3.
      > check
      Note 4 is wrong. Study tick 44.
      > erase 4
      Erased note 4.
      > note B cost 3
      Note 5: B's cost is 3.
      > note C rank 2
      Note 6: C's rank is 2.
      > note C period 10
      Note 7: C's period is 10.
      > note C cost 3
      Note 8: C's cost is 3.
      > check
      Your notes are all true.
      > note A period not 8
      Note 9: A's period isn't 8.
      > check
      Note 9 is wrong. Study ticks 8 and 44.
      """,
  )
}
