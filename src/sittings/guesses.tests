// Sittings in which the players guess, wrongly or rightly.
import server/scenarios
import /src/main { check_sitting }

test "a wrong guess is drawn, with a pointer to the tick that it contradicts" with scenarios {
  check_sitting(
    "7",
    """
      > B 9 2
      tick   0          10         20         30         40         50         60
             0123456789 0123456789 0123456789 0123456789 0123456789 0123456789 0123
      shown  .B....A.AB ....C..... .......... .C.A...... ....-..... .C....BA.. .C.B
      yours  BB-------B B-------BB -------BB- ------BB-- -----BB--- ----BB---- ---B
                                                                          ^
      No: tick 56 shows B running, but your guess has nothing running.
      > B 9 3
      tick   0          10         20         30         40         50         60
             0123456789 0123456789 0123456789 0123456789 0123456789 0123456789 0123
      shown  .B....A.AB ....C..... .......... .C.A...... ....-..... .C....BA.. .C.B
      yours  BBB------B BB------BB B------BBB ------BBB- -----BBB-- ----BBB--- ---B
      No visible tick contradicts that so far. Now try to add rank 2.
      """,
  )
}

test "on hard, top ranks that fit are warned that they may be wrong" with scenarios {
  check_sitting(
    "--level hard 1",
    """
      > B 14 1
      tick   0          10         20         30         40         50         60
             0123456789 0123456789 0123456789 0123456789 0123456789 0123456789 0123
      shown  .A..E..D.. ....B.-A.. .....EC.B. .......... .......... D.C....... ....
      yours  B--------- ----B----- --------B- ---------- --B------- ------B--- ----
      No visible tick contradicts that so far. Now try to add rank 2.
      It may still be wrong, and only fail when you try the ranks below.
      > C 13 1
      tick   0          10         20         30         40         50         60
             0123456789 0123456789 0123456789 0123456789 0123456789 0123456789 0123
      shown  .A..E..D.. ....B.-A.. .....EC.B. .......... .......... D.C....... ....
      yours  C--------- ---C------ ------C--- ---------C ---------- --C------- ----
      No visible tick contradicts that so far. Now try to add rank 2.
      It may still be wrong, and only fail when you try the ranks below.
      > C 13 2
      tick   0          10         20         30         40         50         60
             0123456789 0123456789 0123456789 0123456789 0123456789 0123456789 0123
      shown  .A..E..D.. ....B.-A.. .....EC.B. .......... .......... D.C....... ....
      yours  CC-------- ---CC----- ------CC-- ---------C C--------- --CC------ ----
              ^
      No: tick 1 shows A running, but your guess has C running.
      """,
  )
}

test "on medium, the warning comes until the last rank is added" with scenarios {
  check_sitting(
    "--level medium 34",
    """
      > B 12 1, C 11 2, A 10 3
      tick   0          10         20         30         40         50         60
             0123456789 0123456789 0123456789 0123456789 0123456789 0123456789 0123
      shown  ..C.AA.... .C.......D ....B....D ....C.B... ......D.BD A...D..... ....
      yours  BCCAAA---- ACBCAA---- AACCBA---- AAACC-B--- AAA-CC--B- AAA--CC--- BAAA
      No visible tick contradicts that so far. Now try to add rank 4.
      It may still be wrong, and only fail when you try the ranks below.
      > B 12 1, C 11 2, A 10 3, D 9 3
      tick   0          10         20         30         40         50         60
             0123456789 0123456789 0123456789 0123456789 0123456789 0123456789 0123
      shown  ..C.AA.... .C.......D ....B....D ....C.B... ......D.BD A...D..... ....
      rank 1 B            B            B            B            B             B
      rank 2  CC         C C         CC          CC          CC          CC
      rank 3    AAA     A   AA     AA   A     AAA        AAA        AAA         AAA
      rank 4       DDDD       DDDD       DDDD        DDD       DD D     D  DD

        B  has rank 1, period 12 and cost 1
        C  has rank 2, period 11 and cost 2
        A  has rank 3, period 10 and cost 3
        D  has rank 4, period 9 and cost 3

      Solved!
      """,
  )
}

test "the solution ends the game" with scenarios {
  check_sitting(
    "7",
    """
      > B 9 3, C 10 3, A 8 1
      tick   0          10         20         30         40         50         60
             0123456789 0123456789 0123456789 0123456789 0123456789 0123456789 0123
      shown  .B....A.AB ....C..... .......... .C.A...... ....-..... .C....BA.. .C.B
      rank 1 BBB      B BB      BB B      BBB       BBB       BBB       BBB       B
      rank 2    CCC       CCC       CCC       CCC        CCC        CCC        CCC
      rank 3       A A        A        A         A          A    A         A

        B  has rank 1, period 9 and cost 3
        C  has rank 2, period 10 and cost 3
        A  has rank 3, period 8 and cost 1

      Solved!
      > show
      """,
  )
}

test "a mistake in typing doesn't end the game" with scenarios {
  check_sitting(
    "7",
    """
      > {""}
      > D 4 1
      The tasks are A to C.
      > A 4 1 A 5 1
      A can only have one rank.
      > B 11 1
      B's period has to be from 4 to 10.
      > C 4 9
      C's cost has to be from 1 to 3.
      > quit
      Goodbye.
      > show
      """,
  )
}

test "a refused guess is told its first problem, from rank 1 down" with scenarios {
  check_sitting(
    "7",
    """
      > D 4 1
      The tasks are A to C.
      > D 99 x
      That isn't a command, or a guess like B 7 2, A 10 3. Type help for more.
      > D 99 9
      The tasks are A to C.
      > B 11 9
      B's period has to be from 4 to 10.
      > B 9 0
      B's cost has to be from 1 to 3.
      > B 9 3, B 8 1
      B can only have one rank.
      > B 9 3, B 3 1
      B's period has to be from 4 to 10.
      > B 9 3, C 10
      That isn't a command, or a guess like B 7 2, A 10 3. Type help for more.
      > B 11 3, C 10
      B's period has to be from 4 to 10.
      > QUIT
      Goodbye.
      > show
      """,
  )
}
