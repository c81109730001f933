// How each kind of line treats case, commas and odd numbers.
import server/scenarios
import /src/main { check_sitting }

test "case is always ignored, but commas only in a guess or a note" with scenarios {
  check_sitting(
    "7",
    """
      > b,9,3,
      tick   0          10         20         30         40         50         60
             0123456789 0123456789 0123456789 0123456789 0123456789 0123456789 0123
      shown  .B....A.AB ....C..... .......... .C.A...... ....-..... .C....BA.. .C.B
      yours  BBB------B BB------BB B------BBB ------BBB- -----BBB-- ----BBB--- ---B
      No visible tick contradicts that so far. Now try to add rank 2.
      > ,note,b,rank,1,
      Note 1: B's rank is 1.
      > erase 1,
      There's no such note.
      > reveal 20, 24
      Ask like this: reveal 12 or reveal 20 24
      > hint,
      That isn't a command, or a guess like B 7 2, A 10 3. Type help for more.
      > hint 1,
      The ranks are 1 to 3.
      > give, up
      That isn't a command, or a guess like B 7 2, A 10 3. Type help for more.
      > CHECK
      Your notes are all true.
      > ERASE 1
      Erased note 1.
      """,
  )
}

test "a number may have a sign, and any number of digits" with scenarios {
  check_sitting(
    "7",
    """
      > A 99999999999999999999 1
      A's period has to be from 4 to 10.
      > A 99999999999999999999x 1
      That isn't a command, or a guess like B 7 2, A 10 3. Type help for more.
      > note A cost 99999999999999999999
      A's cost has to be from 1 to 3.
      > note A cost 99999999999999999999 x
      Write a note like this: note B period 6 9
      > note Z cost x
      Write a note like this: note B period 6 9
      > reveal 99999999999999999999
      The ticks are 0 to 63.
      > reveal 99999999999999999999 x
      Ask like this: reveal 12 or reveal 20 24
      > hint 99999999999999999999
      The ranks are 1 to 3.
      > erase 99999999999999999999
      There's no such note.
      > note B period 06 +9
      Note 1: B's period is 6 or 9.
      > reveal +07
      Uncovered tick 7.
      tick   0          10         20         30         40         50         60
             0123456789 0123456789 0123456789 0123456789 0123456789 0123456789 0123
      shown  .B....A-AB ....C..... .......... .C.A...... ....-..... .C....BA.. .C.B
      """,
  )
}
