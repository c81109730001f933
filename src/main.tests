// These tests run the real main on a simulated machine, and use only what it prints. They cover the
// command line, the sheet and the plain commands. Each other topic has a file in sittings/.
import server/scenarios { CommandResult, run_command }
import ./model
import ./reader { line_after }

pub fn with_tool(scene: fn()) { scenarios.run(main, autostart: false, scene) }

// Types the lines that start with "> ", and expects each to get just the lines below it, if any.
pub fn check_sitting(arguments: Str, transcript: Str) {
  var input = "", output = ""
  for turn in transcript.trim_prefix("> ").split_text("\n> ") {
    (line, below) = turn.cut('\n')
    input.add("{line}\n")
    if below is some(reply) { output.add("{reply}\n\n") }
  }

  with_tool(() => {
    sheet = run_command(arguments).stdout
    expect run_command(arguments, input: input)
      == CommandResult { exit_code: 0, stdout: sheet + output }
  })
}

// Players pass numbers around, so a change that fails this test breaks a promise to them.
test "a level and a number always give the same puzzle" with scenarios {
  with_tool(() => {
    last = u64.max_value()
    for (arguments, row) in [
      ("-l easy 0", "........B. ......A..C .......... .....B.... A.C....... BA-.CC.A.. ...B"),
      ("-l medium 42", "A.......B. .A..B..C.. .......... ..CA...DB. ........D. ...C....-. .D.."),
      ("-l hard 42", "D......... .E....E... .....DA.C- ....B..... .C........ C.B...A..- ...."),
    ] {
      expect line_after(run_command(arguments).stdout, "shown  ") == row
    }

    expect line_after(run_command("-l hard {last}").stdout, "shown  ")
      == ".BDA...... ...-.D..E. .....A.... ....B.C..E .......E.. .......... C..."
  })
}

test "a random puzzle can be played again by its number" with scenarios {
  with_tool(() => {
    first = run_command("--level hard")
    number = line_after(first.stdout, "Guess the Task Set: hard puzzle ")
    expect run_command("-l hard {number}") == first
  })
}

test "a bad command line is refused" with scenarios {
  with_tool(() => {
    for arguments in ["--level impossible", "seven", "-1", "18446744073709551616", "1 2"] {
      refusal = run_command(arguments)
      expect refusal.exit_code == 2 and refusal.stdout == "" and refusal.stderr != ""
    }
  })
}

test "with no input, it prints just the sheet, even for the largest number" with scenarios {
  with_tool(() => {
    sheet = """
      Guess the Task Set: hard puzzle 18446744073709551615

      5 tasks, A to E, share one processor. Find each one's
        period, 6 to 18: it gets a job at tick 0, and another every period
        cost, 1 to 4: each job needs that many ticks of running time
        rank, 1 to 5: no two are the same, and 1 is the highest priority
      At each tick, the highest-priority task with work left runs, even if another is
      halfway through a job. Work still left when a task's next job comes is dropped.

      tick   0          10         20         30         40         50         60
             0123456789 0123456789 0123456789 0123456789 0123456789 0123456789 0123
      shown  .BDA...... ...-.D..E. .....A.... ....B.C..E .......E.. .......... C...

        A  runs at ticks 3 and 25
        B  runs at ticks 1 and 34
        C  runs at ticks 36 and 60
        D  runs at ticks 2 and 15
        E  runs at ticks 18, 39 and 47
        -  nothing runs at tick 13
        .  is hidden, and could be any task or none
      """
    expect run_command("--level hard 18446744073709551615")
      == CommandResult { exit_code: 0, stdout: "{sheet}\n\n" }
  })
}

test "the clues are drawn, and listed" with scenarios {
  with_tool(() => {
    expect run_command("7").stdout.trim_end().ends_with("""
      shown  .B....A.AB ....C..... .......... .C.A...... ....-..... .C....BA.. .C.B

        A  runs at ticks 6, 8, 33 and 57
        B  runs at ticks 1, 9, 56 and 63
        C  runs at ticks 14, 31, 51 and 61
        -  nothing runs at tick 44
        .  is hidden, and could be any task or none
      """)
  })
}

test "the puzzle has one solution as it's printed" with scenarios {
  with_tool(() => {
    sheet = run_command("7").stdout
    solutions = model.solutions(reader.ranges(sheet), reader.timeline(sheet, "shown"))
    expect solutions.map(solution => reader.typed(solution)) == ["B 9 3, C 10 3, A 8 1"]
  })
}

test "show repeats the sheet, without its title" with scenarios {
  with_tool(() => {
    sheet = run_command("7").stdout
    body = sheet.strip_prefix("Guess the Task Set: easy puzzle 7\n\n")
      else panic("the title comes first")
    expect run_command("7", input: "show\n") == CommandResult { exit_code: 0, stdout: sheet + body }
  })
}

test "help lists the commands" with scenarios {
  check_sitting(
    "7",
    """
      > help
      Type a guess from rank 1 down, as a letter, a period and a cost for each task:
        B 7 2, A 10 3, C 9 1
      To check your work so far, list only the top ranks. You can also type
        hint      to learn which ticks to study, and again for what they prove
        hint 2    to skip to the hints about rank 2
        reveal 5  to uncover tick 5, or reveal 5 9 for ticks 5 to 9
        show      to see the puzzle again
        give up   to see the solution
        quit      to leave without seeing it
      To keep notes of what you've worked out, type
        note B period 6 9    to say that it's 6 or 9, and likewise for cost or rank
        note B cost not 1 2  to cross values off
        erase 2              to remove note 2
        notes                to list your notes, and the values that they leave
        check                to find your first wrong note, and ticks that show it
      """,
  )
}

test "giving up shows a lane for each task, and ends the game" with scenarios {
  check_sitting(
    "7",
    """
      > Give up
      Here's the solution.

      tick   0          10         20         30         40         50         60
             0123456789 0123456789 0123456789 0123456789 0123456789 0123456789 0123
      shown  .B....A.AB ....C..... .......... .C.A...... ....-..... .C....BA.. .C.B
      rank 1 BBB      B BB      BB B      BBB       BBB       BBB       BBB       B
      rank 2    CCC       CCC       CCC       CCC        CCC        CCC        CCC
      rank 3       A A        A        A         A          A    A         A

        B  has rank 1, period 9 and cost 3
        C  has rank 2, period 10 and cost 3
        A  has rank 3, period 8 and cost 1
      > show
      """,
  )
}

test "blank lines get no reply, ? is help, and giving up shows what was uncovered" with scenarios {
  check_sitting(
    "--level medium 34",
    """
      > {""}
      > ?
      Type a guess from rank 1 down, as a letter, a period and a cost for each task:
        B 7 2, A 10 3, C 9 1
      To check your work so far, list only the top ranks. You can also type
        hint      to learn which ticks to study, and again for what they prove
        hint 2    to skip to the hints about rank 2
        reveal 5  to uncover tick 5, or reveal 5 9 for ticks 5 to 9
        show      to see the puzzle again
        give up   to see the solution
        quit      to leave without seeing it
      To keep notes of what you've worked out, type
        note B period 6 9    to say that it's 6 or 9, and likewise for cost or rank
        note B cost not 1 2  to cross values off
        erase 2              to remove note 2
        notes                to list your notes, and the values that they leave
        check                to find your first wrong note, and ticks that show it
      > {"  "}
      > reveal 35
      Uncovered tick 35.
      tick   0          10         20         30         40         50         60
             0123456789 0123456789 0123456789 0123456789 0123456789 0123456789 0123
      shown  ..C.AA.... .C.......D ....B....D ....C-B... ......D.BD A...D..... ....
      > Give  up
      Here's the solution.

      tick   0          10         20         30         40         50         60
             0123456789 0123456789 0123456789 0123456789 0123456789 0123456789 0123
      shown  ..C.AA.... .C.......D ....B....D ....C-B... ......D.BD A...D..... ....
      rank 1 B            B            B            B            B             B
      rank 2  CC         C C         CC          CC          CC          CC
      rank 3    AAA     A   AA     AA   A     AAA        AAA        AAA         AAA
      rank 4       DDDD       DDDD       DDDD        DDD       DD D     D  DD

        B  has rank 1, period 12 and cost 1
        C  has rank 2, period 11 and cost 2
        A  has rank 3, period 10 and cost 3
        D  has rank 4, period 9 and cost 3
      > hint
      """,
  )
}

test "input needn't be UTF-8, or end with a newline" with scenarios {
  with_tool(() => {
    sheet = run_command("7").stdout
    refusal = "That isn't a command, or a guess like B 7 2, A 10 3. Type help for more."
    expect run_command("7", input: concat([[0xff], "\nquit"]))
      == CommandResult { exit_code: 0, stdout: "{sheet}{refusal}\n\nGoodbye.\n\n" }
  })
}

test "the example in README.md runs as it's shown" with scenarios {
  check_sitting(
    "7",
    """
      > hint
      Study ticks 1, 6, 8 and 31.
      That's enough to tell which task has rank 1.
      > hint
      B has rank 1.
      > B 9 2
      tick   0          10         20         30         40         50         60
             0123456789 0123456789 0123456789 0123456789 0123456789 0123456789 0123
      shown  .B....A.AB ....C..... .......... .C.A...... ....-..... .C....BA.. .C.B
      yours  BB-------B B-------BB -------BB- ------BB-- -----BB--- ----BB---- ---B
                                                                          ^
      No: tick 56 shows B running, but your guess has nothing running.
      > B 9 3
      tick   0          10         20         30         40         50         60
             0123456789 0123456789 0123456789 0123456789 0123456789 0123456789 0123
      shown  .B....A.AB ....C..... .......... .C.A...... ....-..... .C....BA.. .C.B
      yours  BBB------B BB------BB B------BBB ------BBB- -----BBB-- ----BBB--- ---B
      No visible tick contradicts that so far. Now try to add rank 2.
      > note C rank 2
      Note 1: C's rank is 2.
      > note C period 7
      Note 2: C's period is 7.
      > check
      Note 2 is wrong. Study ticks 1, 8 and 31.
      > erase 2
      Erased note 2.
      > reveal 20 24
      Uncovered ticks 20, 21, 22, 23 and 24.
      tick   0          10         20         30         40         50         60
             0123456789 0123456789 0123456789 0123456789 0123456789 0123456789 0123
      shown  .B....A.AB ....C..... BCCCA..... .C.A...... ....-..... .C....BA.. .C.B
      > B 9 3, C 10 3, A 8 1
      tick   0          10         20         30         40         50         60
             0123456789 0123456789 0123456789 0123456789 0123456789 0123456789 0123
      shown  .B....A.AB ....C..... BCCCA..... .C.A...... ....-..... .C....BA.. .C.B
      rank 1 BBB      B BB      BB B      BBB       BBB       BBB       BBB       B
      rank 2    CCC       CCC       CCC       CCC        CCC        CCC        CCC
      rank 3       A A        A        A         A          A    A         A

        B  has rank 1, period 9 and cost 3
        C  has rank 2, period 10 and cost 3
        A  has rank 3, period 8 and cost 1

      Solved!
      """,
  )
}
