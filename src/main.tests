// These tests run the real main on a simulated machine, and use only what it prints.
import random
import server/scenarios { CommandResult, run_command }
import ./model
import ./note { Field }
import ./reader { line_after }

fn with_tool(scene: fn()) { scenarios.run(main, autostart: false, scene) }

// Types the lines that start with "> ", and expects each to get just the lines below it, if any.
pub fn check_sitting(arguments: Str, transcript: Str) {
  var input = "", output = ""
  for turn in transcript.trim_prefix("> ").split_text("\n> ") {
    (line, below) = turn.cut('\n')
    input.add("{line}\n")
    if below is some(reply) { output.add("{reply}\n\n") }
  }

  with_tool(() => {
    sheet = run_command(arguments).stdout
    expect run_command(arguments, input: input)
      == CommandResult { exit_code: 0, stdout: sheet + output }
  })
}

test "the puzzle has one solution as it's printed" with scenarios {
  with_tool(() => {
    sheet = run_command("7").stdout
    solutions = model.solutions(reader.ranges(sheet), reader.timeline(sheet, "shown"))
    expect solutions.map(solution => reader.typed(solution)) == ["B 9 3, C 10 3, A 8 1"]
  })
}

test "input needn't be UTF-8, or end with a newline" with scenarios {
  with_tool(() => {
    sheet = run_command("7").stdout
    refusal = "That isn't a command, or a guess like B 7 2, A 10 3. Type help for more."
    expect run_command("7", input: concat([[0xff], "\nquit"]))
      == CommandResult { exit_code: 0, stdout: "{sheet}{refusal}\n\nGoodbye.\n\n" }
  })
}

test "show repeats the sheet, without its title" with scenarios {
  with_tool(() => {
    sheet = run_command("7").stdout
    body = sheet.strip_prefix("Guess the Task Set: easy puzzle 7\n\n")
      else panic("the title comes first")
    expect run_command("7", input: "show\n") == CommandResult { exit_code: 0, stdout: sheet + body }
  })
}

test "help lists the commands" with scenarios {
  check_sitting(
    "7",
    """
      > help
      Type a guess from rank 1 down, as a letter, a period and a cost for each task:
        B 7 2, A 10 3, C 9 1
      To check your work so far, list only the top ranks. You can also type
        hint      to learn which ticks to study, and again for what they prove
        hint 2    to skip to the hints about rank 2
        reveal 5  to uncover tick 5, or reveal 5 9 for ticks 5 to 9
        show      to see the puzzle again
        give up   to see the solution
        quit      to leave without seeing it
      To keep notes of what you've worked out, type
        note B period 6 9    to say that it's 6 or 9, and likewise for cost or rank
        note B cost not 1 2  to cross values off
        erase 2              to remove note 2
        notes                to list your notes, and the values that they leave
        check                to find your first wrong note, and ticks that show it
      """,
  )
}

test "at a terminal, each line is prompted for and answered at once" with scenarios {
  with_tool(() => {
    process = scenarios.start_command("7", has_terminal: true)
    expect scenarios.becomes_true(1s, () => process.terminal_output().ends_with("> "))
    process.type_text("A 4 1\n")
    expect scenarios.becomes_true(1s, () => process.terminal_output().contains("No: tick 6"))
    process.type_text("quit\n")
    expect process.wait_for_exit(1s) == 0
  })
}

// Returns all that a terminal shows up to the first prompt.
fn opening(arguments: Str) -> Text {
  process = scenarios.start_command(arguments, has_terminal: true)
  expect scenarios.becomes_true(1s, () => process.terminal_output().ends_with("\n> "))
  screen = process.terminal_output().lines().join("\n")
  process.close_input()
  expect process.wait_for_exit(1s) == 0
  screen
}

test "at a terminal, the timeline is still in sight at the first prompt" with scenarios {
  with_tool(() => {
    screen = opening("7")
    expect screen.lines().last_items(24).any(line => line.starts_with("shown  "))
    expect screen.contains("B 7 2, A 10 3") and screen.contains("help")
  })
}

// A hard opening has no row to spare, so this also fails if the sheet ever grows.
test "the opening has the whole sheet, and fits in 24 rows of 80" (number: u64) with scenarios {
  arguments = "--level {each(Level.all).name} {number}"
  with_tool(() => {
    screen = opening(arguments)
    expect screen.starts_with(run_command(arguments).stdout)
    expect screen.lines().size <= 24
    expect screen.lines().all(line => line.size <= 80)
  })
}

test "the end of input leaves the terminal on a fresh line" with scenarios {
  with_tool(() => {
    process = scenarios.start_command("7", has_terminal: true)
    process.close_input()
    expect process.wait_for_exit(1s) == 0
    expect process.terminal_output().ends_with("\n")
  })
}

test "a random puzzle can be played again by its number" with scenarios {
  with_tool(() => {
    first = run_command("--level hard")
    number = line_after(first.stdout, "Guess the Task Set: hard puzzle ")
    expect run_command("-l hard {number}") == first
  })
}

test "a bad command line is refused" with scenarios {
  with_tool(() => {
    for arguments in ["--level impossible", "seven", "-1", "18446744073709551616", "1 2"] {
      refusal = run_command(arguments)
      expect refusal.exit_code == 2 and refusal.stdout == "" and refusal.stderr != ""
    }
  })
}

test "giving up shows a lane for each task, and ends the game" with scenarios {
  check_sitting(
    "7",
    """
      > Give up
      Here's the solution.

      tick   0          10         20         30         40         50         60
             0123456789 0123456789 0123456789 0123456789 0123456789 0123456789 0123
      shown  .B....A.AB ....C..... .......... .C.A...... ....-..... .C....BA.. .C.B
      rank 1 BBB      B BB      BB B      BBB       BBB       BBB       BBB       B
      rank 2    CCC       CCC       CCC       CCC        CCC        CCC        CCC
      rank 3       A A        A        A         A          A    A         A

        B  has rank 1, period 9 and cost 3
        C  has rank 2, period 10 and cost 3
        A  has rank 3, period 8 and cost 1
      > show
      """,
  )
}

test "the clues are drawn, and listed" with scenarios {
  with_tool(() => {
    expect run_command("7").stdout.trim_end().ends_with("""
      shown  .B....A.AB ....C..... .......... .C.A...... ....-..... .C....BA.. .C.B

        A  runs at ticks 6, 8, 33 and 57
        B  runs at ticks 1, 9, 56 and 63
        C  runs at ticks 14, 31, 51 and 61
        -  nothing runs at tick 44
        .  is hidden, and could be any task or none
      """)
  })
}

// Players pass numbers around, so a change that fails this test breaks a promise to them.
test "a level and a number always give the same puzzle" with scenarios {
  with_tool(() => {
    last = u64.max_value()
    for (arguments, row) in [
      ("-l easy 0", "........B. ......A..C .......... .....B.... A.C....... BA-.CC.A.. ...B"),
      ("-l medium 42", "A.......B. .A..B..C.. .......... ..CA...DB. ........D. ...C....-. .D.."),
      ("-l hard 42", "D......... .E....E... .....DA.C- ....B..... .C........ C.B...A..- ...."),
    ] {
      expect line_after(run_command(arguments).stdout, "shown  ") == row
    }

    expect line_after(run_command("-l hard {last}").stdout, "shown  ")
      == ".BDA...... ...-.D..E. .....A.... ....B.C..E .......E.. .......... C..."
  })
}

test "a long list of ticks goes on in an indented line" with scenarios {
  check_sitting(
    "1865",
    """
      > reveal 25 50
      Uncovered ticks 25, 26, 27, 29, 31, 33, 34, 35, 37, 38, 39, 41, 42, 43, 44, 46
           and 47.
      tick   0          10         20         30         40         50         60
             0123456789 0123456789 0123456789 0123456789 0123456789 0123456789 0123
      shown  .BC....... ......C... A....--B-- A-C---B--- AC---B--C- A...B..... ....
      > show
      3 tasks, A to C, share one processor. Find each one's
        period, 4 to 10: it gets a job at tick 0, and another every period
        cost, 1 to 3: each job needs that many ticks of running time
        rank, 1 to 3: no two are the same, and 1 is the highest priority
      At each tick, the highest-priority task with work left runs, even if another is
      halfway through a job. Work still left when a task's next job comes is dropped.

      tick   0          10         20         30         40         50         60
             0123456789 0123456789 0123456789 0123456789 0123456789 0123456789 0123
      shown  .BC....... ......C... A....--B-- A-C---B--- AC---B--C- A...B..... ....

        A  runs at ticks 20, 30, 40 and 50
        B  runs at ticks 1, 27, 36, 45 and 54
        C  runs at ticks 2, 16, 32, 41 and 48
        -  nothing runs at ticks 25, 26, 28, 29, 31, 33, 34, 35, 37, 38, 39, 42, 43,
           44, 46, 47 and 49
        .  is hidden, and could be any task or none
      """,
  )
}

test "a line of exactly 80 columns stays whole" with scenarios {
  check_sitting(
    "1",
    """
      > reveal 0 19
      Uncovered ticks 0, 1, 2, 3, 4, 5, 6, 7, 8, 9, 10, 12, 14, 15, 16, 17, 18 and 19.
      tick   0          10         20         30         40         50         60
             0123456789 0123456789 0123456789 0123456789 0123456789 0123456789 0123
      shown  ACCBABCCAB B-ACCBABCC ......C.A. .....B..C. .......... ..AB..AB.. AC.B
      """,
  )
}

test "a line of 81 columns is broken" with scenarios {
  check_sitting(
    "--level hard 286",
    """
      > note B rank 1
      Note 1: B's rank is 1.
      > check
      Note 1 is wrong. Study ticks 1, 7, 12, 18, 21, 29, 30, 39, 40, 50, 53, 57 and
           58.
      """,
  )
}

// The rule for long lines, a word at a time.
fn broken(line: Str) -> Text {
  var rows = List<Text>()
  for word in line.split(' ') {
    match rows.pop() {
      none => rows.push(word)
      some(row) if row.size + 1 + word.size <= 80 => rows.push("{row} {word}")
      some(row) => rows.extend([row, "     {word}"])
    }
  }

  rows.join("\n")
}

test "a sitting prints each reply whole, within 80 columns" (number: u64, seed: u64)
    with scenarios {
  level = each(Level.all)
  var sitting = Game.new(Puzzle.new(level, number)), rng = random.new(seed)
  var input = ""
  var expected = "Guess the Task Set: {level.name} puzzle {number}\n\n{sitting.show()}\n\n"
  for _ in 0..4 {
    first = rng.below(44)
    noted =
      reader.typed_note(model.random_note(edit rng, level.ranges(), Field.all), level.ranges())
    for line in ["reveal {first} {first + 20}", "show", noted, "notes", "check", "hint", "help"] {
      input.add("{line}\n")
      expected.add("{sitting.reply(line)}\n\n")
    }
  }

  with_tool(() => {
    printed = run_command("--level {level.name} {number}", input: input).stdout
    expect printed.lines().filter(line => line.size > 80) == []
    expect printed == expected.lines().map(line => broken(line) + "\n").join("")
  })
}
