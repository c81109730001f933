// What a terminal shows: the prompt, an opening that fits in 24 rows, and lines of 80 columns.
import random
import server/scenarios { run_command }
import /src/field { Field }
import /src/game { Game }
import /src/main { check_sitting, with_tool }
import /src/model
import /src/puzzle { Level, Puzzle }
import /src/reader

test "at a terminal, each line is prompted for and answered at once" with scenarios {
  with_tool(() => {
    process = scenarios.start_command("7", has_terminal: true)
    expect scenarios.becomes_true(1s, () => process.terminal_output().ends_with("> "))
    process.type_text("A 4 1\n")
    expect scenarios.becomes_true(1s, () => process.terminal_output().contains("No: tick 6"))
    process.type_text("quit\n")
    expect process.wait_for_exit(1s) == 0
  })
}

test "the end of input leaves the terminal on a fresh line" with scenarios {
  with_tool(() => {
    process = scenarios.start_command("7", has_terminal: true)
    process.close_input()
    expect process.wait_for_exit(1s) == 0
    expect process.terminal_output().ends_with("\n")
  })
}

// Returns all that a terminal shows up to the first prompt.
fn opening(arguments: Str) -> Text {
  process = scenarios.start_command(arguments, has_terminal: true)
  expect scenarios.becomes_true(1s, () => process.terminal_output().ends_with("\n> "))
  screen = process.terminal_output().lines().join("\n")
  process.close_input()
  expect process.wait_for_exit(1s) == 0
  screen
}

test "at a terminal, the timeline is still in sight at the first prompt" with scenarios {
  with_tool(() => {
    screen = opening("7")
    expect screen.lines().last_items(24).any(line => line.starts_with("shown  "))
    expect screen.contains("B 7 2, A 10 3") and screen.contains("help")
  })
}

// A hard opening has no row to spare, so this also fails if the sheet ever grows.
test "the opening has the whole sheet, and fits in 24 rows of 80" (number: u64) with scenarios {
  arguments = "--level {each(Level.all).name} {number}"
  with_tool(() => {
    screen = opening(arguments)
    expect screen.starts_with(run_command(arguments).stdout)
    expect screen.lines().size <= 24
    expect screen.lines().all(line => line.size <= 80)
  })
}

test "a line of exactly 80 columns stays whole" with scenarios {
  check_sitting(
    "1",
    """
      > reveal 0 19
      Uncovered ticks 0, 1, 2, 3, 4, 5, 6, 7, 8, 9, 10, 12, 14, 15, 16, 17, 18 and 19.
      tick   0          10         20         30         40         50         60
             0123456789 0123456789 0123456789 0123456789 0123456789 0123456789 0123
      shown  ACCBABCCAB B-ACCBABCC ......C.A. .....B..C. .......... ..AB..AB.. AC.B
      """,
  )
}

test "a line of 81 columns is broken" with scenarios {
  check_sitting(
    "--level hard 286",
    """
      > note B rank 1
      Note 1: B's rank is 1.
      > check
      Note 1 is wrong. Study ticks 1, 7, 12, 18, 21, 29, 30, 39, 40, 50, 53, 57 and
           58.
      """,
  )
}

test "a long list of ticks goes on in an indented line" with scenarios {
  check_sitting(
    "1865",
    """
      > reveal 25 50
      Uncovered ticks 25, 26, 27, 29, 31, 33, 34, 35, 37, 38, 39, 41, 42, 43, 44, 46
           and 47.
      tick   0          10         20         30         40         50         60
             0123456789 0123456789 0123456789 0123456789 0123456789 0123456789 0123
      shown  .BC....... ......C... A....--B-- A-C---B--- AC---B--C- A...B..... ....
      > show
      3 tasks, A to C, share one processor. Find each one's
        period, 4 to 10: it gets a job at tick 0, and another every period
        cost, 1 to 3: each job needs that many ticks of running time
        rank, 1 to 3: no two are the same, and 1 is the highest priority
      At each tick, the highest-priority task with work left runs, even if another is
      halfway through a job. Work still left when a task's next job comes is dropped.

      tick   0          10         20         30         40         50         60
             0123456789 0123456789 0123456789 0123456789 0123456789 0123456789 0123
      shown  .BC....... ......C... A....--B-- A-C---B--- AC---B--C- A...B..... ....

        A  runs at ticks 20, 30, 40 and 50
        B  runs at ticks 1, 27, 36, 45 and 54
        C  runs at ticks 2, 16, 32, 41 and 48
        -  nothing runs at ticks 25, 26, 28, 29, 31, 33, 34, 35, 37, 38, 39, 42, 43,
           44, 46, 47 and 49
        .  is hidden, and could be any task or none
      """,
  )
}

// The rule for long lines, a word at a time.
fn broken(line: Str) -> Text {
  var rows = List<Text>()
  for word in line.split(' ') {
    match rows.pop() {
      none => rows.push(word)
      some(row) if row.size + 1 + word.size <= 80 => rows.push("{row} {word}")
      some(row) => rows.extend([row, "     {word}"])
    }
  }

  rows.join("\n")
}

test "a sitting prints each reply whole, within 80 columns" (number: u64, seed: u64)
    with scenarios {
  level = each(Level.all)
  var sitting = Game.new(Puzzle.new(level, number)), rng = random.new(seed)
  var input = ""
  var expected = "Guess the Task Set: {level.name} puzzle {number}\n\n{sitting.show()}\n\n"
  for _ in 0..4 {
    first = rng.below(44)
    noted =
      reader.typed_note(model.random_note(edit rng, level.ranges(), Field.all), level.ranges())
    for line in ["reveal {first} {first + 20}", "show", noted, "notes", "check", "hint", "help"] {
      input.add("{line}\n")
      expected.add("{sitting.reply(line)}\n\n")
    }
  }

  with_tool(() => {
    printed = run_command("--level {level.name} {number}", input: input).stdout
    expect printed.lines().filter(line => line.size > 80) == []
    expect printed == expected.lines().map(line => broken(line) + "\n").join("")
  })
}
