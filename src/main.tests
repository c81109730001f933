// These tests run the real main on a simulated machine, and use only what it prints.
import server/scenarios { CommandResult, run_command }
import ./model
import ./schedule { Task }
import ./solver { Ranges }
import ./timeline { Slot }

fn with_tool(scene: fn()) { scenarios.run(main, autostart: false, scene) }

fn line_after(output: Str, prefix: Str) -> Text {
  line = output.lines().first_where(it => it.starts_with(prefix)) else panic("a line is missing")
  line.trim_prefix(prefix)
}

fn printed_range(output: Str, label: Str) -> (Int, Int) {
  numbers = line_after(output, "  {label}, ").cut(':').0.words().filter_map(word => word.to_int())
  (numbers[0], numbers[1])
}

// Tries every answer within the printed ranges against the printed timeline.
fn printed_solutions(output: Str) -> List<List<Task>> {
  (min_period, max_period) = printed_range(output, "period")
  task_count = printed_range(output, "rank").1
  max_cost = printed_range(output, "cost").1
  clues = line_after(output, "shown").replace(" ", "").bytes.map(symbol => match symbol {
    '.' => Slot.hidden
    '-' => Slot.idle
    else => Slot.running(symbol - 'A')
  })

  model.solutions(Ranges { task_count, min_period, max_period, max_cost }, clues)
}

test "the puzzle has one solution as it's printed" with scenarios {
  with_tool(() => { expect printed_solutions(run_command("7").stdout).size == 1 })
}

test "a random puzzle can be played again by its number" with scenarios {
  with_tool(() => {
    first = run_command("--level hard")
    number = line_after(first.stdout, "Guess the Task Set: hard puzzle ")
    expect run_command("-l hard {number}") == first
  })
}

test "a bad command line is refused" with scenarios {
  with_tool(() => {
    for arguments in ["--level impossible", "seven", "-1", "18446744073709551616", "1 2"] {
      refusal = run_command(arguments)
      expect refusal.exit_code == 2 and refusal.stdout == "" and refusal.stderr != ""
    }
  })
}
