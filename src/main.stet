// guess-tasks [--level LEVEL] [NUMBER]
must only panic explicitly

import cli
import io
import ./game { Game }
import ./puzzle { Level, Puzzle }
import ./replies
import ./view

// A number that we pick is short enough to call across a room.
const max_random_number = 99_999

// Deduce the periods, costs and ranks of hidden tasks from a few ticks of their schedule.
data Options {
  number: u64?,          // the puzzle to play, or a random one if it's left out
  level: Level = :easy,  // how hard it is: 3, 4 or 5 tasks
}

Options is cli.Cli { number as "NUMBER", level as "-l --level" }

fn main() -> u8 {
  options = cli.read<Options>("guess-tasks") catch e { return cli.report(e) }
  number = options.number else u64(1 + Random.below(max_random_number))
  play(options.level, number) catch e { return io.report(1, "guess-tasks: {e}") }
  0
}

fn play(level: Level, number: u64) {
  // Apart from the prompt, all that's printed goes out in lines of at most 80 columns.
  claim before Console.print(line) { line.size <= 80 }
  claim before io.write_stdout(prompt) { prompt == "> ".bytes }
  claim never uses Console except [Console.print, io.write_stdout]

  var sitting = Game.new(Puzzle.new(level, number)), input = io.stdin()
  print("Guess the Task Set: {level.name} puzzle {number}\n\n{sitting.show()}\n")

  // With no keyboard, the output is a sheet that can be printed and passed around.
  is_interactive = Terminal.is_terminal(:input)
  if is_interactive { print(replies.how_to_start) }

  while not sitting.is_over {
    if is_interactive { io.write_stdout("> ") }
    bytes = input.read_line() else {
      if is_interactive { print("") }  // Ctrl-D leaves the cursor after the prompt.
      return
    }

    line = bytes.utf8_lossy()
    if not line.is_blank() { print("{sitting.reply(line)}\n") }
  }
}

fn print(text: Str) {
  for line in view.screen_lines(text) { Console.print(line) }
}
