// guess-tasks [--level LEVEL] [NUMBER]
import cli
import ./puzzle { Level, Puzzle }
import ./view

// A number that we pick is short enough to call across a room.
const max_random_number = 99_999

// Deduce the periods, costs and ranks of hidden tasks from a few ticks of their schedule.
data Options {
  number: u64?,          // the puzzle to play, or a random one if it's left out
  level: Level = :easy,  // how hard it is: 3, 4 or 5 tasks
}

Options is cli.Cli { number as "NUMBER", level as "-l --level" }

fn main() -> u8 {
  options = cli.read<Options>("guess-tasks") catch e { return cli.report(e) }
  number = options.number else u64(1 + Random.below(max_random_number))
  board = Puzzle.new(options.level, number).board
  Console.print("Guess the Task Set: {options.level.name} puzzle {number}\n")
  Console.print("{view.rules(board.ranges)}\n\n{view.clues(board)}")
  0
}
