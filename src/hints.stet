// Finds the few visible ticks that settle one fact of the solution.
//
// The facts come in the order that a player would find them: from rank 1 down, and for each rank
// its task, then that task's period, and then its cost. A hint builds on the facts before it.
import ./puzzle { Puzzle }
import ./schedule { Task, Ticks, only }
import ./solver { Board, Ranges }

pub type Question = name | period | cost

// Any other answer to the question contradicts the ticks in `evidence`. If needs_lower_ranks is
// true, some only do so once the ranks below are tried.
pub data Hint { task: Task, evidence: Ticks, needs_lower_ranks: Bool }

// `place` is 0 for rank 1.
pub fn find(puzzle: Puzzle, place: Int, question: Question) -> Hint uses nothing {
  require 0 <= place < puzzle.board.ranges.task_count

  solution = puzzle.solve()
  task = solution[place]
  var board = puzzle.board
  wrong = wrong_tops(board.ranges, solution[..place], task, question)
  steps = steps_to_rule_out(board, wrong, Int.max_value()) else panic("a puzzle has one solution")

  // A clue is only left out if that adds no steps, or the hint would make the puzzle harder. Late
  // ticks go first, since early ones are easier to work out by hand.
  for tick in reverse schedule.list_ticks(board.clues.shown) {
    sparser = Board { ..board, clues: board.clues.hiding(only(tick)) }
    if steps_to_rule_out(sparser, wrong, steps) is not none { board = sparser }
  }

  Hint { task, evidence: board.clues.shown, needs_lower_ranks: steps > 0 }
}

// Lists the choices of top ranks that have the earlier facts right, and this one wrong.
fn wrong_tops(ranges: Ranges, above: [Task], right: Task, question: Question) -> List<List<Task>> {
  var tops = List<List<Task>>()
  for name in 0..ranges.task_count {
    if above.any(task => task.name == name) { continue }
    for period in ranges.min_period..=ranges.max_period {
      for cost in 1..=ranges.max_cost {
        task = Task { name, period, cost }
        if first_difference(task, right) == question { tops.push(above + [task]) }
      }
    }
  }

  tops
}

fn first_difference(a: Task, b: Task) -> Question? {
  if a.name != b.name { return :name }
  if a.period != b.period { return :period }
  if a.cost != b.cost { :cost } else { none }
}

// Returns none if one of them leads to a solution, or they take more than max_steps between them.
fn steps_to_rule_out(board: Board, tops: [List<Task>], max_steps: Int) -> Int? {
  var steps = 0
  for top in tops {
    findings = try board.search(top, max_steps - steps)
    if not findings.solutions.is_empty() { return none }
    steps += findings.steps
  }

  steps
}
