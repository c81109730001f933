// Finds the few visible ticks that settle one fact of the solution.
//
// The facts come in the order that a player would find them: from rank 1 down, and for each rank
// its task, then that task's period, and then its cost. A hint builds on the facts before it.
import ./puzzle { Puzzle }
import ./schedule { Task, Ticks, max_tasks, only }
import ./solver { Board, Ranges }

pub type Rank = Int where 1 <= it <= max_tasks
pub type Question = name | period | cost
pub data Fact { rank: Rank, question: Question }

pub fn Fact.first_of(rank: Rank) -> Fact { Fact { rank, question: :name } }

pub fn Fact.next(self, last_rank: Rank) -> Fact? {
  match @question {
    :name => Fact { ..self, question: :period }
    :period => Fact { ..self, question: :cost }
    :cost => if @rank < last_rank { Fact.first_of(@rank + 1) } else { none }
  }
}

// Any other answer to the question contradicts the ticks in `evidence`. If needs_lower_ranks is
// true, some only do so once the ranks below are tried.
pub data Hint { task: Task, evidence: Ticks, needs_lower_ranks: Bool }

pub fn find(puzzle: Puzzle, fact: Fact) -> Hint uses nothing {
  spec place = fact.rank - 1

  require fact.rank <= puzzle.board.ranges.task_count
  claim result.task == puzzle.hidden[place]
  claim result.evidence & ~puzzle.board.clues.shown == 0

  // The evidence is enough by itself: no answer that fits it goes wrong first at this fact.
  claim every answer: List<Task> {
    if puzzle.board.showing_only(result.evidence).is_solution(answer)
        and answer[..place] == puzzle.hidden[..place] {
      first_difference(answer[place], result.task) != fact.question
    }
  }

  // The players are warned just when a wrong choice for this rank fits the evidence.
  claim result.needs_lower_ranks == any task: Task {
    first_difference(task, result.task) == fact.question
      and puzzle.board.showing_only(result.evidence).fits(puzzle.hidden[..place] + [task])
  }

  solution = puzzle.solve()
  (above, task) = (solution[..fact.rank - 1], solution[fact.rank - 1])
  board = puzzle.board
  wrong = wrong_tops(board.ranges, above, task, fact.question)
  var evidence = board.clues.shown
  steps = steps_to_rule_out(board.showing_only(evidence), wrong, Int.max_value())
    else panic("a puzzle has one solution")

  // A clue is only left out if that adds no steps, or the hint would make the puzzle harder. Late
  // ticks go first, since early ones are easier to work out by hand.
  for tick in reverse schedule.list_ticks(board.clues.shown) {
    invariant evidence & ~board.clues.shown == 0
    invariant rules_out_all(board.showing_only(evidence), wrong)
    invariant (steps > 0) == fits_any(board.showing_only(evidence), wrong)

    fewer = evidence & ~only(tick)
    prove every top in wrong {
      if board.showing_only(evidence).fits(top) { board.showing_only(fewer).fits(top) }
    } by {
      solver.fewer_clues_fit_more(board, evidence, fewer, top)
    }

    if steps_to_rule_out(board.showing_only(fewer), wrong, steps) is not none { evidence = fewer }
  }

  prove every answer: List<Task> {
    if board.showing_only(evidence).is_solution(answer) and answer[..place] == above {
      first_difference(answer[place], task) != fact.question
    }
  } by {
    prove board.ranges.include(answer[place])
    prove every other in above { other.name != answer[place].name }
    prove (above + [answer[place]]).is_prefix_of(answer)
  }

  Hint { task, evidence, needs_lower_ranks: steps > 0 }
}

// Lists the choices of top ranks that have the earlier facts right, and this one wrong.
fn wrong_tops(ranges: Ranges, above: [Task], right: Task, question: Question) -> List<List<Task>> {
  claim every task: Task {
    if ranges.include(task)
        and above.all(other => other.name != task.name)
        and first_difference(task, right) == question {
      result.has(above + [task])
    }
  }

  claim every top in result {
    top.size == above.size + 1
      and top[..above.size] == above
      and first_difference(top[above.size], right) == question
  }

  claim if ranges.allow(above) {
    every top in result { ranges.allow(top) }
  }

  all_tasks(ranges)
    .filter(
      task => above.all(other => other.name != task.name)
        and first_difference(task, right) == question
    )
    .map(task => above + [task])
}

fn all_tasks(ranges: Ranges) -> List<Task> {
  claim every task: Task { result.has(task) == ranges.include(task) }

  var tasks = List<Task>()
  for name in 0..ranges.task_count {
    // The prover can find these invariants itself, but only by its longer search.
    invariant has_all_before(tasks, ranges, name, 0, 0)

    for period in ranges.min_period..ranges.max_period + 1 {
      invariant has_all_before(tasks, ranges, name, period, 0)  // As above.

      for cost in 1..ranges.max_cost + 1 {
        invariant has_all_before(tasks, ranges, name, period, cost)  // As above.

        tasks.push(Task { name, period, cost })
      }
    }
  }

  tasks
}

spec fn has_all_before(tasks: [Task], ranges: Ranges, name: Int, period: Int, cost: Int) -> Bool {
  every task: Task {
    if ranges.include(task) and solver.comes_before(task, name, period, cost) { tasks.has(task) }
  }
}

fn first_difference(a: Task, b: Task) -> Question? {
  claim (result == :name) == (a.name != b.name)
  claim (result == :period) == (a.name == b.name and a.period != b.period)
  claim (result is none) == (a == b)

  if a.name != b.name { return :name }
  if a.period != b.period { return :period }
  if a.cost != b.cost { :cost } else { none }
}

spec fn rules_out_all(board: Board, tops: [List<Task>]) -> Bool {
  every top in tops {
    every answer: List<Task> { not (board.is_solution(answer) and top.is_prefix_of(answer)) }
  }
}

spec fn fits_any(board: Board, tops: [List<Task>]) -> Bool {
  any top in tops { board.fits(top) }
}

// Returns none if one of them leads to a solution, or they take more than max_steps between them.
fn steps_to_rule_out(board: Board, tops: [List<Task>], max_steps: Int) -> Int? {
  proved require every top in tops {
    top.size <= board.ranges.task_count and board.ranges.allow(top)
  }

  claim if result is not none { rules_out_all(board, tops) }
  claim if result is some(steps) {
    0 <= steps <= max(max_steps, 0) and (steps > 0) == fits_any(board, tops)
  }

  var steps = 0
  for top in tops {
    findings = try board.search(top, max_steps - steps)
    if not findings.solutions.is_empty() { return none }
    steps += findings.steps
  }

  steps
}
