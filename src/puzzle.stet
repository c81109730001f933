// Invents puzzles.
import random
import ./schedule { Length, Task, all_ticks, only, tick_count }
import ./solver { Board, Ranges, TaskCount }
import ./timeline { Timeline }

// Each task is shown running at least min_sightings times, as a start on its period. A dead end is
// a wrong choice of top ranks that fits the clues, and only fails further down.
pub table Level | min_sightings: Int | max_dead_ends: Int {
  easy          | 4                  | 0
  medium        | 3                  | 3
  hard          | 2                  | 12
}

pub fn Level.ranges(self) -> Ranges {
  match self {
    :easy => Ranges { task_count: 3, min_period: 4, max_period: 10, max_cost: 3 }
    :medium => Ranges { task_count: 4, min_period: 5, max_period: 14, max_cost: 3 }
    :hard => Ranges { task_count: 5, min_period: 6, max_period: 18, max_cost: 4 }
  }
}

// Only proofs can read the hidden tasks, so no hint or verdict can depend on them.
pub type Puzzle { pub readonly board: Board, pub readonly hidden: ProofOnly<List<Task>> }
  // There's exactly one solution within the ranges.
  claim every answer: List<Task> { @board.is_solution(answer) == (answer == @hidden) }

  // Every revealed tick matches the hidden schedule, and most ticks aren't revealed.
  claim @board.clues.matches(@hidden)
  claim 2 * @board.clues.shown.count_ones() < 64

// The same level and number always give the same puzzle.
pub fn Puzzle.new(level: Level, number: u64) -> Puzzle {
  var rng = random.stream(number, Int(level))
  loop {
    tasks = invent_tasks(level.ranges(), edit rng)
    if Puzzle.of(tasks, level, edit rng) is some(puzzle) { return puzzle }
  }
}

// Works out the hidden tasks from the board, as a player would have to.
pub fn Puzzle.solve(self) -> List<Task> {
  claim result == @hidden

  findings = @board.search([], Int.max_value()) else panic("a puzzle takes only a few steps")
  findings.solutions.first() else panic("every puzzle has a solution")
}

// Hides as many ticks as the level allows, in a random order. Returns none if the tasks can't be
// told from others with most of the ticks hidden.
fn Puzzle.of(tasks: [Task], level: Level, edit rng: random.Rng) -> Puzzle? {
  require tasks.size == level.ranges().task_count and level.ranges().allow(tasks)

  var board = Board { ranges: level.ranges(), clues: Timeline.of(tasks) }
  if not is_fair(board, level) { return none }

  var ticks = schedule.list_ticks(all_ticks)
  rng.shuffle(edit ticks)
  for tick in ticks {
    invariant board.ranges == level.ranges() and board.clues.matches(tasks)
    invariant is_unambiguous(board)

    sparser = Board { ..board, clues: board.clues.hiding(only(tick)) }
    if is_fair(sparser, level) { board = sparser }
  }

  if board.clues.shown.count_ones() >= tick_count / 2 { return none }
  prove board.is_solution(tasks)
  Puzzle { board, hidden: proof_only(tasks) }
}

spec fn is_unambiguous(board: Board) -> Bool {
  every a: List<Task> {
    every b: List<Task> {
      if board.is_solution(a) and board.is_solution(b) { a == b }
    }
  }
}

fn is_fair(board: Board, level: Level) -> Bool {
  claim if result { is_unambiguous(board) }

  sightings = board.clues.runs[..board.ranges.task_count]
  if sightings.any(ticks => ticks.count_ones() < level.min_sightings) { return false }

  // The way to the solution takes a step for each task, and one to start.
  findings = board.search([], board.ranges.task_count + 1 + level.max_dead_ends) else return false
  findings.solutions.size == 1
}

fn invent_tasks(ranges: Ranges, edit rng: random.Rng) -> List<Task> {
  loop {
    var tasks = List<Task>()
    for name in 0..ranges.task_count {
      period = rng.between(ranges.min_period, ranges.max_period)
      tasks.push(Task { name, period, cost: rng.between(1, ranges.max_cost) })
    }

    rng.shuffle(edit tasks)
    if is_interesting(tasks) { return tasks }
  }
}

// Tasks that share a period move in lockstep, and a processor that drops work looks broken.
fn is_interesting(tasks: [Task]) -> Bool {
  Set.of(tasks.map(task => task.period)).size == tasks.size and schedule.finishes_every_job(tasks)
}
