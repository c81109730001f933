// A puzzle is a board with one solution. This invents one for a level and a number, solves it from
// its visible ticks, and uncovers more of them.
import random
import ./schedule { Task, Ticks, all_ticks, only, tick_count }
import ./solver { Board, Ranges }
import ./timeline { Timeline }

part proofs/puzzle

// Most of a puzzle's ticks are always hidden.
const max_shown = tick_count / 2 - 1

// Each task is shown running at least min_sightings times, as a start on its period. A dead end is
// a wrong choice of top ranks that fits the clues, and only fails further down.
pub table Level | min_sightings: Int | max_dead_ends: Int {
  easy          | 4                  | 0
  medium        | 3                  | 3
  hard          | 2                  | 12
}

pub fn Level.ranges(self) -> Ranges {
  match self {
    :easy => Ranges { task_count: 3, min_period: 4, max_period: 10, max_cost: 3 }
    :medium => Ranges { task_count: 4, min_period: 5, max_period: 14, max_cost: 3 }
    :hard => Ranges { task_count: 5, min_period: 6, max_period: 18, max_cost: 4 }
  }
}

// The way to the solution takes a step for each task, and one to start.
fn Level.max_steps(self) -> Int { @ranges().task_count + 1 + @max_dead_ends }

// Only proofs can read the hidden tasks, so no hint or verdict can depend on them.
pub type Puzzle {
  pub readonly level: Level,
  pub readonly board: Board,
  pub readonly hidden: ProofOnly<List<Task>>,
}
  // There's exactly one solution within the ranges.
  claim @board.is_solution(@hidden)
  claim every answer: List<Task> { @board.is_solution(answer) == (answer == @hidden) }

  // Every revealed tick matches the hidden schedule, and most ticks aren't revealed.
  claim @board.clues.matches(@hidden)
  claim 2 * @board.clues.shown.count_ones() < 64

  // It never takes more steps than its level allows, whichever ticks are uncovered.
  claim @board.ranges == @level.ranges() and @board.fits_at_most([], @level.max_steps())

// True if the puzzle has the level's ranges, and is no harder than the level allows.
pub spec fn Puzzle.is_at(self, level: Level) -> Bool {
  @level == level
    and @board.ranges == level.ranges()
    and shows_each_task(@board, level.min_sightings)
    and every tops: List<List<Task>> {
      if tops.all_distinct(top => top) and every top in tops { @is_dead_end(top) } {
        tops.size <= level.max_dead_ends
      }
    }
}

pub spec fn Puzzle.is_dead_end(self, top: [Task]) -> Bool {
  @board.fits(top) and not top.is_prefix_of(@hidden)
}

pub spec fn shows_each_task(board: Board, times: Int) -> Bool {
  every name in 0..board.ranges.task_count { board.clues.runs[name].count_ones() >= times }
}

// The same level and number always give the same puzzle.
pub fn Puzzle.new(level: Level, number: u64) -> Puzzle {
  claim result.is_at(level)
  claim result.hidden.all_distinct(task => task.period) and schedule.drops_no_work(result.hidden)

  var rng = random.stream(number, Int(level))
  loop {
    tasks = invent_tasks(level.ranges(), edit rng)
    if Puzzle.of(tasks, level, edit rng) is some(puzzle) { return puzzle }
  }
}

// Works out the hidden tasks from the board, as a player would have to.
pub fn Puzzle.solve(self) -> List<Task> {
  claim result == @hidden

  findings = @board.search([], Int.max_value()) else panic("a puzzle takes only a few steps")
  findings.solutions.first() else panic("every puzzle has a solution")
}

// Counts the ticks that can still be uncovered, with most of the timeline left hidden.
pub fn Puzzle.ticks_to_spare(self) -> Int { max_shown - @board.clues.shown.count_ones() }

// Makes the ticks visible. Returns false, and uncovers none, if too few would be left hidden.
pub fn Puzzle.uncover(edit self, ticks: Ticks) -> Bool {
  claim result == (2 * (old @board.clues.shown | ticks).count_ones() < 64)
  claim @hidden == old @hidden and @board.ranges == old @board.ranges
  claim if result {
    @board.clues.shown == old @board.clues.shown | ticks
  } else {
    identical(self, old self)
  }

  shown = @board.clues.shown | ticks
  if shown.count_ones() > max_shown { return false }

  fuller = Board { ..@board, clues: Timeline.of(@solve()).hiding(~shown) }
  prove every top: List<Task> {
    if fuller.fits(top) { @board.fits(top) }
  } by {
    more_clues_allow_less(@board.clues, fuller.clues, @hidden, top)
  }

  @board = fuller
  true
}

// Hides as many ticks as the level allows, in a random order. Returns none if the tasks can't be
// told from others with most of the ticks hidden.
fn Puzzle.of(tasks: [Task], level: Level, edit rng: random.Rng) -> Puzzle? {
  require tasks.size == level.ranges().task_count and level.ranges().allow(tasks)
  claim if result is some(puzzle) { puzzle.hidden == tasks and puzzle.is_at(level) }

  var board = Board { ranges: level.ranges(), clues: Timeline.of(tasks) }
  if not is_fair(board, level) { return none }

  var ticks = schedule.list_ticks(all_ticks)
  rng.shuffle(edit ticks)
  for tick in ticks {
    invariant board.ranges == level.ranges() and board.clues.matches(tasks)
    invariant is_unambiguous(board) and is_easy_enough(board, level)

    sparser = Board { ..board, clues: board.clues.hiding(only(tick)) }
    if is_fair(sparser, level) { board = sparser }
  }

  if board.clues.shown.count_ones() > max_shown { return none }
  prove board.is_solution(tasks)
  puzzle = Puzzle { level, board, hidden: proof_only(tasks) }
  prove every tops: List<List<Task>> {
    if tops.all_distinct(top => top) and every top in tops { puzzle.is_dead_end(top) } {
      tops.size <= level.max_dead_ends
    }
  } by {
    dead_ends_take_steps(
      puzzle,
      tops[..min(tops.size, level.max_dead_ends + 1)],
      0,
      level.max_steps(),
    )
  }

  puzzle
}

spec fn is_unambiguous(board: Board) -> Bool {
  every a: List<Task> {
    every b: List<Task> {
      if board.is_solution(a) and board.is_solution(b) { a == b }
    }
  }
}

spec fn is_easy_enough(board: Board, level: Level) -> Bool {
  shows_each_task(board, level.min_sightings) and board.fits_at_most([], level.max_steps())
}

fn is_fair(board: Board, level: Level) -> Bool {
  claim if result { is_unambiguous(board) and is_easy_enough(board, level) }

  sightings = board.clues.runs[..board.ranges.task_count]
  if sightings.any(ticks => ticks.count_ones() < level.min_sightings) { return false }

  findings = board.search([], level.max_steps()) else return false
  findings.solutions.size == 1
}

fn invent_tasks(ranges: Ranges, edit rng: random.Rng) -> List<Task> {
  require ranges.min_period <= ranges.max_period
  claim result.all_distinct(task => task.period) and schedule.drops_no_work(result)

  loop {
    var tasks = List<Task>()
    for name in 0..ranges.task_count {
      period = rng.between(ranges.min_period, ranges.max_period)
      tasks.push(Task { name, period, cost: rng.between(1, ranges.max_cost) })
    }

    rng.shuffle(edit tasks)
    if is_interesting(tasks) { return tasks }
  }
}

// Tasks that share a period move in lockstep, and a processor that drops work looks broken.
fn is_interesting(tasks: [Task]) -> Bool {
  Set.of(tasks.map(task => task.period)).size == tasks.size and schedule.finishes_every_job(tasks)
}
