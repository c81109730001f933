// What some notes leave open, and a search for an answer among it.
//
// The solver walks through every list of top ranks that fits the clues, which suits a whole board.
// With only a tick or two there are billions of those. But the ranks below only care which tasks
// are placed and which ticks they leave, so this search tries each such position once. On
// hard there are under 840,000 of them, whatever the notes say, so it needs no limit on its steps.
import ./field { Field }
import ./note { Note, Values }
import ./schedule { Length, Name, Task, Ticks, all_ticks, max_tasks }
import ./solver { Board, Ranges }

part proofs/choices

const field_count = Field.all.size

// values[name][field] has the values that no note has crossed off, in range or not.
pub type Choices { values: [[Values; field_count]; max_tasks] }

pub spec fn Choices.admit(self, top: [Task]) -> Bool {
  every place, task in top {
    has_bit(@values[task.name][Int(Field.rank)], place)
      and has_bit(@values[task.name][Int(Field.period)], task.period - 1)
      and has_bit(@values[task.name][Int(Field.cost)], task.cost - 1)
  }
}

pub spec fn Choices.has_solution(self, board: Board, answer: [Task]) -> Bool {
  board.is_solution(answer) and @admit(answer)
}

pub fn Choices.new() -> Choices {
  claim every answer: List<Task> {
    if answer.size <= max_tasks { result.admit(answer) }
  }

  Choices { values: [[u64.max_value(); field_count]; max_tasks] }
}

// Crosses off what the note rules out.
pub fn Choices.obeying(self, noted: Note) -> Choices {
  claim every answer: List<Task> {
    if answer.size <= max_tasks {
      result.admit(answer) == (@admit(answer) and noted.is_obeyed_by(answer))
    }
  }

  var values = @values
  values[noted.name][Int(noted.field)] &= if noted.is_negated {
    ~noted.values
  } else {
    noted.values
  }

  Choices { values }
}

fn Choices.has(self, name: Name, field: Field, value: Length) -> Bool {
  note.has(@values[name][Int(field)], value)
}

// A set of tasks, in which each one's name is its bit.
type Names = u8

// `free` leaves out the ticks after the last clue, which can't affect any clue.
data Position { placed: Names, free: Ticks }

// Finds one answer that fits the board and uses only these choices.
pub fn Choices.find_answer(self, board: Board) -> List<Task>? {
  claim if result is some(answer) { @has_solution(board, answer) }
  claim if result is none {
    every answer: List<Task> { not @has_solution(board, answer) }
  }

  var top = List<Task>(), hopeless = Set<Position>()
  if @fill_below(board, edit top, 0, all_ticks, edit hopeless) { top } else { none }
}

// Adds the lower ranks to `top`, or returns false if there are none that fit. `hopeless` has the
// positions that have been searched in vain.
fn Choices.fill_below(
  self,
  board: Board,
  edit top: List<Task>,
  placed: Names,
  free: Ticks,
  edit hopeless: Set<Position>,
) -> Bool {
  proved require board.fits(top) and @admit(top) and schedule.is_left_by(free, top)
  proved require placed.count_ones() == top.size and are_on_top(placed, top)
  proved require @are_hopeless(board, hopeless)
  claim if result { @has_solution(board, top) }
  claim if not result {
    top == old top and @is_hopeless(board, placed, free) and @are_hopeless(board, hopeless)
  }

  ranges = board.ranges
  if top.size == ranges.task_count { return true }
  position = Position { placed, free: free & up_to_last(board.clues.shown) }
  proof late_ticks_are_ignored(self, board, placed, free)
  if hopeless.has(position) { return false }

  spec above = top
  for name in 0..ranges.task_count {
    invariant top == above and @are_hopeless(board, hopeless)
    invariant @has_failed_to(board, placed, free, name, 0, 0)

    if not @can_go_next(name, placed, top.size + 1, ranges) { continue }
    for period in ranges.min_period..ranges.max_period + 1 {
      invariant top == above and @are_hopeless(board, hopeless)
      invariant @has_failed_to(board, placed, free, name, period, 0)

      if not @has(name, :period, period) { continue }
      var left = free
      for cost in 1..ranges.max_cost + 1 {
        invariant top == above and @are_hopeless(board, hopeless)
        invariant @has_failed_to(board, placed, free, name, period, cost)
        invariant schedule.is_remainder(left, free, period, cost - 1)

        proof schedule.one_more_tick(left, free, period, cost - 1)
        left = schedule.run_one_tick(left, period)
        task = Task { name, period, cost }
        proof answers_go_on(self, board, placed, free, task, left)
        if board.clues.conflicts(name, free ^ left) != 0 or not @has(name, :cost, cost) { continue }

        proof solver.pruning_is_exact(board, above, task, free, left)
        top.push(task)
        if @fill_below(board, edit top, adding(placed, name), left, edit hopeless) { return true }
        _ = top.pop()
      }
    }
  }

  hopeless.add(position)
  false
}

// True if the task can have this rank, and still leave a rank for each of the others.
fn Choices.can_go_next(self, name: Name, placed: Names, rank: Length, ranges: Ranges) -> Bool {
  proved require rank == placed.count_ones() + 1 and rank <= ranges.task_count
  claim if result { not has_bit(placed, name) and @has(name, :rank, rank) }
  claim every answer: List<Task> {
    if @goes_on_with(ranges, answer, placed, name) { result }
  }

  if adding(placed, name) == placed or not @has(name, :rank, rank) { return false }
  if rank == ranges.task_count { return true }
  for next in 0..ranges.task_count {
    invariant every answer: List<Task> {
      if @goes_on_with(ranges, answer, placed, name) { answer[rank].name >= next }
    }

    if @can_go_next(next, adding(placed, name), rank + 1, ranges) { return true }
  }

  false
}

fn adding(names: Names, name: Name) -> Names {
  claim every other in 0..5 {
    has_bit(result, other) == (other == name or has_bit(names, other))
  }

  claim if has_bit(names, name) {
    result == names
  } else {
    result.count_ones() == names.count_ones() + 1
  }

  names | (u8(1) << name)
}

// Returns the ticks from 0 to the last of these.
fn up_to_last(ticks: Ticks) -> Ticks {
  claim every tick in 0..64 { has_bit(result, tick) == (tick < ticks.bit_width()) }

  if ticks == 0 { 0 } else { all_ticks >> ticks.leading_zeros() }
}
