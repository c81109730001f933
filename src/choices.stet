// What some notes leave open, and a search for an answer among it.
//
// The solver walks through every list of top ranks that fits the clues, which suits a whole board.
// With only a tick or two there are billions of those. But the ranks below only care which tasks
// are placed and which ticks they leave, so this search tries each such position once. On
// hard there are under 840,000 of them, whatever the notes say, so it needs no limit on its steps.
import ./note { Field, Note, Values }
import ./schedule { Length, Name, Task, Ticks, all_ticks, max_tasks }
import ./solver { Board }

// values[name][field] has the values that no note has crossed off, in range or not.
pub type Choices { values: [[Values; 3]; max_tasks] }

pub fn Choices.new() -> Choices { Choices { values: [[u64.max_value(); 3]; max_tasks] } }

// Crosses off what the note rules out.
pub fn Choices.obeying(self, noted: Note) -> Choices {
  var values = @values
  values[noted.name][Int(noted.field)] &= if noted.is_negated {
    ~noted.values
  } else {
    noted.values
  }

  Choices { values }
}

fn Choices.has(self, name: Name, field: Field, value: Length) -> Bool {
  note.has(@values[name][Int(field)], value)
}

// A set of tasks, in which each one's name is its bit.
type Names = u8

// `free` leaves out the ticks after the last clue, which can't affect any clue.
data Position { placed: Names, free: Ticks }

// Finds one answer that fits the board and uses only these choices.
pub fn Choices.find_answer(self, board: Board) -> List<Task>? {
  var top = List<Task>(), dead_ends = Set<Position>()
  if @fill_below(board, edit top, 0, all_ticks, edit dead_ends) { top } else { none }
}

// Adds the lower ranks to `top`, or returns false if there are none that fit.
fn Choices.fill_below(
  self,
  board: Board,
  edit top: List<Task>,
  placed: Names,
  free: Ticks,
  edit dead_ends: Set<Position>,
) -> Bool {
  ranges = board.ranges
  if top.size == ranges.task_count { return true }
  position = Position { placed, free: free & up_to_last(board.clues.shown) }
  if dead_ends.has(position) { return false }

  for name in 0..ranges.task_count {
    if not @can_go_next(name, placed, top.size + 1, ranges.task_count) { continue }
    for period in ranges.min_period..ranges.max_period + 1 {
      if not @has(name, :period, period) { continue }
      var left = free
      for cost in 1..ranges.max_cost + 1 {
        left = schedule.run_one_tick(left, period)
        if board.clues.conflicts(name, free ^ left) != 0 or not @has(name, :cost, cost) { continue }

        top.push(Task { name, period, cost })
        if @fill_below(board, edit top, adding(placed, name), left, edit dead_ends) { return true }
        _ = top.pop()
      }
    }
  }

  dead_ends.add(position)
  false
}

// True if the task can have this rank, and still leave a rank for each of the others.
fn Choices.can_go_next(
  self,
  name: Name,
  placed: Names,
  rank: Length,
  count: solver.TaskCount,
) -> Bool {
  if adding(placed, name) == placed or not @has(name, :rank, rank) { return false }
  if rank == count { return true }
  for next in 0..count {
    if @can_go_next(next, adding(placed, name), rank + 1, count) { return true }
  }

  false
}

fn adding(names: Names, name: Name) -> Names { names | (u8(1) << name) }

// Returns the ticks from 0 to the last of these.
fn up_to_last(ticks: Ticks) -> Ticks {
  if ticks == 0 { 0 } else { all_ticks >> ticks.leading_zeros() }
}
