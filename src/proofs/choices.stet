part of choices

// True if `placed` is the tasks of the answer's top ranks.
spec fn are_on_top(placed: Names, answer: [Task]) -> Bool {
  placed.count_ones() <= answer.size and every name in 0..max_tasks {
    has_bit(placed, name) == any place in 0..placed.count_ones() { answer[place].name == name }
  }
}

// True if the answer, clues aside, could follow the placed tasks with this one.
spec fn Choices.goes_on_with(
  self,
  ranges: Ranges,
  answer: [Task],
  placed: Names,
  name: Name,
) -> Bool {
  answer.size == ranges.task_count
    and ranges.allow(answer)
    and @admit(answer)
    and are_on_top(placed, answer)
    and answer.get(placed.count_ones())?.name == name
}

// True if the search is looking for this answer, and its top ranks lead to this position.
spec fn Choices.passes(self, board: Board, answer: [Task], placed: Names, free: Ticks) -> Bool {
  @has_solution(board, answer)
    and are_on_top(placed, answer)
    and schedule.is_left_until(free, answer[..placed.count_ones()], board.clues.shown.bit_width())
}

// True if no answer passes the position.
spec fn Choices.is_hopeless(self, board: Board, placed: Names, free: Ticks) -> Bool {
  every answer: List<Task> { not @passes(board, answer, placed, free) }
}

spec fn Choices.are_hopeless(self, board: Board, positions: Set<Position>) -> Bool {
  every position: Position {
    if positions.has(position) { @is_hopeless(board, position.placed, position.free) }
  }
}

// True if no answer passes the position with a next task that the search has already tried.
spec fn Choices.has_failed_to(
  self,
  board: Board,
  placed: Names,
  free: Ticks,
  name: Int,
  period: Int,
  cost: Int,
) -> Bool {
  every answer: List<Task> {
    if @passes(board, answer, placed, free) and placed.count_ones() < answer.size {
      not solver.comes_before(answer[placed.count_ones()], name, period, cost)
    }
  }
}

proof fn late_ticks_are_ignored(left_open: Choices, board: Board, placed: Names, free: Ticks) {
  spec early = free & up_to_last(board.clues.shown)
  claim left_open.is_hopeless(board, placed, free) == left_open.is_hopeless(board, placed, early)
}

// An answer that passes a position has a next task that isn't pruned, and passes where that leads.
proof fn answers_go_on(
  left_open: Choices,
  board: Board,
  placed: Names,
  free: Ticks,
  task: Task,
  left: Ticks,
) {
  require placed.count_ones() < board.ranges.task_count
  require schedule.is_remainder(left, free, task.period, task.cost)
  claim every answer: List<Task> {
    if left_open.passes(board, answer, placed, free) and answer[placed.count_ones()] == task {
      board.clues.conflicts(task.name, free ^ left) == 0
        and left_open.passes(board, answer, adding(placed, task.name), left)
    }
  } by {
    solver.next_task_fits(board, answer, placed.count_ones(), free, left)
  }
}
