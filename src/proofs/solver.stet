part of solver

// True if `found` adds to `earlier` just the solutions that start with `top`, and whose next task
// comes before the given one in the order of the search.
spec fn Board.has_searched_to(
  self,
  top: [Task],
  earlier: [List<Task>],
  found: [List<Task>],
  name: Int,
  period: Int,
  cost: Int,
) -> Bool {
  every answer: List<Task> {
    found.has(answer)
      == (earlier.has(answer)
        or (@is_solution(answer)
          and top.is_prefix_of(answer)
          and answer.size > top.size
          and comes_before(answer[top.size], name, period, cost)))
  }
}

// The same for the lists of top ranks that fit, all of which have to be in `visited`.
spec fn Board.has_visited_to(
  self,
  top: [Task],
  earlier: [List<Task>],
  visited: [List<Task>],
  name: Int,
  period: Int,
  cost: Int,
) -> Bool {
  every longer: List<Task> {
    if earlier.has(longer)
        or (@fits(longer)
          and top.is_prefix_of(longer)
          and longer.size > top.size
          and comes_before(longer[top.size], name, period, cost)) {
      visited.has(longer)
    }
  }
}

pub spec fn comes_before(task: Task, name: Int, period: Int, cost: Int) -> Bool {
  if task.name != name { return task.name < name }
  if task.period != period { task.period < period } else { task.cost < cost }
}

proof fn runner_is_listed(tasks: [Task], tick: Int) {
  claim if schedule.runner(tasks, tick) is some(name) {
    any task in tasks { task.name == name }
  }

  if tasks.size > 0 { runner_is_listed(tasks[..tasks.size - 1], tick) }
}

// A task's ticks don't depend on the tasks below it.
proof fn lower_ranks_are_ignored(tasks: [Task], size: Size, name: schedule.Name, tick: Int) {
  require size <= tasks.size and every place in size..tasks.size { tasks[place].name != name }
  claim (schedule.runner(tasks, tick) == name) == (schedule.runner(tasks[..size], tick) == name)

  if tasks.size > size {
    lower_ranks_are_ignored(tasks[..tasks.size - 1], size, name, tick)
  }
}

pub proof fn top_ranks_fit(board: Board, answer: [Task], size: Size) {
  require size <= answer.size and board.fits(answer)
  claim board.fits(answer[..size])

  prove every place in 0..size {
    every tick in 0..64 {
      not board.clues.is_wrong_about(answer[place].name, answer[..size], tick)
    }
  } by {
    lower_ranks_are_ignored(answer, size, answer[place].name, tick)
  }
}

// A candidate with no conflicts fits, and one with a conflict is in no solution.
pub proof fn pruning_is_exact(board: Board, top: [Task], task: Task, free: Ticks, left: Ticks) {
  require board.fits(top) and top.size < board.ranges.task_count and board.ranges.include(task)
  require every above in top { above.name != task.name }
  require schedule.is_left_by(free, top)
    and schedule.is_remainder(left, free, task.period, task.cost)
  claim schedule.is_left_by(left, top + [task])
  claim if board.clues.conflicts(task.name, free ^ left) == 0 {
    board.fits(top + [task])
  } else {
    every answer: List<Task> {
      if board.fits(answer) and top.is_prefix_of(answer) and answer.size > top.size {
        answer[top.size] != task
      }
    }
  }

  longer = top + [task]
  prove longer[..top.size] == top
  schedule.one_more_task(longer, free, left)
  conflicts_decide(board.clues, top, task, free, left)
  prove every answer: List<Task> {
    if board.fits(answer)
        and top.is_prefix_of(answer)
        and answer.size > top.size
        and answer[top.size] == task {
      board.fits(longer)
    }
  } by {
    top_ranks_fit(board, answer, top.size + 1)
  }
}

proof fn conflicts_decide(clues: Timeline, top: [Task], task: Task, free: Ticks, left: Ticks) {
  require clues.allows(top) and every above in top { above.name != task.name }
  require schedule.is_left_by(free, top) and schedule.is_left_by(left, top + [task])
  claim clues.allows(top + [task]) == (clues.conflicts(task.name, free ^ left) == 0)

  longer = top + [task]
  conflicts = clues.conflicts(task.name, free ^ left)
  prove every tick in 0..64 { clues.rules_out(longer, tick) == has_bit(conflicts, tick) } by {
    runner_is_listed(top, tick)
  }
}

// A solution's next task has no conflicts, even if `free` is only right as far as the last clue.
pub proof fn next_task_fits(board: Board, answer: [Task], place: Size, free: Ticks, left: Ticks) {
  spec end = board.clues.shown.bit_width()

  require board.is_solution(answer) and place < answer.size
  require schedule.is_left_until(free, answer[..place], end)
  require schedule.is_remainder(left, free, answer[place].period, answer[place].cost)

  claim schedule.is_left_until(left, answer[..place + 1], end)
  claim board.clues.conflicts(answer[place].name, free ^ left) == 0

  (top, longer, task) = (answer[..place], answer[..place + 1], answer[place])
  prove every tick in 0..end {
    has_bit(left, tick) == (schedule.runner(longer, tick) is none)
      and has_bit(free ^ left, tick) == (schedule.runner(answer, tick) == task.name)
  } by {
    schedule.free_is_idle(free, top, task.period, tick)
    runner_is_listed(top, tick)
    lower_ranks_are_ignored(answer, place + 1, task.name, tick)
  }
}

pub proof fn every_task_has_a_rank(ranges: Ranges, answer: [Task], name: schedule.Name) {
  require answer.size == ranges.task_count and ranges.allow(answer) and name < ranges.task_count
  claim any task in answer { task.name == name }
}

pub proof fn fewer_clues_fit_more(board: Board, ticks: Ticks, fewer: Ticks, top: [Task]) {
  require fewer & ~ticks == 0 and board.showing_only(ticks).fits(top)
  claim board.showing_only(fewer).fits(top)

  // Whatever the fewer clues object to, the others did already.
  (before, after) = (board.showing_only(ticks).clues, board.showing_only(fewer).clues)
  prove every tick in 0..64 {
    every name in 0..max_tasks {
      if after.is_wrong_about(name, top, tick) { before.is_wrong_about(name, top, tick) }
    }
  }
}
