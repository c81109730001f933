part of puzzle

// The solution's own top ranks fit as well as the dead ends do, which leaves less room for those.
// `tops` has some dead ends, and then the solution's first `size` lists of top ranks.
proof fn dead_ends_take_steps(puzzle: Puzzle, tops: [List<Task>], size: Size, limit: Int) {
  require puzzle.board.fits_at_most([], limit) and size <= puzzle.hidden.size + 1
  require tops.size <= 1000 + size  // An `every` only covers the lists that code could hold.
  require tops.all_distinct(top => top)
  require every top in tops {
    puzzle.board.fits(top) and (top.size < size or not top.is_prefix_of(puzzle.hidden))
  }

  claim tops.size + puzzle.hidden.size + 1 - size <= limit
  decreases puzzle.hidden.size + 1 - size

  if size <= puzzle.hidden.size {
    solver.top_ranks_fit(puzzle.board, puzzle.hidden, size)
    dead_ends_take_steps(puzzle, tops + [puzzle.hidden[..size]], size + 1, limit)
  }
}

// Two timelines of the same tasks agree wherever both are shown.
proof fn more_clues_allow_less(fewer: Timeline, more: Timeline, tasks: [Task], top: [Task]) {
  require fewer.shown & ~more.shown == 0 and fewer.matches(tasks) and more.matches(tasks)
  require more.allows(top)
  claim fewer.allows(top)
}

pub proof fn level_allows_dead_end(puzzle: Puzzle, top: List<Task>) {
  require puzzle.is_dead_end(top)
  claim puzzle.level.max_dead_ends > 0

  dead_ends_take_steps(puzzle, [top], 0, puzzle.level.max_steps())
}
