part of hints

pub proof fn fewer_clues_fit_more(board: Board, ticks: Ticks, fewer: Ticks, top: [Task]) {
  require fewer & ~ticks == 0 and showing_only(board, ticks).fits(top)
  claim showing_only(board, fewer).fits(top)

  // Whatever the fewer clues object to, the others did already.
  (before, after) = (showing_only(board, ticks).clues, showing_only(board, fewer).clues)
  prove every tick in 0..64 {
    every name in 0..max_tasks {
      if after.is_wrong_about(name, top, tick) { before.is_wrong_about(name, top, tick) }
    }
  }
}
