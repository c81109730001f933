part of mistakes

proof fn more_ticks_refute_more(ticks: Ticks, fewer: Ticks, entries: [Entry], board: Board) {
  require fewer & ~ticks == 0 and refutes(fewer, entries, board)
  claim refutes(ticks, entries, board)

  prove every answer: List<Task> {
    if board.showing_only(ticks).fits(answer) { board.showing_only(fewer).fits(answer) }
  } by {
    solver.fewer_clues_fit_more(board, ticks, fewer, answer)
  }
}
