part of mistakes

proof fn more_ticks_refute_more(ticks: Ticks, fewer: Ticks, entries: [Entry], board: Board) {
  require fewer & ~ticks == 0 and refutes(fewer, entries, board)
  claim refutes(ticks, entries, board)

  prove every answer: List<Task> {
    if showing_only(board, ticks).fits(answer) { showing_only(board, fewer).fits(answer) }
  } by {
    hints.fewer_clues_fit_more(board, ticks, fewer, answer)
  }
}
