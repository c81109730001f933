// Finds the first false note, and a few visible ticks that show it's false.
import ./choices { Choices }
import ./hints { showing_only }
import ./notebook { Entry }
import ./puzzle { Puzzle }
import ./schedule { Ticks, only }
import ./solver { Board }

// `at` is the note's position in the list, and not its number.
pub data Mistake { at: Size, evidence: Ticks }

pub fn find(puzzle: Puzzle, entries: [Entry]) -> Mistake? uses nothing {
  claim if result is some(mistake) { mistake.at < entries.size }

  solution = puzzle.solve()
  at = try entries.find_where(entry => not entry.note.is_true_of(solution))
  Mistake { at, evidence: evidence_against(notebook.left_open_by(entries[..at + 1]), puzzle.board) }
}

// Returns visible ticks that no answer among the choices fits, given that none fits them all.
fn evidence_against(left_open: Choices, board: Board) -> Ticks {
  visible = schedule.list_ticks(board.clues.shown)
  for tick in visible {
    if is_enough(only(tick), left_open, board) { return only(tick) }
  }

  // Late ticks go first, since early ones are easier to work out by hand.
  var evidence = board.clues.shown
  for tick in reverse visible {
    fewer = evidence & ~only(tick)
    if is_enough(fewer, left_open, board) { evidence = fewer }
  }

  evidence
}

fn is_enough(ticks: Ticks, left_open: Choices, board: Board) -> Bool {
  left_open.find_answer(showing_only(board, ticks)) is none
}
