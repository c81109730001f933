// Finds the first false note, and a few visible ticks that show it's false.
import ./notebook { Entry, Notebook }
import ./puzzle { Puzzle }
import ./schedule { Task, Ticks, only }
import ./solver { Board }

part proofs/mistakes

// `at` is the note's position in the list, and not its number.
pub data Mistake { at: Size, evidence: Ticks }

// True if no answer within the ranges fits both the ticks and the notes.
pub spec fn refutes(ticks: Ticks, entries: [Entry], board: Board) -> Bool {
  every answer: List<Task> {
    not (board.showing_only(ticks).is_solution(answer) and notebook.obeys(answer, entries))
  }
}

// The ticks are visible and enough, and none can be left out. If one tick is enough, they're the
// earliest such.
pub spec fn is_best_evidence(ticks: Ticks, entries: [Entry], board: Board) -> Bool {
  ticks & ~board.clues.shown == 0
    and refutes(ticks, entries, board)
    and every tick in 0..64 {
      if has_bit(ticks, tick) { not refutes(ticks & ~only(tick), entries, board) }
    }
    and every tick in 0..64 {
      if has_bit(board.clues.shown, tick) and refutes(only(tick), entries, board) {
        any earliest in 0..tick + 1 { ticks == only(earliest) }
      }
    }
}

pub fn find(puzzle: Puzzle, notes: Notebook) -> Mistake? uses nothing {
  require notes.ranges == puzzle.board.ranges
  claim (result is none) == notebook.obeys(puzzle.hidden, notes.entries)
  claim if result is some(Mistake { at, evidence }) {
    at < notes.entries.size
      and notebook.obeys(puzzle.hidden, notes.entries[..at])
      and not notes.entries[at].note.is_obeyed_by(puzzle.hidden)
      and is_best_evidence(evidence, notes.entries[..at + 1], puzzle.board)
  }

  solution = puzzle.solve()
  at = try notes.entries.find_where(entry => not entry.note.is_true_of(solution))
  prove every answer: List<Task> {
    if notebook.is_possible(answer, notes.ranges, notes.entries) {
      puzzle.board.showing_only(0).is_solution(answer)
        and notebook.obeys(answer, notes.entries[..at + 1])
    }
  }

  prove every answer: List<Task> {
    if puzzle.board.showing_only(puzzle.board.clues.shown).is_solution(answer) {
      puzzle.board.is_solution(answer)
    }
  }

  Mistake { at, evidence: evidence_against(notes.entries[..at + 1], puzzle.board) }
}

fn evidence_against(entries: [Entry], board: Board) -> Ticks {
  proved require refutes(board.clues.shown, entries, board) and not refutes(0, entries, board)
  claim is_best_evidence(result, entries, board)

  visible = schedule.list_ticks(board.clues.shown)
  for at, tick in visible {
    invariant every earlier in visible[..at] { not refutes(only(earlier), entries, board) }

    prove only(tick) & ~only(tick) == 0
    if is_enough(only(tick), entries, board) { return only(tick) }
  }

  // Late ticks go first, since early ones are easier to work out by hand.
  var evidence = board.clues.shown
  for at, tick in reverse visible {
    invariant evidence & ~board.clues.shown == 0 and refutes(evidence, entries, board)
    invariant every later in visible[at..] {
      if has_bit(evidence, later) { not refutes(evidence & ~only(later), entries, board) }
    }

    fewer = evidence & ~only(tick)
    prove every other in 0..64 {
      if refutes(fewer & ~only(other), entries, board) {
        refutes(evidence & ~only(other), entries, board)
      }
    } by {
      more_ticks_refute_more(evidence & ~only(other), fewer & ~only(other), entries, board)
    }

    if is_enough(fewer, entries, board) { evidence = fewer }
  }

  evidence
}

fn is_enough(ticks: Ticks, entries: [Entry], board: Board) -> Bool {
  claim result == refutes(ticks, entries, board)

  notebook.left_open_by(entries).find_answer(board.showing_only(ticks)) is none
}
