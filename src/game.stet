// A sitting with one puzzle. It routes each line that the players type, and replies.stet words what
// comes of it.
import ./guess
import ./hint_walk { HintWalk }
import ./mistakes
import ./note
import ./notebook { Notebook }
import ./parsing { typed_words }
import ./puzzle { Puzzle }
import ./replies { dead_end_warning }
import ./schedule { Task, Ticks }
import ./span
import ./view

part proofs/game

pub type Game {
  puzzle: Puzzle,
  notes: Notebook,
  hints: HintWalk,
  pub readonly is_over: Bool = false,
}
  claim @hints.last_rank == @puzzle.board.ranges.task_count
  claim @notes.ranges == @puzzle.board.ranges

pub fn Game.new(puzzle: Puzzle) -> Game {
  ranges = puzzle.board.ranges
  Game { puzzle, notes: Notebook.new(ranges), hints: HintWalk.new(ranges.task_count) }
}

pub fn Game.show(self) -> Text { view.sheet(@puzzle.board) }

pub spec fn Game.is_solved_by(self, line: Str) -> Bool {
  guess.spells(typed_words(line), @puzzle.hidden)
}

pub spec fn is_dead_end(line: Str, played: Puzzle) -> Bool {
  any top: List<Task> {
    guess.spells(typed_words(line), top) and played.is_dead_end(top)
  }
}

pub spec fn is_leaving(line: Str) -> Bool {
  words = line.lower_ascii().word_list()
  words == ["quit".bytes] or words == ["give".bytes, "up".bytes]
}

// True if the line takes, lists or erases notes.
pub spec fn is_about_notes(line: Str) -> Bool {
  words = line.lower_ascii().word_list()
  typed_words(line).first() == "NOTE".bytes
    or words == ["notes".bytes]
    or words.first() == "erase".bytes
}

pub spec fn ticks_asked_for(line: Str) -> Ticks {
  words = line.lower_ascii().word_list()
  if words.first() == "reveal".bytes { span.ticks_of(words[1..]) } else { 0 }
}

pub fn Game.reply(edit self, line: Str) -> Text {
  claim @puzzle.hidden == old @puzzle.hidden and @puzzle.board.ranges == old @puzzle.board.ranges
  claim if line.lower_ascii().word_list().first() != "reveal".bytes {
    identical(@puzzle, old @puzzle)
  }

  // The ticks that are asked for are all uncovered if that leaves most hidden, or else none is.
  spec before = (old @puzzle).board.clues.shown
  spec wanted = before | ticks_asked_for(line)
  claim @puzzle.board.clues.shown == if 2 * wanted.count_ones() < 64 { wanted } else { before }

  // No tick is hidden again, and none is uncovered that wasn't asked for.
  claim every tick in 0..64 {
    if has_bit(@puzzle.board.clues.shown, tick) != has_bit(before, tick) {
      not has_bit(before, tick) and has_bit(ticks_asked_for(line), tick)
    }
  }

  // Only asking for a hint moves the hints, or gives a fact.
  claim if line.lower_ascii().word_list().first() != "hint".bytes { identical(@hints, old @hints) }

  // Leaving the game ends it, and so does typing the solution, but nothing else does.
  claim @is_over == (old @is_over or is_leaving(line) or @is_solved_by(line))

  // Nobody is sent down a dead end without a warning.
  claim if is_dead_end(line, old @puzzle) { result.ends_with(dead_end_warning) }

  // Hints, checks, guesses and uncovering leave the notes alone.
  claim if not is_about_notes(line) { identical(@notes, old @notes) }

  proof start_of_a_line(line)
  command = line.lower_ascii()
  words = command.words().list()
  match words {
    ["help"] | ["?"] => replies.help
    ["show"] => @show()
    ["hint"] => @hint_from_notes()
    ["hint", rank] => @hint_about(rank)
    ["reveal", ..] => uncover_ticks(edit @puzzle, words[1..])
    ["notes"] => replies.notes(@notes)
    ["erase", ..] => erase_note(edit @notes, words[1..])
    ["check"] => @check_notes()
    ["give", "up"] => @end(replies.given_up(@puzzle.board, @puzzle.solve()))
    ["quit"] => @end(replies.goodbye)
    _ if note.is_note(line) => take_note(edit @notes, line)
    else => @judge_guess(line) catch problem {
      replies.refusal(problem, :guess, @puzzle.board.ranges)
    }
  }
}

fn Game.judge_guess(edit self, line: Str) -> Text {
  claim @is_over == (old @is_over or @is_solved_by(line))
  claim if @is_solved_by(line) { succeeds }
  claim if is_dead_end(line, @puzzle) { succeeds and result.ends_with(dead_end_warning) }

  board = @puzzle.board
  tasks = guess.parse(line, board.ranges)
  prove every top: List<Task> {
    if guess.spells(typed_words(line), top) { top == tasks }
  }

  prove if is_dead_end(line, @puzzle) { @puzzle.is_dead_end(tasks) }
  prove if @puzzle.is_dead_end(tasks) { @puzzle.level.max_dead_ends > 0 } by {
    puzzle.level_allows_dead_end(@puzzle, tasks)
  }

  match guess.judge(board, tasks) {
    :solved => @end(replies.solved(board, tasks))
    :fits_so_far => replies.fits_so_far(board, tasks, @puzzle.level)
    :contradicts(tick) => replies.contradiction(board, tasks, tick)
  }
}

fn Game.check_notes(self) -> Text {
  if @notes.entries.is_empty() { return replies.no_notes }
  @correction() else replies.notes_are_true
}

// Returns none if no note is false.
fn Game.correction(self) -> Text? {
  mistake = try mistakes.find(@puzzle, @notes)
  replies.correction(@notes.entries[mistake.at].number, mistake.evidence)
}

fn Game.hint_from_notes(edit self) -> Text {
  if @correction() is some(text) { return text }
  @hints.pass_over_settled(@puzzle, @notes)
  @next_hint()
}

fn Game.hint_about(edit self, word: Str) -> Text {
  ranges = @puzzle.board.ranges
  if word.to_int() is some(rank) and 1 <= rank <= ranges.task_count {
    @hints.skip_to(rank)
    return @next_hint()
  }

  replies.no_such_rank(ranges)
}

fn Game.next_hint(edit self) -> Text {
  replies.hint_step(@hints.next(@puzzle), @puzzle.board.ranges)
}

fn Game.end(edit self, take farewell: Text) -> Text {
  @is_over = true
  farewell
}

fn uncover_ticks(edit played: Puzzle, words: [Str]) -> Text {
  asked = span.parse(words) catch problem {
    return replies.refusal(problem, :span, played.board.ranges)
  }

  ticks = asked & ~played.board.clues.shown
  if ticks == 0 { return replies.nothing_hidden }
  if not played.uncover(ticks) { return replies.too_many_ticks(played.ticks_to_spare()) }
  replies.uncovered(played.board, ticks)
}

fn take_note(edit notes: Notebook, line: Str) -> Text {
  noted = note.parse(line, notes.ranges) catch problem {
    return replies.refusal(problem, :note, notes.ranges)
  }

  entry = notes.add(noted) catch conflict { return replies.note_conflict(conflict) }
  replies.note_line(entry)
}

fn erase_note(edit notes: Notebook, words: [Str]) -> Text {
  if words is [word] and word.to_int() is some(number) {
    if notes.erase(number) { return replies.erased(number) }
  }

  replies.no_such_note
}
