// A sitting with one puzzle: a reply for each line that the players type.
import ./field { Field }
import ./guess
import ./hints { Hint, Question }
import ./mistakes
import ./note
import ./notebook { Notebook }
import ./parsing { Problem, typed_words }
import ./puzzle { Level, Puzzle }
import ./schedule { Name, Task, Tick, Ticks, tick_count }
import ./solver { Board, Ranges }
import ./span
import ./timeline { Timeline }
import ./view { letter }

part proofs/game

// Under a hard sheet, a terminal of 24 rows has room for just these two lines and the prompt.
pub const how_to_start = """
  Type a guess from rank 1 down, as a letter, a period and a cost for each task,
  like B 7 2, A 10 3. Type help to list the commands.
  """

const help = """
  Type a guess from rank 1 down, as a letter, a period and a cost for each task:
    B 7 2, A 10 3, C 9 1
  To check your work so far, list only the top ranks. You can also type
    hint      to learn which ticks to study, and again for what they prove
    hint 2    to skip to the hints about rank 2
    reveal 5  to uncover tick 5, or reveal 5 9 for ticks 5 to 9
    show      to see the puzzle again
    give up   to see the solution
    quit      to leave without seeing it
  To keep notes of what you've worked out, type
    note B period 6 9    to say that it's 6 or 9, and likewise for cost or rank
    note B cost not 1 2  to cross values off
    erase 2              to remove note 2
    notes                to list your notes, and the values that they leave
    check                to find your first wrong note, and ticks that show it
  """

pub const dead_end_warning = "It may still be wrong, and only fail when you try the ranks below."

// Each question gets two hints: where to look, and then the answer.
const hints_per_rank = 2 * Question.all.size

pub type Game {
  puzzle: Puzzle,
  notes: Notebook,
  next_hint: Size = 0,
  facts_given: Set<Int> = Set(),  // Those that were told or passed over, numbered in order from 0.
  pub readonly is_over: Bool = false,
}
  claim @next_hint <= @puzzle.board.ranges.task_count * hints_per_rank
  claim @notes.ranges == @puzzle.board.ranges

pub fn Game.new(puzzle: Puzzle) -> Game {
  Game { puzzle, notes: Notebook.new(puzzle.board.ranges) }
}

pub fn Game.show(self) -> Text {
  "{view.rules(@puzzle.board.ranges)}\n\n{view.clues(@puzzle.board)}"
}

pub spec fn Game.is_solved_by(self, line: Str) -> Bool {
  guess.spells(typed_words(line), @puzzle.hidden)
}

pub spec fn is_dead_end(line: Str, played: Puzzle) -> Bool {
  any top: List<Task> {
    guess.spells(typed_words(line), top) and played.is_dead_end(top)
  }
}

pub spec fn is_leaving(line: Str) -> Bool {
  words = line.lower_ascii().word_list()
  words == ["quit".bytes] or words == ["give".bytes, "up".bytes]
}

// True if the line takes, lists or erases notes.
pub spec fn is_about_notes(line: Str) -> Bool {
  words = line.lower_ascii().word_list()
  typed_words(line).first() == "NOTE".bytes
    or words == ["notes".bytes]
    or words.first() == "erase".bytes
}

pub spec fn ticks_asked_for(line: Str) -> Ticks {
  words = line.lower_ascii().word_list()
  if words.first() == "reveal".bytes { span.ticks_of(words[1..]) } else { 0 }
}

pub fn Game.reply(edit self, line: Str) -> Text {
  claim @puzzle.hidden == old @puzzle.hidden and @puzzle.board.ranges == old @puzzle.board.ranges
  claim if line.lower_ascii().word_list().first() != "reveal".bytes {
    identical(@puzzle, old @puzzle)
  }

  // The ticks that are asked for are all uncovered if that leaves most hidden, or else none is.
  spec before = (old @puzzle).board.clues.shown
  spec wanted = before | ticks_asked_for(line)
  claim @puzzle.board.clues.shown == if 2 * wanted.count_ones() < 64 { wanted } else { before }

  // No tick is hidden again, and none is uncovered that wasn't asked for.
  claim every tick in 0..64 {
    if has_bit(@puzzle.board.clues.shown, tick) != has_bit(before, tick) {
      not has_bit(before, tick) and has_bit(ticks_asked_for(line), tick)
    }
  }

  // Only asking for a hint moves the hints, or gives a fact.
  claim if line.lower_ascii().word_list().first() != "hint".bytes {
    @next_hint == old @next_hint and identical(@facts_given, old @facts_given)
  }

  // Leaving the game ends it, and so does typing the solution, but nothing else does.
  claim @is_over == (old @is_over or is_leaving(line) or @is_solved_by(line))

  // Nobody is sent down a dead end without a warning.
  claim if is_dead_end(line, old @puzzle) { result.ends_with(dead_end_warning) }

  // Hints, checks, guesses and uncovering leave the notes alone.
  claim if not is_about_notes(line) { identical(@notes, old @notes) }

  proof start_of_a_line(line)
  command = line.lower_ascii()
  words = command.words().list()
  match words {
    ["help"] | ["?"] => help
    ["show"] => @show()
    ["hint"] => @hint_from_notes()
    ["hint", rank] => @hint_about(rank)
    ["reveal", ..] => uncover_ticks(edit @puzzle, words[1..])
    ["notes"] => view.notes(@notes)
    ["erase", ..] => erase_note(edit @notes, words[1..])
    ["check"] => @check_notes()
    ["give", "up"] =>
      @end("Here's the solution.\n\n{view.solution(@puzzle.board, @puzzle.solve())}")
    ["quit"] => @end("Goodbye.")
    _ if note.is_note(line) => take_note(edit @notes, line)
    else => @check(line) catch problem { explain_problem(problem, :guess, @puzzle.board.ranges) }
  }
}

fn Game.check(edit self, line: Str) -> Text {
  claim @is_over == (old @is_over or @is_solved_by(line))
  claim if @is_solved_by(line) { succeeds }
  claim if is_dead_end(line, @puzzle) { succeeds and result.ends_with(dead_end_warning) }

  board = @puzzle.board
  tasks = guess.parse(line, board.ranges)
  prove if @puzzle.is_dead_end(tasks) { @puzzle.level.max_dead_ends > 0 } by {
    puzzle.level_allows_dead_end(@puzzle, tasks)
  }

  match guess.judge(board, tasks) {
    :solved => @end("{view.solution(board, tasks)}\n\nSolved!")
    :fits_so_far => "{view.comparison(board, tasks)}\n{explain_fit(tasks.size, @puzzle.level)}"
    :contradicts(tick) => "{view.comparison(board, tasks)}\n{view.pointer(tick)}\n{explain_conflict(board, tasks, tick)}"
  }
}

fn Game.check_notes(self) -> Text {
  if @notes.entries.is_empty() { return view.no_notes }
  @correction() else "Your notes are all true."
}

// Returns none if no note is false.
fn Game.correction(self) -> Text? {
  mistake = try mistakes.find(@puzzle, @notes)
  "Note {@notes.entries[mistake.at].number} is wrong. Study {view.tick_list(mistake.evidence)}."
}

fn Game.hint_from_notes(edit self) -> Text {
  if @correction() is some(text) { return text }

  solution = @puzzle.solve()
  while solution.get(@next_hint / hints_per_rank) is some(task) {
    if not is_settled(@notes, task.name, @next_question()) { break }
    @finish_fact()
  }

  @hint()
}

// If a task has one rank left, no other task has that rank, and the reverse holds too.
fn is_settled(notes: Notebook, name: Name, question: Question) -> Bool {
  require name < notes.ranges.task_count

  field: Field = match question {
    :name => :rank
    :period => :period
    :cost => :cost
  }

  notes.possible(name, field).count_ones() == 1
}

fn Game.next_question(self) -> Question { Question.all[@next_hint % hints_per_rank / 2] }

fn Game.hint(edit self) -> Text {
  place = @next_hint / hints_per_rank
  if place == @puzzle.board.ranges.task_count { return @end_of_hints() }

  question = @next_question()
  hint = hints.find(@puzzle, place, question)

  // There's nowhere to look for the last rank's task, which is just the one that's left.
  if @next_hint % 2 == 0 and hint.evidence != 0 {
    @next_hint += 1
    return where_to_look(hint, place + 1, question)
  }

  @finish_fact()
  answer(hint.task, place + 1, question)
}

// Counts the fact that the hints have reached as given, and moves on to the next.
fn Game.finish_fact(edit self) {
  require @next_hint < @puzzle.board.ranges.task_count * hints_per_rank

  fact = @next_hint / 2
  @facts_given.add(fact)
  @next_hint = 2 * (fact + 1)
}

fn Game.end_of_hints(self) -> Text {
  last_rank = @puzzle.board.ranges.task_count
  for fact in 0..last_rank * Question.all.size {
    if @facts_given.has(fact) { continue }
    rank = fact / Question.all.size + 1
    return "That was the last hint about rank {last_rank}. Type hint {rank} for those that you skipped."
  }

  "That was the last hint. Type your answer!"
}

fn Game.hint_about(edit self, word: Str) -> Text {
  count = @puzzle.board.ranges.task_count
  if word.to_int() is some(rank) and 1 <= rank <= count {
    if @next_hint / hints_per_rank != rank - 1 { @next_hint = (rank - 1) * hints_per_rank }
    return @hint()
  }

  explain_ranks(@puzzle.board.ranges)
}

fn Game.end(edit self, take farewell: Text) -> Text {
  @is_over = true
  farewell
}

fn uncover_ticks(edit played: Puzzle, words: [Str]) -> Text {
  asked = span.parse(words) catch problem {
    return explain_problem(problem, :span, played.board.ranges)
  }

  ticks = asked & ~played.board.clues.shown
  if ticks == 0 { return "There's nothing hidden there." }
  if not played.uncover(ticks) { return explain_limit(played.ticks_to_spare()) }
  "Uncovered {view.tick_list(ticks)}.\n{view.shown(played.board)}"
}

fn take_note(edit notes: Notebook, line: Str) -> Text {
  noted = note.parse(line, notes.ranges) catch problem {
    return explain_problem(problem, :note, notes.ranges)
  }

  entry = notes.add(noted) catch conflict {
    return match conflict {
      :impossible => "That would leave no possible answer."
      :clashes => "That clashes with your earlier notes. Type check to see if they're true."
    }
  }

  view.note_line(entry)
}

fn erase_note(edit notes: Notebook, words: [Str]) -> Text {
  if words is [word] and word.to_int() is some(number) {
    if notes.erase(number) { return "Erased note {number}." }
  }

  "There's no such note."
}

fn where_to_look(hint: Hint, rank: Int, question: Question) -> Text {
  subject = match question {
    :name => "which task has rank {rank}"
    :period | :cost => "{letter(hint.task.name)}'s {question.name}"
  }

  var text = "Study {view.tick_list(hint.evidence)}.\nThat's enough to tell {subject}"
  text.add(if rank > 1 { ", once the ranks above are in place." } else { "." })
  if hint.needs_lower_ranks {
    text.add("\nA wrong choice may only fail when you try the ranks below.")
  }

  text
}

fn answer(task: Task, rank: Int, question: Question) -> Text {
  match question {
    :name => "{letter(task.name)} has rank {rank}."
    :period => "{letter(task.name)}'s period is {task.period}."
    :cost => "{letter(task.name)}'s cost is {task.cost}."
  }
}

// The warning goes by the level alone, or it would tell the players whether their ranks are right.
fn explain_fit(ranks: Size, level: Level) -> Text {
  advice = "No visible tick contradicts that so far. Now try to add rank {ranks + 1}."
  if level.max_dead_ends > 0 { "{advice}\n{dead_end_warning}" } else { advice }
}

fn explain_conflict(board: Board, tasks: [Task], tick: Tick) -> Text {
  shown = runner(board.clues, tick)
  "No: tick {tick} shows {shown} running, but your guess has {runner(Timeline.of(tasks), tick)} running."
}

fn runner(timeline: Timeline, tick: Tick) -> Text {
  match timeline.at(tick) {
    :running(name) => "{letter(name)}"
    :idle => "nothing"
    :hidden => panic("only a visible tick can conflict")
  }
}

// What a line was read as, and what the players are told if it's unreadable.
table Form | usage: Str {
  guess    | "That isn't a command, or a guess like B 7 2, A 10 3. Type help for more."
  note     | "Write a note like this: note B period 6 9"
  span     | "Ask like this: reveal 12 or reveal 20 24"
}

fn explain_problem(problem: Problem, form: Form, ranges: Ranges) -> Text {
  match problem {
    :unreadable => form.usage
    :unknown_task => "The tasks are A to {letter(ranges.task_count - 1)}."
    :unknown_tick => "The ticks are 0 to {tick_count - 1}."
    :repeated(name) => "{letter(name)} can only have one rank."
    :out_of_range(_, :rank) => explain_ranks(ranges)
    :out_of_range(name, field) => {
      (lowest, highest) = (field.lowest(ranges), field.highest(ranges))
      "{letter(name)}'s {field.name} has to be from {lowest} to {highest}."
    }
  }
}

fn explain_limit(spare: Int) -> Text {
  allowance = if spare == 0 { "can't uncover any" } else { "can only uncover {spare}" }
  "Most ticks have to stay hidden, so you {allowance} more."
}

fn explain_ranks(ranges: Ranges) -> Text { "The ranks are 1 to {ranges.task_count}." }
