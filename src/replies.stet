// Puts each of the game's replies into words. The drawings in them come from view.stet.
import ./field { Field }
import ./hint_walk { Step }
import ./hints { Fact, Hint }
import ./note { Values }
import ./notebook { Conflict, Entry, Notebook }
import ./parsing { Problem }
import ./puzzle { Level }
import ./schedule { Task, Tick, Ticks, tick_count }
import ./solver { Board, Ranges }
import ./timeline { Timeline }
import ./view { letter, tick_list }

// Starting and leaving

// Under a hard sheet, a terminal of 24 rows has room for just these two lines and the prompt.
pub const how_to_start = """
  Type a guess from rank 1 down, as a letter, a period and a cost for each task,
  like B 7 2, A 10 3. Type help to list the commands.
  """

pub const help = """
  Type a guess from rank 1 down, as a letter, a period and a cost for each task:
    B 7 2, A 10 3, C 9 1
  To check your work so far, list only the top ranks. You can also type
    hint      to learn which ticks to study, and again for what they prove
    hint 2    to skip to the hints about rank 2
    reveal 5  to uncover tick 5, or reveal 5 9 for ticks 5 to 9
    show      to see the puzzle again
    give up   to see the solution
    quit      to leave without seeing it
  To keep notes of what you've worked out, type
    note B period 6 9    to say that it's 6 or 9, and likewise for cost or rank
    note B cost not 1 2  to cross values off
    erase 2              to remove note 2
    notes                to list your notes, and the values that they leave
    check                to find your first wrong note, and ticks that show it
  """

pub const goodbye = "Goodbye."

pub fn given_up(board: Board, solution: [Task]) -> Text {
  "Here's the solution.\n\n{view.solution(board, solution)}"
}

// Refused lines

// What a line was read as, and what the players are told if it's unreadable.
pub table Form | usage: Str {
  guess        | "That isn't a command, or a guess like B 7 2, A 10 3. Type help for more."
  note         | "Write a note like this: note B period 6 9"
  span         | "Ask like this: reveal 12 or reveal 20 24"
}

pub fn refusal(problem: Problem, form: Form, ranges: Ranges) -> Text {
  match problem {
    :unreadable => form.usage
    :unknown_task => "The tasks are A to {letter(ranges.task_count - 1)}."
    :unknown_tick => "The ticks are 0 to {tick_count - 1}."
    :repeated(name) => "{letter(name)} can only have one rank."
    :out_of_range(_, :rank) => no_such_rank(ranges)
    :out_of_range(name, field) => {
      (lowest, highest) = (field.lowest(ranges), field.highest(ranges))
      "{letter(name)}'s {field.name} has to be from {lowest} to {highest}."
    }
  }
}

pub fn no_such_rank(ranges: Ranges) -> Text { "The ranks are 1 to {ranges.task_count}." }

// Guesses

pub const dead_end_warning = "It may still be wrong, and only fail when you try the ranks below."

pub fn solved(board: Board, solution: [Task]) -> Text {
  "{view.solution(board, solution)}\n\nSolved!"
}

// The warning goes by the level alone, or it would tell the players whether their ranks are right.
pub fn fits_so_far(board: Board, top: [Task], level: Level) -> Text {
  claim if level.max_dead_ends > 0 { result.ends_with(dead_end_warning) }

  advice = "No visible tick contradicts that so far. Now try to add rank {top.size + 1}."
  reply = "{view.comparison(board, top)}\n{advice}"
  if level.max_dead_ends > 0 { "{reply}\n{dead_end_warning}" } else { reply }
}

pub fn contradiction(board: Board, top: [Task], tick: Tick) -> Text {
  (shown, guessed) = (who_runs(board.clues, tick), who_runs(Timeline.of(top), tick))
  """
    {view.comparison(board, top)}
    {view.pointer(tick)}
    No: tick {tick} shows {shown} running, but your guess has {guessed} running.
    """
}

fn who_runs(timeline: Timeline, tick: Tick) -> Text {
  match timeline.at(tick) {
    :running(name) => "{letter(name)}"
    :idle => "nothing"
    :hidden => panic("only a visible tick can contradict a guess")
  }
}

// Hints

pub fn hint_step(step: Step, ranges: Ranges) -> Text {
  match step {
    :where_to_look(fact, hint) => where_to_look(fact, hint)
    :answer(fact, task) => answer(fact, task)
    :skipped(rank) => "That was the last hint about rank {ranges.task_count}. Type hint {rank} for those that you skipped."
    :all_given => "That was the last hint. Type your answer!"
  }
}

fn where_to_look(fact: Fact, hint: Hint) -> Text {
  subject = match fact.question {
    :name => "which task has rank {fact.rank}"
    :period | :cost => "{letter(hint.task.name)}'s {fact.question.name}"
  }

  var text = "Study {tick_list(hint.evidence)}.\nThat's enough to tell {subject}"
  text.add(if fact.rank > 1 { ", once the ranks above are in place." } else { "." })
  if hint.needs_lower_ranks {
    text.add("\nA wrong choice may only fail when you try the ranks below.")
  }

  text
}

fn answer(fact: Fact, task: Task) -> Text {
  match fact.question {
    :name => "{letter(task.name)} has rank {fact.rank}."
    :period => "{letter(task.name)}'s period is {task.period}."
    :cost => "{letter(task.name)}'s cost is {task.cost}."
  }
}

// Notes

pub const no_notes = "You have no notes."
pub const no_such_note = "There's no such note."
pub const notes_are_true = "Your notes are all true."

pub fn note_line(entry: Entry) -> Text {
  noted = entry.note
  verb = if noted.is_negated { "isn't" } else { "is" }
  values = view.series(numerals(noted.values), "or")
  "Note {entry.number}: {letter(noted.name)}'s {noted.field.name} {verb} {values}."
}

// Lists the notes, and then the values that they leave for each task.
pub fn notes(book: Notebook) -> Text {
  var lines = book.entries.map(entry => note_line(entry))
  if lines.is_empty() { lines.push(no_notes) }
  for name in 0..book.ranges.task_count {
    cells = Field.all.map(field => "{field.name} {numerals(book.possible(name, field)).join(" ")}")
    lines.push("  {letter(name)}  {cells.join("; ")}")
  }

  lines.join("\n")
}

fn numerals(values: Values) -> List<Text> { note.list_values(values).map(value => "{value}") }

pub fn note_conflict(conflict: Conflict) -> Text {
  match conflict {
    :impossible => "That would leave no possible answer."
    :clashes => "That clashes with your earlier notes. Type check to see if they're true."
  }
}

pub fn erased(number: Int) -> Text { "Erased note {number}." }

pub fn correction(number: Int, evidence: Ticks) -> Text {
  "Note {number} is wrong. Study {tick_list(evidence)}."
}

// Uncovering

pub const nothing_hidden = "There's nothing hidden there."

pub fn uncovered(board: Board, ticks: Ticks) -> Text {
  "Uncovered {tick_list(ticks)}.\n{view.shown(board)}"
}

pub fn too_many_ticks(spare: Int) -> Text {
  allowance = if spare == 0 { "can't uncover any" } else { "can only uncover {spare}" }
  "Most ticks have to stay hidden, so you {allowance} more."
}
