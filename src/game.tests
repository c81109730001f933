// These tests play generated puzzles of every level, and check what's printed against the model.
import random
import ./field { Field }
import ./model
import ./note { Note }
import ./puzzle { Level }
import ./reader
import ./solver { Ranges }
import ./timeline { Slot }

// Solves the puzzle on the model, from its printed sheet alone.
fn solve_sheet(sheet: Str) -> List<Task> {
  model.solve(reader.ranges(sheet), reader.timeline(sheet, "shown")).solution
}

test "the sheet states the ranges, and draws and lists every clue" (number: u64) {
  played = Puzzle.new(each(Level.all), number)
  sheet = Game.new(played).show()
  expect reader.ranges(sheet) == played.board.ranges
  expect reader.timeline(sheet, "shown") == played.board.clues.slots()
  expect reader.listed_clues(sheet) == played.board.clues.slots()
}

test "the sheet has one solution, which is accepted and drawn" (number: u64) {
  var sitting = Game.new(Puzzle.new(each(Level.all), number))
  sheet = sitting.show()
  solution = solve_sheet(sheet)
  chart = sitting.reply(reader.typed(solution))
  expect chart.ends_with("\n\nSolved!") and sitting.is_over
  expect reader.timeline(chart, "shown") == reader.timeline(sheet, "shown")

  slots = model.run(solution)
  for place, task in solution {
    name = reader.letter(task.name)
    expect reader.row(chart, "rank {place + 1}")
      == slots.map(slot => if slot == :running(task.name) { name[0] } else { ' ' })
    expect reader.line_after(chart, "  {name}  has ")
      == "rank {place + 1}, period {task.period} and cost {task.cost}"
  }
}

test "giving up shows what solving it would have" (number: u64) {
  played = Puzzle.new(each(Level.all), number)
  var winner = Game.new(played), loser = Game.new(played)
  chart = winner.reply(reader.typed(played.solve())).trim_suffix("\n\nSolved!")
  expect loser.reply("give up") == "Here's the solution.\n\n{chart}" and loser.is_over
}

fn who_runs(slot: Slot) -> Text {
  match slot {
    :running(name) => reader.letter(name)
    :idle => "nothing"
    :hidden => panic("a reply is about a visible tick")
  }
}

// Checks the reply to a guess that isn't the solution.
fn check_guess(edit sitting: Game, top: [Task]) {
  clues = reader.timeline(sitting.show(), "shown")
  slots = model.run(top)
  reply = sitting.reply(reader.typed(top))
  expect not sitting.is_over
  expect reader.timeline(reply, "shown") == clues and reader.timeline(reply, "yours") == slots

  below_rows = copy reply.lines()[4..]
  if model.first_conflict(clues, top) is some(tick) {
    [pointer, sentence] = below_rows else panic("expected a pointer and a sentence")
    expect pointer.trim() == "^" and reader.under_ruler(reply, pointer)[tick] == '^'
    (shown, guessed) = (who_runs(clues[tick]), who_runs(slots[tick]))
    expect sentence
      == "No: tick {tick} shows {shown} running, but your guess has {guessed} running."
  } else {
    var expected: List<Text> = [
      "No visible tick contradicts that so far. Now try to add rank {top.size + 1}.",
    ]
    if reader.ranges(sitting.show()) != Level.easy.ranges() {
      expected.push("It may still be wrong, and only fail when you try the ranks below.")
    }

    expect below_rows.join("\n") == expected.join("\n")
  }
}

// Each guess starts with some of the true ranks, since one that's all wrong fails in a few ticks.
test "a wrong guess is drawn, with the earliest tick that rules it out" (number: u64, seed: u64) {
  played = Puzzle.new(each(Level.all), number)
  solution = played.solve()
  var sitting = Game.new(played), rng = random.new(seed)
  for right_ranks in 0..solution.size {
    var top = copy solution[..right_ranks]
    while rng.choice(model.one_rank_more(played.board.ranges, top)) is some(longer) {
      top = longer
      if top != solution { check_guess(edit sitting, top) }
    }
  }
}

test "top ranks that fit the clues all get the same reply, right or wrong" (number: u64) {
  played = Puzzle.new(each(Level.all), number)
  var sitting = Game.new(played)
  for top in model.fitting_tops(played.board.ranges, played.board.clues.slots(), []) {
    if 0 < top.size < played.board.ranges.task_count { check_guess(edit sitting, top) }
  }
}

test "a guess just outside the printed ranges is told them, and gets no tick" {
  var sitting = Game.new(Puzzle.new(each(Level.all), 1))
  Ranges { task_count, min_period, max_period, max_cost } = reader.ranges(sitting.show())
  name = reader.letter(each(0..task_count))
  expect sitting.reply("{name} {each(min_period - 1, max_period + 1)} 1")
    == "{name}'s period has to be from {min_period} to {max_period}."
  expect sitting.reply("{name} {min_period} {each(0, max_cost + 1)}")
    == "{name}'s cost has to be from 1 to {max_cost}."
  expect sitting.reply("{name} {min_period} 1, {name} {max_period} {max_cost}")
    == "{name} can only have one rank."
  expect sitting.reply("{Char('A' + u8(task_count))} {min_period} 1")
    == "The tasks are A to {reader.letter(task_count - 1)}."
  expect not sitting.is_over
}

// Checks a hint that says where to look. `wrong` has the top ranks that it's meant to rule out.
fn check_where_to_look(hint: Str, sheet: Str, wrong: [List<Task>], subject: Str) {
  ranges = reader.ranges(sheet)
  clues = reader.timeline(sheet, "shown")
  ticks = reader.numbers(reader.line_after(hint, "Study tick"))
  expect ticks.all(tick => clues[tick] != :hidden)

  // With just those ticks, no wrong choice leads to a solution, or any further than it did before.
  cited = model.showing_only(clues, ticks)

  // This comes first, since with too few ticks the search below would try nearly every answer.
  expect wrong.all(
    top => model.first_conflict(cited, top) is not none or model.first_conflict(clues, top) is none
  )

  dead_ends = wrong.flat_map(top => model.fitting_tops(ranges, cited, top))
  expect dead_ends.all(top => top.size < ranges.task_count)
  expect dead_ends.all(top => model.first_conflict(clues, top) is none)

  var expected: List<Text> = ["That's enough to tell {subject}."]
  if not dead_ends.is_empty() {
    expected.push("A wrong choice may only fail when you try the ranks below.")
  }

  expect hint.lines()[1..].join("\n") == expected.join("\n")
}

fn check_every_hint(take sitting: Game) {
  sheet = sitting.show()
  solution = solve_sheet(sheet)
  for place, task in solution {
    name = reader.letter(task.name)
    given = if place > 0 { ", once the ranks above are in place" } else { "" }
    tops = model.one_rank_more(reader.ranges(sheet), solution[..place])

    if place < solution.size - 1 {
      other_tasks = tops.filter(top => top[place].name != task.name)
      subject = "which task has rank {place + 1}{given}"
      check_where_to_look(sitting.reply("hint"), sheet, other_tasks, subject)
    }

    expect sitting.reply("hint") == "{name} has rank {place + 1}."

    same_task = tops.filter(top => top[place].name == task.name)
    other_periods = same_task.filter(top => top[place].period != task.period)
    check_where_to_look(sitting.reply("hint"), sheet, other_periods, "{name}'s period{given}")
    expect sitting.reply("hint") == "{name}'s period is {task.period}."

    other_costs = same_task.filter(top => top[place].period == task.period and top[place] != task)
    check_where_to_look(sitting.reply("hint"), sheet, other_costs, "{name}'s cost{given}")
    expect sitting.reply("hint") == "{name}'s cost is {task.cost}."
  }

  expect sitting.reply("hint") == "That was the last hint. Type your answer!"
  expect not sitting.is_over
}

test "every printed hint is true, and follows from the ticks that it prints" (number: u64) {
  check_every_hint(Game.new(Puzzle.new(each(Level.all), number)))
}

test "a hint says so when a wrong choice only fails further down" {
  var sitting = Game.new(Puzzle.new(:hard, 42))
  for _ in 0..2 { _ = sitting.reply("hint") }
  expect sitting.reply("hint") == """
    Study ticks 11, 16, 25, 26, 41, 52 and 56.
    That's enough to tell D's period.
    A wrong choice may only fail when you try the ranks below.
    """
  check_every_hint(Game.new(Puzzle.new(each(:medium, :hard), 42)))
}

// Facts are counted from 0, in the order that hints give them.
data ScriptedHint { fact: Int, text: Text }

// A model of the order of the hints. It lists those that a group with no notes gets, and `given`
// has the facts that have been told or passed over.
data Script { hints: List<ScriptedHint>, task_count: Int, at: Int = 0, given: Set<Int> = Set() }

fn Script.new(played: Puzzle) -> Script {
  task_count = played.board.ranges.task_count
  var plain = Game.new(played), listed = List<ScriptedHint>()
  for fact in 0..3 * task_count {
    first = plain.reply("hint")
    listed.push(ScriptedHint { fact, text: first })
    if first.starts_with("Study") {
      listed.push(ScriptedHint { fact, text: plain.reply("hint") })
    }
  }

  // Each rank has six hints, but the last has one fewer.
  expect listed.size == 6 * task_count - 1
  Script { hints: listed, task_count }
}

// Returns the hint that's due, and moves on.
fn Script.next(edit self) -> Text {
  hint = @hints.get(@at) else return @ending()
  if not hint.text.starts_with("Study") { @given.add(hint.fact) }
  @at += 1
  hint.text
}

fn Script.ending(self) -> Text {
  for rank in 1..=@task_count {
    if not @given.has_all(Set.of([3 * rank - 3, 3 * rank - 2, 3 * rank - 1])) {
      return "That was the last hint about rank {@task_count}. Type hint {rank} for those that you skipped."
    }
  }

  "That was the last hint. Type your answer!"
}

fn Script.skip_to(edit self, rank: Int) {
  if @at == @hints.size or @at / 6 + 1 != rank { @at = 6 * (rank - 1) }
}

fn Script.pass_over_known(edit self, solution: [Task], ranges: Ranges, notes: [Note]) {
  while @hints.get(@at) is some(hint) and is_known(hint.fact, solution, ranges, notes) {
    @given.add(hint.fact)
    @at += 1
  }
}

fn is_known(fact: Int, solution: [Task], ranges: Ranges, notes: [Note]) -> Bool {
  place = fact / 3
  if fact % 3 == 0 {
    return solution.count(task => model.possible(ranges, notes, task.name, :rank).has(place + 1))
      == 1
  }

  model.possible(ranges, notes, solution[place].name, Field.all[fact % 3]).size == 1
}

type Rank = Int where 0 <= it <= 6
type Request = next | about(Rank) | other_line

test "hints come in order, from wherever they were skipped to" (level: Level, requests: [Request]) {
  played = Puzzle.new(level, 42)
  count = played.board.ranges.task_count
  var sitting = Game.new(played), script = Script.new(played)
  for request in requests {
    line = match request {
      :next => "hint"
      :about(rank) if 1 <= rank <= count => {
        script.skip_to(rank)
        "hint {rank}"
      }
      :about(rank) => {
        expect sitting.reply("hint {rank}") == "The ranks are 1 to {count}."
        continue
      }
      :other_line => {
        for other in ["show", "help", "A 9 1", "?!"] { _ = sitting.reply(other) }
        continue
      }
    }

    expect sitting.reply(line) == script.next()
  }
}

test "after a rank's last hint, asking for that rank starts it again" {
  var sitting = Game.new(Puzzle.new(:hard, 42))
  rank = each(1..=5)
  first = sitting.reply("hint {rank}")
  for _ in 1..(if rank == 5 { 5 } else { 6 }) { expect sitting.reply("hint {rank}") != first }
  expect sitting.reply("hint {rank}") == first
}

fn expected_table(ranges: Ranges, notes: [Note]) -> List<Text> {
  List.filled_by(ranges.task_count, name => {
    [ranks, periods, costs] = [Field.rank, Field.period, Field.cost].map(
      field => model.possible(ranges, notes, name, field).map(value => "{value}").join(" ")
    ) else panic("there are three fields")
    "  {reader.letter(name)}  rank {ranks}; period {periods}; cost {costs}"
  })
}

// The model is never told the puzzle, so the replies can't depend on it.
test "notes are kept, refused, erased and listed as the model says" (number: u64, seed: u64) {
  level = each(Level.all)
  ranges = level.ranges()
  var sitting = Game.new(Puzzle.new(level, number)), rng = random.new(seed)
  var notes = List<Note>(), shown = List<(Int, Text)>(), taken = 0
  for _ in 0..12 {
    // Half are about ranks, since those affect each other.
    noted = model.random_note(edit rng, ranges, [:rank, :rank, :period, :cost])
    reply = sitting.reply(reader.typed_note(noted, ranges))
    if model.possible(ranges, [noted], noted.name, noted.field).is_empty() {
      expect reply == "That would leave no possible answer."
    } else if model.possible(ranges, notes + [noted], noted.name, noted.field).is_empty() {
      expect reply == "That clashes with your earlier notes. Type check to see if they're true."
    } else {
      taken += 1
      verb = if noted.is_negated { "isn't" } else { "is" }
      start = "Note {taken}: {reader.letter(noted.name)}'s {noted.field.name} {verb} "
      expect reader.numbers(reader.line_after(reply, start))
        == model.all_values(ranges, noted.field).filter(value => model.lists(noted, value))
      notes.push(noted)
      shown.push((taken, reply))
    }

    erased = rng.below(16)
    if shown.find_where(line => line.0 == erased) is some(at) {
      expect sitting.reply("erase {erased}") == "Erased note {erased}."
      _ = notes.remove(at)
      _ = shown.remove(at)
    } else {
      expect sitting.reply("erase {erased}") == "There's no such note."
    }
  }

  listed = if notes.is_empty() {
    "You have no notes."
  } else {
    shown.map(line => line.1).join("\n")
  }

  expect sitting.reply("notes") == "{listed}\n{expected_table(ranges, notes).join("\n")}"
}

test "a true note is never called impossible, whatever was noted before" (number: u64, seed: u64) {
  played = Puzzle.new(each(Level.all), number)
  (ranges, solution) = (played.board.ranges, played.solve())
  var sitting = Game.new(played), rng = random.new(seed)
  for _ in 0..30 {
    noted = model.random_note(edit rng, ranges, Field.all)
    reply = sitting.reply(reader.typed_note(noted, ranges))
    if model.obeys(solution, [noted]) { expect reply != "That would leave no possible answer." }
  }
}

test "erase takes one note's number, and nothing else" {
  var sitting = Game.new(Puzzle.new(:easy, 7))
  _ = sitting.reply("note A cost 1")
  rest = each("", "0", "2", "-1", "one", "1 1", "note 1", "99999999999999999999")
  expect sitting.reply("erase {rest}") == "There's no such note."
  expect sitting.reply(" ERASE  1 ") == "Erased note 1."
}

test "hints and guesses add no notes, and a false note doesn't affect a guess" {
  var plain = Game.new(Puzzle.new(:easy, 7)), noting = Game.new(Puzzle.new(:easy, 7))
  _ = noting.reply("note B period not 9")
  listed = noting.reply("notes")
  for line in ["hint 1", "hint 1", "show", "B 9 3", "B 8 3", "B 9 3, C 10 3, A 8 1"] {
    expect noting.reply(line) == plain.reply(line)
    expect noting.reply("notes") == listed
  }
}

// Checks a reply that should blame the last of the notes.
fn check_correction(reply: Str, sheet: Str, notes: [Note]) {
  clues = reader.timeline(sheet, "shown")
  visible = List.filled_by(64, tick => tick).filter(tick => clues[tick] != :hidden)
  ticks = reader.numbers(reader.line_after(reply, "Note {notes.size} is wrong. Study tick"))
  if visible.first_where(tick => is_enough([tick], sheet, notes)) is some(earliest) {
    expect ticks == [earliest]
    return
  }

  expect ticks.is_sorted() and ticks.all(tick => visible.has(tick))
  expect is_enough(ticks, sheet, notes)
  for spared in ticks {
    expect not is_enough(ticks.filter(tick => tick != spared), sheet, notes)
  }
}

fn is_enough(ticks: [Int], sheet: Str, notes: [Note]) -> Bool {
  cited = model.showing_only(reader.timeline(sheet, "shown"), ticks)
  not model.has_answer(reader.ranges(sheet), cited, notes, [])
}

// The larger levels get more true notes first, since the model has to try all that they leave.
table min_true_notes(level: Level) -> Int {
  :easy   => 0
  :medium => 25
  :hard   => 60
}

fn check_random_notes(take sitting: Game, level: Level, seed: u64) {
  var rng = random.new(seed), notes = List<Note>()
  sheet = sitting.show()
  solution = solve_sheet(sheet)
  true_notes = min_true_notes(level) + rng.below(15)
  while notes.size < true_notes {
    noted = model.random_note(edit rng, level.ranges(), Field.all)
    if not model.obeys(solution, [noted]) { continue }
    expect sitting.reply(reader.typed_note(noted, level.ranges())).starts_with("Note ")
    expect sitting.reply("check") == "Your notes are all true."
    notes.push(noted)
  }

  // Any note may come next, and those after the first false one make no difference.
  for _ in 0..20 {
    noted = model.random_note(edit rng, level.ranges(), Field.all)
    reply = sitting.reply(reader.typed_note(noted, level.ranges()))
    if reply.starts_with("Note ") { notes.push(noted) }
  }

  if notes.find_where(noted => not model.obeys(solution, [noted])) is some(at) {
    check_correction(sitting.reply("check"), sheet, notes[..at + 1])
  } else {
    expect sitting.reply("check") == "Your notes are all true."
  }
}

test "check passes true notes, and shows up the first false one" (number: u64, seed: u64) {
  level = each(Level.all)
  check_random_notes(Game.new(Puzzle.new(level, number)), level, seed)
}

test "hint stops at a false note, and passes over what the table settles" (number: u64, seed: u64) {
  played = Puzzle.new(each(Level.all), number)
  (ranges, solution) = (played.board.ranges, played.solve())
  var sitting = Game.new(played), script = Script.new(played), rng = random.new(seed)
  var notes = List<Note>(), hint = ""
  while not hint.starts_with("That was the last hint") {
    noted = model.random_note(edit rng, ranges, Field.all)
    reply = sitting.reply(reader.typed_note(noted, ranges))
    if model.obeys(solution, [noted]) {
      notes.push(noted)
    } else if reply.cut(':').0.strip_prefix("Note ") is some(wrong) {
      correction = sitting.reply("check")
      expect correction.starts_with("Note {wrong} is wrong.")
        and sitting.reply("hint") == correction
      _ = sitting.reply("erase {wrong}")
    }

    if rng.below(2) == 0 { continue }
    script.pass_over_known(solution, ranges, notes)
    hint = sitting.reply("hint")
    expect hint == script.next()
  }

  expect hint == "That was the last hint. Type your answer!"
}

// Each round takes a few true notes, skips to a rank, and follows the hints, often to their end.
test "the last hint names the first rank with a fact not yet given" (number: u64, seed: u64) {
  played = Puzzle.new(each(Level.all), number)
  (ranges, solution) = (played.board.ranges, played.solve())
  var sitting = Game.new(played), script = Script.new(played), rng = random.new(seed), taken = 0
  for _ in 0..6 {
    var notes = List<Note>()
    for _ in 0..rng.below(2 * solution.size) {
      (name, field) = (rng.below(solution.size), Field.all[rng.below(3)])
      noted = Note { name, field, values: u64(1) << (model.value_of(solution, name, field) - 1) }
      _ = sitting.reply(reader.typed_note(noted, ranges))
      notes.push(noted)
    }

    rank = 1 + rng.below(solution.size)
    script.skip_to(rank)
    expect sitting.reply("hint {rank}") == script.next()
    for _ in 0..rng.below(12) {
      script.pass_over_known(solution, ranges, notes)
      expect sitting.reply("hint") == script.next()
    }

    for _ in notes {
      taken += 1
      expect sitting.reply("erase {taken}") == "Erased note {taken}."
    }
  }
}

test "a false note is still pointed out after the last hint" {
  var sitting = Game.new(Puzzle.new(:easy, 7))
  for _ in 0..20 { _ = sitting.reply("hint") }
  _ = sitting.reply("note A period 4")
  expect sitting.reply("hint") == "Note 1 is wrong. Study tick 44."
}

test "a hint about one rank carries on after a fact that was passed over" {
  var sitting = Game.new(Puzzle.new(:easy, 7))
  for line in ["note B rank 1", "hint", "note B period 9"] { _ = sitting.reply(line) }
  expect sitting.reply("hint 1") == "B's period is 9."
}

test "reveal shows what really runs at just the ticks asked for" (number: u64, seed: u64) {
  var sitting = Game.new(Puzzle.new(each(Level.all), number)), rng = random.new(seed)
  actual = model.run(solve_sheet(sitting.show()))
  var clues = reader.timeline(sitting.show(), "shown")
  for _ in 0..16 {
    one = rng.between(-1, 64)
    other = one + rng.between(-6, 6)
    reply = sitting.reply(if one == other { "reveal {one}" } else { "Reveal {one} {other}" })

    hidden = List.filled_by(64, tick => tick).filter(tick => clues[tick] == :hidden)
    asked = hidden.filter(tick => one <= tick <= other or other <= tick <= one)
    if not (0 <= one <= 63 and 0 <= other <= 63) {
      expect reply == "The ticks are 0 to 63."
    } else if asked.is_empty() {
      expect reply == "There's nothing hidden there."
    } else if hidden.size == 33 {
      expect reply == "Most ticks have to stay hidden, so you can't uncover any more."
    } else if hidden.size - asked.size < 33 {
      expect reply
        == "Most ticks have to stay hidden, so you can only uncover {hidden.size - 33} more."
    } else {
      for tick in asked { clues[tick] = actual[tick] }
      expect reader.numbers(reader.line_after(reply, "Uncovered tick")) == asked
      expect reply.lines().size == 4 and reader.timeline(reply, "shown") == clues
    }

    sheet = sitting.show()
    expect reader.timeline(sheet, "shown") == clues and reader.listed_clues(sheet) == clues
  }

  expect reader.timeline(sitting.reply("give up"), "shown") == clues
}

// Starts a sitting, and asks for anything from a tick or two to more than it's allowed.
fn partly_uncovered(level: Level, number: u64, seed: u64) -> Game {
  var sitting = Game.new(Puzzle.new(level, number)), rng = random.new(seed)
  for _ in 0..rng.between(1, 16) {
    first = rng.below(61)
    _ = sitting.reply("reveal {first} {first + rng.below(4)}")
  }

  sitting
}

test "guesses are judged against the sheet as it now stands" (number: u64, seed: u64) {
  level = each(Level.all)
  var sitting = partly_uncovered(level, number, seed), rng = random.new(seed)
  solution = solve_sheet(sitting.show())
  for right_ranks in 0..solution.size {
    top = rng.choice(model.one_rank_more(level.ranges(), solution[..right_ranks]))
      else panic("a rank is left")
    if top != solution { check_guess(edit sitting, top) }
  }

  expect sitting.reply(reader.typed(solution)).ends_with("\n\nSolved!")
}

test "every hint follows from the sheet as it now stands" (level: Level, number: u64, seed: u64) {
  check_every_hint(partly_uncovered(level, number, seed))
}

test "check cites the sheet as it now stands" (level: Level, number: u64, seed: u64) {
  check_random_notes(partly_uncovered(level, number, seed), level, seed)
}

test "a reveal between two hints moves them neither on nor back" (number: u64, seed: u64) {
  played = Puzzle.new(each(Level.all), number)
  var plain = Game.new(played), asking = Game.new(played), rng = random.new(seed)
  for _ in 0..30 {
    _ = asking.reply("reveal {rng.between(-1, 64)}")
    (usual, hint) = (plain.reply("hint"), asking.reply("hint"))

    // The ticks to study may differ, but not what they're meant to tell.
    if usual.starts_with("Study") {
      expect hint.lines()[1] == usual.lines()[1]
    } else {
      expect hint == usual
    }
  }
}
