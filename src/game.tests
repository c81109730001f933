// These tests play generated puzzles of every level, and check what's printed against the model.
import random
import ./model
import ./puzzle { Level }
import ./reader
import ./timeline { Slot }

// Solves the puzzle on the model, from its printed sheet alone.
fn solve_sheet(sheet: Str) -> List<Task> {
  ranges = reader.ranges(sheet)
  tops = model.fitting_tops(ranges, reader.timeline(sheet, "shown"), [])
  [solution] = tops.filter(top => top.size == ranges.task_count)
    else panic("the sheet should have one solution")
  solution
}

test "the sheet states the ranges, and draws and lists every clue" (number: u64) {
  played = Puzzle.new(each(Level.all), number)
  sheet = Game.new(played).show()
  expect reader.ranges(sheet) == played.board.ranges
  expect reader.timeline(sheet, "shown") == played.board.clues.slots()
  expect reader.listed_clues(sheet) == played.board.clues.slots()
}

test "the sheet has one solution, which is accepted and drawn" (number: u64) {
  var sitting = Game.new(Puzzle.new(each(Level.all), number))
  sheet = sitting.show()
  solution = solve_sheet(sheet)
  chart = sitting.reply(reader.typed(solution))
  expect chart.ends_with("\n\nSolved!") and sitting.is_over
  expect reader.timeline(chart, "shown") == reader.timeline(sheet, "shown")

  slots = model.run(solution)
  for place, task in solution {
    name = reader.letter(task.name)
    expect reader.row(chart, "rank {place + 1}")
      == slots.map(slot => if slot == :running(task.name) { name[0] } else { ' ' })
    expect reader.line_after(chart, "  {name}  has ")
      == "rank {place + 1}, period {task.period} and cost {task.cost}"
  }
}

test "giving up shows what solving it would have" (number: u64) {
  played = Puzzle.new(each(Level.all), number)
  var winner = Game.new(played), loser = Game.new(played)
  chart = winner.reply(reader.typed(played.solve())).trim_suffix("\n\nSolved!")
  expect loser.reply("give up") == "Here's the solution.\n\n{chart}" and loser.is_over
}

fn who_runs(slot: Slot) -> Text {
  match slot {
    :running(name) => reader.letter(name)
    :idle => "nothing"
    :hidden => panic("a reply is about a visible tick")
  }
}

// Checks the reply to a guess that isn't the solution.
fn check_guess(edit sitting: Game, top: [Task]) {
  clues = reader.timeline(sitting.show(), "shown")
  slots = model.run(top)
  reply = sitting.reply(reader.typed(top))
  expect not sitting.is_over
  expect reader.timeline(reply, "shown") == clues and reader.timeline(reply, "yours") == slots

  below_rows = copy reply.lines()[4..]
  if model.first_conflict(clues, top) is some(tick) {
    [pointer, sentence] = below_rows else panic("expected a pointer and a sentence")
    expect pointer.trim() == "^" and reader.under_ruler(reply, pointer)[tick] == '^'
    (shown, guessed) = (who_runs(clues[tick]), who_runs(slots[tick]))
    expect sentence
      == "No: tick {tick} shows {shown} running, but your guess has {guessed} running."
  } else {
    expect below_rows
      == ["No visible tick contradicts that so far. Now try to add rank {top.size + 1}."]
  }
}

// Each guess starts with some of the true ranks, since one that's all wrong fails in a few ticks.
test "a wrong guess is drawn, with the earliest tick that rules it out" (number: u64, seed: u64) {
  played = Puzzle.new(each(Level.all), number)
  solution = played.solve()
  var sitting = Game.new(played), rng = random.new(seed)
  for right_ranks in 0..solution.size {
    var top = copy solution[..right_ranks]
    while rng.choice(model.one_rank_more(played.board.ranges, top)) is some(longer) {
      top = longer
      if top != solution { check_guess(edit sitting, top) }
    }
  }
}

test "top ranks that fit the clues all get the same reply, right or wrong" (number: u64) {
  played = Puzzle.new(each(Level.all), number)
  var sitting = Game.new(played)
  for top in model.fitting_tops(played.board.ranges, played.board.clues.slots(), []) {
    if 0 < top.size < played.board.ranges.task_count { check_guess(edit sitting, top) }
  }
}

test "a guess just outside the printed ranges is told them, and gets no tick" {
  var sitting = Game.new(Puzzle.new(each(Level.all), 1))
  Ranges { task_count, min_period, max_period, max_cost } = reader.ranges(sitting.show())
  name = reader.letter(each(0..task_count))
  expect sitting.reply("{name} {each(min_period - 1, max_period + 1)} 1")
    == "{name}'s period has to be from {min_period} to {max_period}."
  expect sitting.reply("{name} {min_period} {each(0, max_cost + 1)}")
    == "{name}'s cost has to be from 1 to {max_cost}."
  expect sitting.reply("{name} {min_period} 1, {name} {max_period} {max_cost}")
    == "{name} can only have one rank."
  expect sitting.reply("{Char('A' + u8(task_count))} {min_period} 1")
    == "The tasks are A to {reader.letter(task_count - 1)}."
  expect not sitting.is_over
}
