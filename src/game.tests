// These tests play generated puzzles of every level, and check what's printed against the model.
import ./model
import ./puzzle { Level }
import ./reader

// Solves the puzzle on the model, from its printed sheet alone.
fn solve_sheet(sheet: Str) -> List<Task> {
  ranges = reader.ranges(sheet)
  tops = model.fitting_tops(ranges, reader.timeline(sheet, "shown"), [])
  [solution] = tops.filter(top => top.size == ranges.task_count)
    else panic("the sheet should have one solution")
  solution
}

test "the sheet states the ranges, and draws and lists every clue" (number: u64) {
  played = Puzzle.new(each(Level.all), number)
  sheet = Game.new(played).show()
  expect reader.ranges(sheet) == played.board.ranges
  expect reader.timeline(sheet, "shown") == played.board.clues.slots()
  expect reader.listed_clues(sheet) == played.board.clues.slots()
}

test "the sheet has one solution, which is accepted and drawn" (number: u64) {
  var sitting = Game.new(Puzzle.new(each(Level.all), number))
  sheet = sitting.show()
  solution = solve_sheet(sheet)
  chart = sitting.reply(reader.typed(solution))
  expect chart.ends_with("\n\nSolved!") and sitting.is_over
  expect reader.timeline(chart, "shown") == reader.timeline(sheet, "shown")

  slots = model.run(solution)
  for place, task in solution {
    name = reader.letter(task.name)
    expect reader.row(chart, "rank {place + 1}")
      == slots.map(slot => if slot == :running(task.name) { name[0] } else { ' ' })
    expect reader.line_after(chart, "  {name}  has ")
      == "rank {place + 1}, period {task.period} and cost {task.cost}"
  }
}

test "giving up shows what solving it would have" (number: u64) {
  played = Puzzle.new(each(Level.all), number)
  var winner = Game.new(played), loser = Game.new(played)
  chart = winner.reply(reader.typed(played.solve())).trim_suffix("\n\nSolved!")
  expect loser.reply("give up") == "Here's the solution.\n\n{chart}" and loser.is_over
}
