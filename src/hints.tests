import ./model
import ./puzzle { Level }

// Lists an answer's facts in the order that hints give them.
fn facts(tasks: [Task]) -> List<Int> {
  var listed = List<Int>()
  for task in tasks { listed.extend([Int(task.name), task.period, task.cost]) }
  listed
}

fn fact_at(index: Int) -> Fact {
  Fact { rank: index / 3 + 1, question: Question.all[index % 3] }
}

// Lists the top ranks that have this fact wrong, and all of those before it right.
fn wrong_choices(ranges: Ranges, solution: [Task], index: Int) -> List<List<Task>> {
  truth = facts(solution)
  model.one_rank_more(ranges, solution[..index / 3])
    .filter(top => facts(top)[..index] == truth[..index] and facts(top)[index] != truth[index])
}

test "every answer that fits a hint's ticks and the earlier hints agrees with it" {
  easy = Puzzle.new(:easy, each(1, 7))
  truth = facts(easy.solve())
  var answers = model.all_answers(easy.board.ranges)
  for index, fact in truth {
    hint = find(easy, fact_at(index))
    expect facts([hint.task])[index % 3] == fact
    cited = easy.board.clues.hiding(~hint.evidence).slots()
    expect answers.all(answer => facts(answer)[index] == fact or not model.fits(cited, answer))
    answers.retain(answer => facts(answer)[index] == fact)
  }
}

test "a hint cites only visible ticks, and they settle it" (level: Level, number: u64, pick: u8) {
  chosen = Puzzle.new(level, number)
  solution = chosen.solve()
  index = Int(pick) % (3 * solution.size)
  hint = find(chosen, fact_at(index))
  expect hint.task == solution[index / 3]
  expect hint.evidence & ~chosen.board.clues.shown == 0
  if level == :easy { expect not hint.needs_lower_ranks }

  cited = Board { ..chosen.board, clues: chosen.board.clues.hiding(~hint.evidence) }
  for top in wrong_choices(cited.ranges, solution, index) {
    expect cited.search(top, level.max_dead_ends)?.solutions.size == 0
  }
}

test "the last rank's task follows from the others, with no ticks" {
  expect find(Puzzle.new(:easy, 7), Fact.first_of(3)).evidence == 0
}

// The claims on `find` would allow a hint that always cited every visible tick.
test "a hint cites no tick that it could do without" (level: Level, number: u64, pick: u8) {
  chosen = Puzzle.new(level, number)
  (ranges, solution) = (chosen.board.ranges, chosen.solve())
  index = Int(pick) % (3 * solution.size)
  hint = find(chosen, fact_at(index))
  cited = chosen.board.clues.hiding(~hint.evidence)

  // A player tries each wrong choice, and the next rank below any that fits.
  wrong = wrong_choices(ranges, solution, index)
  dead_ends = wrong.flat_map(top => model.fitting_tops(ranges, cited.slots(), top))
  tried = wrong + dead_ends.flat_map(top => model.one_rank_more(ranges, top))

  for tick in schedule.list_ticks(hint.evidence) {
    others = cited.hiding(only(tick)).slots()
    expect tried.any(top => not dead_ends.has(top) and model.first_conflict(others, top) is none)
  }
}
