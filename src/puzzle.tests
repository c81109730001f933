import ./model

test "the clues match the hidden tasks, which are the only solution" (seed: u64, level: Level) {
  var rng = random.new(seed)
  tasks = invent_tasks(level.ranges(), edit rng)
  puzzle = Puzzle.of(tasks, level, edit rng) else return
  actual = model.run(tasks)
  for tick, slot in puzzle.board.clues.slots() { expect slot == :hidden or slot == actual[tick] }

  expect puzzle.board.search([], 1000)?.solutions == [tasks]
}

test "every number gives a puzzle with most of its ticks hidden" (number: u64, level: Level) {
  expect Puzzle.new(level, number).board.clues.slots().count(slot => slot == :hidden) > 32
}

test "trying every answer to an easy puzzle finds exactly one" {
  board = Puzzle.new(:easy, each(1, 2, 3)).board
  expect model.solutions(board.ranges, board.clues.slots()).size == 1
}

test "an easy puzzle has no dead ends" (number: u64) {
  expect Puzzle.new(:easy, number).board.search([], 1000)?.steps == 4
}

data Difficulty { ranges: Ranges, sightings: Int, dead_ends: Int }

// The table of levels in README.md, written out again so that a slip in Level can't change it.
fn promised(level: Level) -> Difficulty {
  (task_count, min_period, max_period, max_cost, sightings, dead_ends) = match level {
    :easy => (3, 4, 10, 3, 4, 0)
    :medium => (4, 5, 14, 3, 3, 3)
    :hard => (5, 6, 18, 4, 2, 12)
  }

  Difficulty {
    ranges: Ranges { task_count, min_period, max_period, max_cost },
    sightings,
    dead_ends,
  }
}

// Solves the board on the model, and measures how hard it is.
fn measure(board: Board) -> Difficulty {
  clues = board.clues.slots()
  model.Solved { solution, dead_ends } = model.solve(board.ranges, clues)
  sightings = solution.map(task => clues.count(clue => clue == :running(task.name))).min()
    else panic("a puzzle has tasks")
  Difficulty { ranges: board.ranges, sightings, dead_ends }
}

test "no puzzle is harder than its level says" (number: u64) {
  level = each(Level.all)
  measured = measure(Puzzle.new(level, number).board)
  expect measured.ranges == promised(level).ranges
  expect measured.sightings >= promised(level).sightings
  expect measured.dead_ends <= promised(level).dead_ends
}

test "some puzzles are just as hard as their level says" {
  level = each(Level.all)
  expect any number in 0..40 {
    measure(Puzzle.new(level, u64(number)).board) == promised(level)
  }
}

test "the hidden tasks have different periods, and none of their work is dropped" (number: u64) {
  tasks = Puzzle.new(each(Level.all), number).solve()
  expect tasks.all(task => tasks.count(other => other.period == task.period) == 1)
  expect not model.drops_work(tasks)
}

test "tasks that look just like others make no puzzle" {
  // C gets one tick in four, whatever its cost.
  tasks = [
    Task { name: 0, period: 4, cost: 2 },
    Task { name: 1, period: 4, cost: 1 },
    Task { name: 2, period: 4, cost: 1 },
  ]
  var rng = random.new(1)
  expect Puzzle.of(tasks, :easy, edit rng) is none
}

test "an uncovered tick shows what runs there, and no other changes" (seed: u64, level: Level) {
  var rng = random.new(seed)
  tasks = invent_tasks(level.ranges(), edit rng)
  var puzzle = Puzzle.of(tasks, level, edit rng) else return
  actual = model.run(tasks)
  for _ in 0..8 {
    ticks = rng.next() & rng.next() & rng.next()
    before = puzzle.board.clues.slots()
    var wanted = copy before
    for tick in schedule.list_ticks(ticks) { wanted[tick] = actual[tick] }

    is_mostly_hidden = wanted.count(slot => slot == :hidden) > 32
    expect puzzle.uncover(ticks) == is_mostly_hidden
    expect puzzle.board.clues.slots() == if is_mostly_hidden { wanted } else { before }
    expect puzzle.board.search([], 1000)?.solutions == [tasks]
  }
}

// Sums up the clues of a level's first 200 puzzles. A few samples would miss a change, such as one
// more dead end, that leaves most puzzles as they were.
fn fingerprint(level: Level) -> u64 {
  var sum = u64(0)
  for number in 0..200 {
    clues = Puzzle.new(level, u64(number)).board.clues
    sum = (sum *% 1_000_003) +% clues.shown
    for ticks in clues.runs { sum = (sum *% 1_000_003) +% ticks }
  }

  sum
}

// README.md promises that these never change.
test fingerprint {
  :easy   => 11539106006297712414
  :medium => 4571125223668704120
  :hard   => 3664208289139231936
}
