import random
import ./model

const small = Ranges { task_count: 3, min_period: 3, max_period: 5, max_cost: 2 }
const a = Task { name: 0, period: 5, cost: 1 }
const b = Task { name: 1, period: 4, cost: 1 }
const c = Task { name: 2, period: 5, cost: 2 }

fn board_of(tasks: [Task], hidden: Ticks) -> Board {
  Board { ranges: small, clues: Timeline.of(tasks).hiding(hidden) }
}

test "a whole timeline leads straight to its tasks" {
  expect board_of([b, c, a], 0).search([], 100) == Findings { solutions: [[b, c, a]], steps: 4 }
}

test "with no clues, every answer is a solution" {
  expect board_of([], schedule.all_ticks).search([], 10_000)?.solutions == model.all_answers(small)
}

test "a search that runs out of steps reports nothing" {
  expect board_of([b, c, a], 0).search([], 4) is not none
  expect board_of([b, c, a], 0).search([], each(0..4)) is none
}

// The tasks behind the clues may be out of range, or overload the processor.
test "it finds the same solutions as trying every answer" (seed: u64) {
  var rng = random.new(seed)
  board = board_of(model.random_tasks(edit rng, 3, 5, 2), rng.next() | rng.next() | rng.next())
  expected = model.solutions(small, board.clues.slots())
  for size in 0..=3 {
    top = copy (expected.first() else [b, c, a])[..size]
    expect board.search(top, 10_000)?.solutions == expected.filter(tasks => tasks[..size] == top)
  }
}
