import random
import ./model

fn taken(period: Length, cost: Length, free: Ticks) -> List<Tick> {
  list_ticks(free ^ Task { name: 0, period, cost }.leaves(free))
}

test "the top task runs at the start of each period" {
  expect taken(21, 2, all_ticks) == [0, 1, 21, 22, 42, 43, 63]
  expect taken(64, 1, all_ticks) == [0]
  expect taken(1, 1, all_ticks).size == 64
}

test "a job waits, and resumes after it's preempted" {
  expect taken(64, 3, ~u64(0b1101)) == [1, 4, 5]
}

test "unfinished work is dropped when the next job arrives" {
  expect taken(4, 2, 0b1111_1000) == [3, 4, 5]
}

test "the masks agree with a task that's run a tick at a time" (free: Ticks, cost: Length) {
  for period in 1..=64 {
    var expected = List<Tick>(), work = 0
    for tick in 0..64 {
      if tick % period == 0 { work = cost }
      if work > 0 and (free >> tick) & 1 == 1 {
        expected.push(tick)
        work -= 1
      }
    }

    expect taken(period, cost, free) == expected
  }
}

test "whether every job finishes depends on the ranks" {
  quick = Task { name: 0, period: 3, cost: 1 }
  slow = Task { name: 1, period: 9, cost: 3 }
  expect finishes_every_job([quick, slow])
  expect not finishes_every_job([slow, quick])
}

test "work is dropped just when the model drops it" (seed: u64) {
  var rng = random.new(seed)
  tasks = model.random_tasks(edit rng, each(1..=5), each(8, 18, 64), 4)
  expect finishes_every_job(tasks) == not model.drops_work(tasks)
}
