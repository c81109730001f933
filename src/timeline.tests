import random
import ./model

const a = Task { name: 0, period: 8, cost: 4 }
const b = Task { name: 1, period: 3, cost: 1 }

test "a higher task preempts a lower one" {
  letters = Timeline.of([b, a]).slots().map(slot => match slot {
    :running(name) => "{name}"
    :idle | :hidden => "-"
  })

  expect letters[..10].join("") == "1001001-01"
}

test "the timeline matches the model's" (seed: u64) {
  var rng = random.new(seed)
  tasks = model.random_tasks(edit rng, each(0..=5), each(12, 64), 5)
  expect Timeline.of(tasks).slots() == model.run(tasks)
}

test "hiding ticks leaves the others as they were" (ticks: Ticks) {
  for tick, slot in model.run([b, a]) {
    expected: Slot = if has(ticks, tick) { :hidden } else { slot }
    expect Timeline.of([b, a]).hiding(ticks).at(tick) == expected
  }
}

test "only a shown tick can conflict" {
  timeline = Timeline.of([b, a])
  expect timeline.first_conflict([a, b]) == 0
  expect timeline.hiding(1).first_conflict([a, b]) == 3
  expect timeline.hiding(all_ticks).first_conflict([a, b]) is none
}

test "the true top ranks don't conflict with the ticks of the tasks below them" {
  expect Timeline.of([b, a]).first_conflict([b, a][..each(0..=2)]) is none
}

test "the conflict is the first shown tick at which the model's schedules differ" (seed: u64) {
  var rng = random.new(seed)
  truth = model.random_tasks(edit rng, 3, 9, 2)
  answer = model.random_tasks(edit rng, 3, 9, 2)
  hidden = rng.next() | rng.next() | rng.next()
  (actual, proposed) = (model.run(truth), model.run(answer))
  expect Timeline.of(truth).hiding(hidden).first_conflict(answer)
    == schedule.list_ticks(~hidden).first_where(tick => actual[tick] != proposed[tick])
}
