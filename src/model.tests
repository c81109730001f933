// The game's rules, written slowly and plainly. This shares only types with the real code.
import random
import ./field { Field }
import ./note { Note }
import ./schedule { Task }
import ./solver { Ranges }
import ./timeline { Slot }

// Runs the scheduler a tick at a time.
pub fn run(tasks: [Task]) -> List<Slot> {
  var slots = List<Slot>(), work = List.filled(tasks.size, 0)
  for tick in 0..64 {
    for rank, task in tasks {
      if tick % task.period == 0 { work[rank] = task.cost }
    }

    if work.find_where(left => left > 0) is some(rank) {
      work[rank] -= 1
      slots.push(:running(tasks[rank].name))
    } else {
      slots.push(:idle)
    }
  }

  slots
}

// True if a task's next job ever comes before its last one has had all of its ticks.
pub fn drops_work(tasks: [Task]) -> Bool {
  slots = run(tasks)
  tasks.any(
    task => slots.chunks(task.period).any(
      job => job.size == task.period and job.count(slot => slot == :running(task.name)) < task.cost
    )
  )
}

pub fn random_tasks(
  edit rng: random.Rng,
  count: Int,
  max_period: Int,
  max_cost: Int,
) -> List<Task> {
  var tasks = List<Task>()
  for name in 0..count {
    tasks.push(Task { name, period: rng.between(1, max_period), cost: rng.between(1, max_cost) })
  }

  rng.shuffle(edit tasks)
  tasks
}

// Lists every way to add one more rank to `top`.
pub fn one_rank_more(ranges: Ranges, top: [Task]) -> List<List<Task>> {
  var longer = List<List<Task>>()
  for name in 0..ranges.task_count {
    if top.any(task => task.name == name) { continue }
    for period in ranges.min_period..=ranges.max_period {
      for cost in 1..=ranges.max_cost { longer.push(top + [Task { name, period, cost }]) }
    }
  }

  longer
}

// Lists every way to rank the tasks and give them periods and costs.
pub fn all_answers(ranges: Ranges) -> List<List<Task>> {
  var answers: List<List<Task>> = [[]]
  for _ in 0..ranges.task_count {
    answers = answers.flat_map(answer => one_rank_more(ranges, answer))
  }

  answers
}

pub fn showing_only(clues: [Slot], ticks: [Int]) -> List<Slot> {
  List.filled_by(64, tick => if ticks.has(tick) { clues[tick] } else { Slot.hidden })
}

pub fn fits(clues: [Slot], answer: [Task]) -> Bool {
  for tick, slot in run(answer) {
    if clues[tick] != :hidden and clues[tick] != slot { return false }
  }

  true
}

pub fn solutions(ranges: Ranges, clues: [Slot]) -> List<List<Task>> {
  all_answers(ranges).filter(answer => fits(clues, answer))
}

// Returns the earliest visible tick at which `top` is wrong about one of its own tasks.
pub fn first_conflict(clues: [Slot], top: [Task]) -> Int? {
  for tick, slot in run(top) {
    clue = clues[tick]
    if clue == :hidden or clue == slot { continue }
    if slot != :idle or top.any(task => clue == :running(task.name)) { return tick }
  }

  none
}

// Lists the choices of top ranks that start with `top` and fit the clues, whole answers included.
// It reaches the levels that have too many answers to try them all.
pub fn fitting_tops(ranges: Ranges, clues: [Slot], top: [Task]) -> List<List<Task>> {
  if first_conflict(clues, top) is not none { return [] }
  var tops: List<List<Task>> = [top]
  for longer in one_rank_more(ranges, top) { tops.append(fitting_tops(ranges, clues, longer)) }
  tops
}

pub data Solved { solution: List<Task>, dead_ends: Int }

// Solves a puzzle, which has to have just one solution, and counts the dead ends on the way.
pub fn solve(ranges: Ranges, clues: [Slot]) -> Solved {
  tops = fitting_tops(ranges, clues, [])
  [solution] = tops.filter(top => top.size == ranges.task_count)
    else panic("a puzzle should have one solution")
  Solved { solution, dead_ends: tops.count(top => top != solution[..top.size]) }
}

pub fn value_of(answer: [Task], name: Int, field: Field) -> Int {
  place = answer.find_where(task => task.name == name) else panic("an answer has every task")
  match field {
    :rank => place + 1
    :period => answer[place].period
    :cost => answer[place].cost
  }
}

pub fn all_values(ranges: Ranges, field: Field) -> List<Int> {
  (low, high): (Int, Int) = match field {
    :rank => (1, ranges.task_count)
    :period => (ranges.min_period, ranges.max_period)
    :cost => (1, ranges.max_cost)
  }

  List.filled_by(high - low + 1, at => low + at)
}

pub fn lists(noted: Note, value: Int) -> Bool { noted.values & (u64(1) << (value - 1)) != 0 }

// True if no note is false of one of the tasks that are listed.
pub fn obeys(top: [Task], notes: [Note]) -> Bool {
  notes.all(
    noted => top.all(task => task.name != noted.name)
      or lists(noted, value_of(top, noted.name, noted.field)) != noted.is_negated
  )
}

// True if some answer that starts with `top` fits the clues and obeys the notes.
pub fn has_answer(ranges: Ranges, clues: [Slot], notes: [Note], top: [Task]) -> Bool {
  if not obeys(top, notes) or first_conflict(clues, top) is not none { return false }
  top.size == ranges.task_count
    or one_rank_more(ranges, top).any(longer => has_answer(ranges, clues, notes, longer))
}

// Lists the values that some answer has while it obeys the notes. A note is about one field, and
// only the ranks depend on each other, so this tries every order but not every answer.
pub fn possible(ranges: Ranges, notes: [Note], name: Int, field: Field) -> List<Int> {
  relevant = notes.filter(noted => noted.field == field)
  if field != :rank {
    return all_values(ranges, field)
      .filter(value => obeys([Task { name, period: value, cost: value }], relevant))
  }

  orders = all_answers(Ranges { ..ranges, max_period: ranges.min_period, max_cost: 1 })
    .filter(order => obeys(order, relevant))
  all_values(ranges, field).filter(rank => orders.any(order => order[rank - 1].name == name))
}

pub fn random_note(edit rng: random.Rng, ranges: Ranges, fields: [Field]) -> Note {
  field = fields[rng.below(fields.size)]
  var in_range = all_values(ranges, field), values: u64 = 0
  rng.shuffle(edit in_range)
  for value in in_range[..rng.between(1, in_range.size)] { values |= u64(1) << (value - 1) }
  Note { name: rng.below(ranges.task_count), field, values, is_negated: rng.below(2) == 0 }
}

test "going down the ranks finds the same solutions as trying every answer" (seed: u64) {
  var rng = random.new(seed)
  ranges = Ranges { task_count: 3, min_period: 3, max_period: 5, max_cost: 2 }
  truth = rng.choice(all_answers(ranges)) else panic("the ranges aren't empty")
  var clues = run(truth)
  for edit clue in clues {
    if rng.below(8) > 0 { clue = :hidden }
  }

  expect fitting_tops(ranges, clues, []).filter(top => top.size == 3) == solutions(ranges, clues)
}
