// The game's rules, written slowly and plainly. This shares only types with the real code.
import random
import ./schedule { Task }
import ./solver { Ranges }
import ./timeline { Slot }

// Runs the scheduler a tick at a time.
pub fn run(tasks: [Task]) -> List<Slot> {
  var slots = List<Slot>(), work = List.filled(tasks.size, 0)
  for tick in 0..64 {
    for rank, task in tasks {
      if tick % task.period == 0 { work[rank] = task.cost }
    }

    if work.find_where(left => left > 0) is some(rank) {
      work[rank] -= 1
      slots.push(:running(tasks[rank].name))
    } else {
      slots.push(:idle)
    }
  }

  slots
}

pub fn random_tasks(
  edit rng: random.Rng,
  count: Int,
  max_period: Int,
  max_cost: Int,
) -> List<Task> {
  var tasks = List<Task>()
  for name in 0..count {
    tasks.push(Task { name, period: rng.between(1, max_period), cost: rng.between(1, max_cost) })
  }

  rng.shuffle(edit tasks)
  tasks
}

// Lists every way to rank the tasks and give them periods and costs.
pub fn all_answers(ranges: Ranges) -> List<List<Task>> {
  var answers: List<List<Task>> = [[]]
  for _ in 0..ranges.task_count {
    var longer = List<List<Task>>()
    for answer in answers {
      for name in 0..ranges.task_count {
        if answer.any(task => task.name == name) { continue }
        for period in ranges.min_period..=ranges.max_period {
          for cost in 1..=ranges.max_cost { longer.push(answer + [Task { name, period, cost }]) }
        }
      }
    }

    answers = longer
  }

  answers
}

pub fn fits(clues: [Slot], answer: [Task]) -> Bool {
  for tick, slot in run(answer) {
    if clues[tick] != :hidden and clues[tick] != slot { return false }
  }

  true
}

pub fn solutions(ranges: Ranges, clues: [Slot]) -> List<List<Task>> {
  all_answers(ranges).filter(answer => fits(clues, answer))
}
