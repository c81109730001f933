// The game's rules, written slowly and plainly. This shares only types with the real code.
import random
import ./schedule { Task }
import ./timeline { Slot }

// Runs the scheduler a tick at a time.
pub fn run(tasks: [Task]) -> List<Slot> {
  var slots = List<Slot>(), work = List.filled(tasks.size, 0)
  for tick in 0..64 {
    for rank, task in tasks {
      if tick % task.period == 0 { work[rank] = task.cost }
    }

    if work.find_where(left => left > 0) is some(rank) {
      work[rank] -= 1
      slots.push(:running(tasks[rank].name))
    } else {
      slots.push(:idle)
    }
  }

  slots
}

pub fn random_tasks(
  edit rng: random.Rng,
  count: Int,
  max_period: Int,
  max_cost: Int,
) -> List<Task> {
  var tasks = List<Task>()
  for name in 0..count {
    tasks.push(Task { name, period: rng.between(1, max_period), cost: rng.between(1, max_cost) })
  }

  rng.shuffle(edit tasks)
  tasks
}
