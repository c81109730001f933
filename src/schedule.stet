// A preemptive priority scheduler that works on all 64 ticks at once.
//
// Each task gets a job at tick 0, and another every period. At each tick, the highest-ranked task
// with work left runs. Work that's still left when the task's next job arrives is dropped.
import masks

part proofs/schedule

pub const tick_count = 64
pub const max_tasks = 5

pub type Tick = Int where 0 <= it < tick_count

// A set of ticks, in which tick t is bit t.
pub type Ticks = u64

pub const all_ticks: Ticks = u64.max_value()

// Players see 0 as A, 1 as B, and so on.
pub type Name = Int where 0 <= it < max_tasks

// A length of time, in ticks.
pub type Length = Int where 1 <= it <= tick_count

// A task's rank is its place in a list, where the highest priority comes first.
pub data Task { name: Name, period: Length, cost: Length }

// The scheduling rule, a tick at a time. The claims say that the masks agree with it.
pub spec fn runner(tasks: [Task], tick: Int) -> Name? {
  decreases (tasks.size, 0)

  lowest = tasks.last() else return none
  above = tasks[..tasks.size - 1]
  if runner(above, tick) is some(name) { return name }
  if idle_this_period(above, lowest.period, tick) < lowest.cost { lowest.name } else { none }
}

// Counts the earlier ticks of this tick's period at which none of the tasks ran.
pub spec fn idle_this_period(tasks: [Task], period: Length, tick: Int) -> Int {
  decreases (tasks.size, max(tick, 0))

  if tick <= 0 or tick % period == 0 { return 0 }
  idle_this_period(tasks, period, tick - 1) + Int(runner(tasks, tick - 1) is none)
}

// True if the ranks above leave this task its cost in each period that ends within the timeline.
pub spec fn has_time_for(above: [Task], task: Task) -> Bool {
  every last in 0..64 {
    if (last + 1) % task.period == 0 {
      idle_this_period(above, task.period, last) + Int(runner(above, last) is none) >= task.cost
    }
  }
}

pub spec fn drops_no_work(tasks: [Task]) -> Bool {
  every place, task in tasks { has_time_for(tasks[..place], task) }
}

pub spec fn is_left_by(free: Ticks, tasks: [Task]) -> Bool {
  every tick in 0..64 { has_bit(free, tick) == (runner(tasks, tick) is none) }
}

pub spec fn is_left_until(free: Ticks, tasks: [Task], end: Int) -> Bool {
  every tick in 0..end { has_bit(free, tick) == (runner(tasks, tick) is none) }
}

// True if `left` is `free` without the first `cost` ticks of each period.
pub spec fn is_remainder(left: Ticks, free: Ticks, period: Length, cost: Int) -> Bool {
  every tick in 0..64 {
    has_bit(left, tick) == (has_bit(free, tick) and free_this_period(free, period, tick) >= cost)
  }
}

pub spec fn free_this_period(free: Ticks, period: Length, tick: Int) -> Int {
  claim result >= 0

  if tick <= 0 or tick % period == 0 { return 0 }
  free_this_period(free, period, tick - 1) + Int(has_bit(free, tick - 1))
}

// Returns the ticks that are still free once the task has taken its share of them.
pub fn Task.leaves(self, free: Ticks) -> Ticks {
  claim is_remainder(result, free, @period, @cost)

  var left = free
  for done in 0..@cost {
    proof one_more_tick(left, free, @period, done)
    left = run_one_tick(left, @period)
  }

  left
}

// Returns the ticks at which none of the tasks runs.
pub fn left_by(tasks: [Task]) -> Ticks {
  claim is_left_by(result, tasks)

  var free = all_ticks
  for place, task in tasks {
    left = task.leaves(free)
    proof one_more_task(tasks[..place + 1], free, left)
    free = left
  }

  free
}

// Returns false if any work is dropped. A job may still be cut off by the end of the timeline.
pub fn finishes_every_job(tasks: [Task]) -> Bool {
  claim if result { drops_no_work(tasks) }

  var free = all_ticks
  for place, task in tasks {
    // The ranks above have all had their time, and `free` is what they left.
    invariant is_left_by(free, tasks[..place]) and drops_no_work(tasks[..place])

    left = task.leaves(free)
    whole_periods = all_ticks >> (tick_count % task.period)
    work_done = ((free ^ left) & whole_periods).count_ones()
    if work_done < tick_count / task.period * task.cost { return false }
    proof all_work_means_every_job(tasks[..place], task, free, left)
    proof one_more_task(tasks[..place + 1], free, left)
    free = left
  }

  true
}

// Gives every job of a task one more tick, by removing the first free tick of each period.
pub fn run_one_tick(free: Ticks, period: Length) -> Ticks {
  remove_first_of_each(free, period_starts[period - 1])
}

// This is `x & (x - 1)` on all of the periods side by side. Setting the last bit of each one stops
// its borrow from reaching the next.
fn remove_first_of_each(free: Ticks, starts: Ticks) -> Ticks {
  ends = (starts >> 1) | (1 << 63)
  free & ((free | ends) -% starts)
}

const period_starts: List<Ticks> = List.filled_by(tick_count, i => multiples_of(i + 1))

fn multiples_of(period: Length) -> Ticks {
  claim every tick in 0..64 { has_bit(result, tick) == (tick % period == 0) }

  masks.bitmask_x64(tick => tick % period == 0)
}

pub fn only(tick: Tick) -> Ticks { u64(1) << tick }

pub fn has(ticks: Ticks, tick: Tick) -> Bool { (ticks >> tick) & 1 == 1 }

pub fn list_ticks(ticks: Ticks) -> List<Tick> {
  claim every tick in 0..64 { result.has(tick) == has_bit(ticks, tick) }
  claim every at in 1..result.size { result[at - 1] < result[at] }

  var listed = List<Tick>()
  for tick in 0..tick_count {
    if has(ticks, tick) { listed.push(tick) }
  }

  listed
}
