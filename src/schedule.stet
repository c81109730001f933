// A preemptive priority scheduler that works on all 64 ticks at once.
//
// Each task gets a job at tick 0, and another every period. At each tick, the highest-ranked task
// with work left runs. Work that's still left when the task's next job arrives is dropped.

pub const tick_count = 64
pub const max_tasks = 5

pub type Tick = Int where 0 <= it < tick_count

// A set of ticks, in which tick t is bit t.
pub type Ticks = u64

pub const all_ticks: Ticks = u64.max_value()

// Players see 0 as A, 1 as B, and so on.
pub type Name = Int where 0 <= it < max_tasks

// A length of time, in ticks.
pub type Length = Int where 1 <= it <= tick_count

// A task's rank is its place in a list, where the highest priority comes first.
pub data Task { name: Name, period: Length, cost: Length }

// Returns the ticks that are still free once the task has taken its share of them.
pub fn Task.leaves(self, free: Ticks) -> Ticks {
  var left = free
  for _ in 0..@cost { left = run_one_tick(left, @period) }
  left
}

// Returns the ticks at which none of the tasks runs.
pub fn left_by(tasks: [Task]) -> Ticks {
  var free = all_ticks
  for task in tasks { free = task.leaves(free) }
  free
}

// Returns false if any work is dropped. A job may still be cut off by the end of the timeline.
pub fn finishes_every_job(tasks: [Task]) -> Bool {
  var free = all_ticks
  for task in tasks {
    left = task.leaves(free)
    whole_periods = all_ticks >> (tick_count % task.period)
    work_done = ((free ^ left) & whole_periods).count_ones()
    if work_done < tick_count / task.period * task.cost { return false }
    free = left
  }

  true
}

// Gives every job of a task one more tick, by removing the first free tick of each period.
//
// This is `x & (x - 1)` on all of the periods side by side. Setting the last bit of each one stops
// its borrow from reaching the next.
pub fn run_one_tick(free: Ticks, period: Length) -> Ticks {
  starts = period_starts[period - 1]
  ends = (starts >> 1) | (1 << 63)
  free & ((free | ends) -% starts)
}

const period_starts: List<Ticks> = List.filled_by(tick_count, i => multiples_of(i + 1))

fn multiples_of(period: Length) -> Ticks {
  var ticks: Ticks = 0
  for tick in 0..tick_count by period { ticks |= only(tick) }
  ticks
}

pub fn only(tick: Tick) -> Ticks { u64(1) << tick }

pub fn has(ticks: Ticks, tick: Tick) -> Bool { (ticks >> tick) & 1 == 1 }

pub fn list_ticks(ticks: Ticks) -> List<Tick> {
  var listed = List<Tick>()
  for tick in 0..tick_count {
    if has(ticks, tick) { listed.push(tick) }
  }

  listed
}
