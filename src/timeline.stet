// What a processor does at each tick, with some of the ticks perhaps hidden.
import ./schedule { Name, Task, Tick, Ticks, all_ticks, has, max_tasks, tick_count }

pub type Slot = hidden | idle | running(Name)

// runs[name] has the shown ticks at which that task runs. Nothing is kept about a hidden tick.
pub type Timeline { pub readonly shown: Ticks, pub readonly runs: [Ticks; max_tasks] }

// Runs the tasks, which are listed from the highest priority down.
pub fn Timeline.of(tasks: [Task]) -> Timeline {
  var runs = [u64(0); max_tasks], free = all_ticks
  for task in tasks {
    left = task.leaves(free)
    runs[task.name] |= free ^ left
    free = left
  }

  Timeline { shown: all_ticks, runs }
}

pub fn Timeline.at(self, tick: Tick) -> Slot {
  if not has(@shown, tick) { return :hidden }
  for name in 0..max_tasks {
    if has(@runs[name], tick) { return :running(name) }
  }

  :idle
}

pub fn Timeline.slots(self) -> List<Slot> { List.filled_by(tick_count, tick => @at(tick)) }

pub fn Timeline.idle_ticks(self) -> Ticks {
  var idle = @shown
  for ticks in @runs { idle &= ~ticks }
  idle
}

pub fn Timeline.hiding(self, ticks: Ticks) -> Timeline {
  var runs = @runs
  for name in 0..max_tasks { runs[name] &= ~ticks }
  Timeline { shown: @shown & ~ticks, runs }
}

// Returns the shown ticks that would be wrong if the named task ran at just the given ticks.
pub fn Timeline.conflicts(self, name: Name, ticks: Ticks) -> Ticks {
  (ticks & @shown) ^ @runs[name]
}

// Returns the earliest shown tick that rules out these tasks as the top ranks.
pub fn Timeline.first_conflict(self, top: [Task]) -> Tick? {
  proposed = Timeline.of(top)
  var wrong: Ticks = 0
  for task in top { wrong |= @conflicts(task.name, proposed.runs[task.name]) }
  Tick.of(wrong.trailing_zeros())
}
