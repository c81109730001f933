// What a processor does at each tick, with some of the ticks perhaps hidden.
import masks
import ./schedule { Name, Task, Tick, Ticks, all_ticks, has, max_tasks, runner, tick_count }

pub type Slot = hidden | idle | running(Name)

// runs[name] has the shown ticks at which that task runs. Nothing is kept about a hidden tick.
pub type Timeline { pub readonly shown: Ticks, pub readonly runs: [Ticks; max_tasks] }
  claim every name in 0..max_tasks {
    every tick in 0..64 {
      if has_bit(@runs[name], tick) {
        has_bit(@shown, tick)
          and every other in 0..max_tasks { other == name or not has_bit(@runs[other], tick) }
      }
    }
  }

// True if the tick is shown, and the tasks' schedule has something else there.
pub spec fn Timeline.contradicts(self, tasks: [Task], tick: Int) -> Bool {
  has_bit(@shown, tick) and any name in 0..max_tasks { @is_wrong_about(name, tasks, tick) }
}

// True if the tick is shown, and either it or the tasks' schedule has this task, but not both.
pub spec fn Timeline.is_wrong_about(self, name: Name, tasks: [Task], tick: Int) -> Bool {
  has_bit(@shown, tick) and has_bit(@runs[name], tick) != (runner(tasks, tick) == name)
}

// A tick that shows a task which isn't listed may yet be explained by a lower rank.
pub spec fn Timeline.rules_out(self, top: [Task], tick: Int) -> Bool {
  any task in top { @is_wrong_about(task.name, top, tick) }
}

pub spec fn Timeline.is_first_to_rule_out(self, top: [Task], tick: Int) -> Bool {
  @rules_out(top, tick) and every earlier in 0..tick { not @rules_out(top, earlier) }
}

pub spec fn Timeline.allows(self, top: [Task]) -> Bool {
  every tick in 0..64 { not @rules_out(top, tick) }
}

pub spec fn Timeline.matches(self, tasks: [Task]) -> Bool {
  every tick in 0..64 { not @contradicts(tasks, tick) }
}

// Runs the tasks, which are listed from the highest priority down.
pub fn Timeline.of(tasks: [Task]) -> Timeline {
  claim result.shown == all_ticks and result.matches(tasks)

  var runs = [u64(0); max_tasks], free = all_ticks
  for place, task in tasks {
    invariant every name in 0..max_tasks {
      every tick in 0..64 {
        has_bit(runs[name], tick) == (runner(tasks[..place], tick) == name)
      }
    }

    left = task.leaves(free)
    proof schedule.one_more_task(tasks[..place + 1], free, left)
    runs[task.name] |= free ^ left
    free = left
  }

  Timeline { shown: all_ticks, runs }
}

pub fn Timeline.at(self, tick: Tick) -> Slot {
  claim (result == :hidden) == not has_bit(@shown, tick)
  claim every name in 0..max_tasks { (result == :running(name)) == has_bit(@runs[name], tick) }

  if not has(@shown, tick) { return :hidden }
  for name in 0..max_tasks {
    if has(@runs[name], tick) { return :running(name) }
  }

  :idle
}

pub fn Timeline.slots(self) -> List<Slot> { List.filled_by(tick_count, tick => @at(tick)) }

pub fn Timeline.idle_ticks(self) -> Ticks {
  claim every tick in 0..64 { has_bit(result, tick) == (@at(tick) == :idle) }

  var idle = @shown
  for ticks in @runs { idle &= ~ticks }
  idle
}

pub fn Timeline.hiding(self, ticks: Ticks) -> Timeline {
  claim result.shown == @shown & ~ticks
  claim every name in 0..max_tasks { result.runs[name] == @runs[name] & ~ticks }
  claim every tasks: List<Task> {
    if @matches(tasks) { result.matches(tasks) }
  }

  var runs = @runs
  for name in 0..max_tasks { runs[name] &= ~ticks }
  Timeline { shown: @shown & ~ticks, runs }
}

// Returns the shown ticks that would be wrong if the named task ran at just the given ticks.
pub fn Timeline.conflicts(self, name: Name, ticks: Ticks) -> Ticks {
  claim every tick in 0..64 {
    has_bit(result, tick)
      == (has_bit(@shown, tick) and has_bit(@runs[name], tick) != has_bit(ticks, tick))
  }

  (ticks & @shown) ^ @runs[name]
}

// Returns the earliest shown tick at which these top ranks are wrong about one of their own tasks.
pub fn Timeline.first_conflict(self, top: [Task]) -> Tick? {
  claim (result is none) == @allows(top)
  claim if result is some(tick) { @is_first_to_rule_out(top, tick) }

  proposed = Timeline.of(top)
  var wrong: Ticks = 0
  for place, task in top {
    invariant every tick in 0..64 {
      has_bit(wrong, tick) == any above in 0..place { @is_wrong_about(top[above].name, top, tick) }
    }

    wrong |= @conflicts(task.name, proposed.runs[task.name])
  }

  Tick.of(masks.first_set_bit(wrong))
}
