part of schedule

// The ticks that the subtraction's borrow doesn't reach, since an earlier free tick has stopped it.
spec fn after_first(free: Ticks, starts: Ticks) -> Ticks {
  guarded = free | (starts >> 1) | (u64(1) << 63)
  ~(guarded ^ (guarded -% starts))
}

proof fn borrows_stay_in_their_periods(free: Ticks, starts: Ticks) {
  require has_bit(starts, 0)
  claim every tick in 0..64 {
    has_bit(after_first(free, starts), tick)
      == (not has_bit(starts, tick)
        and (has_bit(after_first(free, starts), tick - 1) or has_bit(free, tick - 1)))
  } by bits

  claim every tick in 0..64 {
    has_bit(remove_first_of_each(free, starts), tick)
      == (has_bit(free, tick) and has_bit(after_first(free, starts), tick))
  } by bits
}

proof fn starts_are_multiples(period: Length) {
  claim every tick in 0..64 {
    has_bit(period_starts[period - 1], tick) == (tick % period == 0)
  }
}

proof fn marks_follow_a_free_tick(marks: Ticks, free: Ticks, period: Length, tick: Tick) {
  require every t in 0..64 {
    has_bit(marks, t) == (t % period != 0 and (has_bit(marks, t - 1) or has_bit(free, t - 1)))
  }

  claim has_bit(marks, tick) == (free_this_period(free, period, tick) >= 1)

  if tick > 0 { marks_follow_a_free_tick(marks, free, period, tick - 1) }
}

proof fn remainder_has_fewer(left: Ticks, free: Ticks, period: Length, cost: Int, tick: Tick) {
  require cost >= 0 and is_remainder(left, free, period, cost)
  claim free_this_period(left, period, tick) == max(free_this_period(free, period, tick) - cost, 0)

  if tick > 0 { remainder_has_fewer(left, free, period, cost, tick - 1) }
}

pub proof fn one_more_tick(left: Ticks, free: Ticks, period: Length, cost: Int) {
  require cost >= 0 and is_remainder(left, free, period, cost)
  claim is_remainder(run_one_tick(left, period), free, period, cost + 1)

  starts = period_starts[period - 1]
  starts_are_multiples(period)
  borrows_stay_in_their_periods(left, starts)
  prove every tick in 0..64 {
    has_bit(remove_first_of_each(left, starts), tick)
      == (has_bit(free, tick) and free_this_period(free, period, tick) >= cost + 1)
  } by {
    marks_follow_a_free_tick(after_first(left, starts), left, period, tick)
    remainder_has_fewer(left, free, period, cost, tick)
  }
}

pub proof fn free_is_idle(free: Ticks, tasks: [Task], period: Length, tick: Tick) {
  require is_left_until(free, tasks, tick)
  claim free_this_period(free, period, tick) == idle_this_period(tasks, period, tick)

  if tick > 0 { free_is_idle(free, tasks, period, tick - 1) }
}

// The lowest task runs at just the ticks that it takes from those left by the others.
pub proof fn one_more_task(tasks: [Task], free: Ticks, left: Ticks) {
  require tasks.size > 0 and is_left_by(free, tasks[..tasks.size - 1])
  require is_remainder(left, free, tasks[tasks.size - 1].period, tasks[tasks.size - 1].cost)
  claim is_left_by(left, tasks)

  prove every tick in 0..64 { has_bit(left, tick) == (runner(tasks, tick) is none) } by {
    free_is_idle(free, tasks[..tasks.size - 1], tasks[tasks.size - 1].period, tick)
  }
}

spec fn count_before(ticks: Ticks, end: Int) -> Int {
  if end <= 0 { 0 } else { (ticks & (all_ticks >> u8(64 - min(end, 64)))).count_ones() }
}

proof fn count_one_more(ticks: Ticks, tick: Tick) {
  claim count_before(ticks, tick + 1) == count_before(ticks, tick) + Int(has_bit(ticks, tick))
}

// No job gets more than its cost, so once one has fallen short, the total stays short.
proof fn shortfall_lasts(free: Ticks, left: Ticks, task: Task, last: Tick, end: Int) {
  require 0 <= end <= 64 and is_remainder(left, free, task.period, task.cost)
  require (last + 1) % task.period == 0
  require free_this_period(free, task.period, last) + Int(has_bit(free, last)) < task.cost
  claim count_before(free ^ left, end) + Int(end > last)
    <= end / task.period * task.cost + min(free_this_period(free, task.period, end), task.cost)

  if end > 0 {
    shortfall_lasts(free, left, task, last, end - 1)
    count_one_more(free ^ left, end - 1)
    prove end / task.period == (end - 1) / task.period + Int(end % task.period == 0)
  }
}

proof fn all_work_means_every_job(above: [Task], task: Task, free: Ticks, left: Ticks) {
  require is_left_by(free, above) and is_remainder(left, free, task.period, task.cost)
  require count_before(free ^ left, 64 - 64 % task.period) >= 64 / task.period * task.cost
  claim has_time_for(above, task)

  end = 64 - 64 % task.period
  prove end % task.period == 0 and end / task.period == 64 / task.period
  prove every last in 0..64 {
    if (last + 1) % task.period == 0 {
      idle_this_period(above, task.period, last) + Int(runner(above, last) is none) >= task.cost
    }
  } by {
    free_is_idle(free, above, task.period, last)
    if free_this_period(free, task.period, last) + Int(has_bit(free, last)) < task.cost {
      shortfall_lasts(free, left, task, last, end)
    }
  }
}
