// Finds the task sets that fit a partly hidden timeline.
//
// A task's ticks depend only on the tasks above it. So the search fills in the ranks from the top
// down, and drops a candidate, with all that could go below it, as soon as one clue disagrees.
import ./schedule { Length, Task, Ticks, max_tasks }
import ./timeline { Timeline }

pub type TaskCount = Int where 1 <= it <= max_tasks

// Costs start at 1.
pub data Ranges { task_count: TaskCount, min_period: Length, max_period: Length, max_cost: Length }

// All that the players can see.
pub data Board { ranges: Ranges, clues: Timeline }

// A step is a list of top ranks that fits the clues, whether or not it leads to a solution. People
// search in the same way, so the steps measure their work as well as the solver's.
pub data Findings { solutions: List<List<Task>>, steps: Int }

// Finds every solution whose highest ranks are `top`, or returns none if that takes more than
// max_steps.
pub fn Board.search(self, top: [Task], max_steps: Int) -> Findings? {
  var findings = Findings { solutions: [], steps: 0 }, placed = copy top
  if @clues.first_conflict(top) is not none { return findings }

  free = schedule.left_by(top)
  if @search_below(edit placed, free, max_steps, edit findings) { findings } else { none }
}

// `placed` fits the clues, and leaves the ticks in `free`. Returns false if the steps ran out.
fn Board.search_below(
  self,
  edit placed: List<Task>,
  free: Ticks,
  max_steps: Int,
  edit findings: Findings,
) -> Bool {
  if findings.steps >= max_steps { return false }
  findings.steps += 1
  if placed.size == @ranges.task_count {
    findings.solutions.push(placed)
    return true
  }

  for name in 0..@ranges.task_count {
    if placed.any(task => task.name == name) { continue }
    for period in @ranges.min_period..=@ranges.max_period {
      var left = free
      for cost in 1..=@ranges.max_cost {
        left = schedule.run_one_tick(left, period)
        if @clues.conflicts(name, free ^ left) != 0 { continue }

        placed.push(Task { name, period, cost })
        if not @search_below(edit placed, left, max_steps, edit findings) { return false }
        _ = placed.pop()
      }
    }
  }

  true
}
