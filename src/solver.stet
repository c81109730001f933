// Finds the task sets that fit a partly hidden timeline.
//
// A task's ticks depend only on the tasks above it. So the search fills in the ranks from the top
// down, and drops a candidate, with all that could go below it, as soon as one clue disagrees.
import ./schedule { Length, Task, Ticks, max_tasks }
import ./timeline { Timeline }

part proofs/solver

pub type TaskCount = Int where 1 <= it <= max_tasks

// Costs start at 1.
pub data Ranges { task_count: TaskCount, min_period: Length, max_period: Length, max_cost: Length }

pub fn Ranges.include(self, task: Task) -> Bool {
  task.name < @task_count and @min_period <= task.period <= @max_period and task.cost <= @max_cost
}

// True if each task is within the ranges, and none has two ranks.
pub fn Ranges.allow(self, top: [Task]) -> Bool {
  every place in 0..top.size {
    @include(top[place]) and every above in 0..place { top[above].name != top[place].name }
  }
}

// All that the players can see.
pub data Board { ranges: Ranges, clues: Timeline }

pub spec fn Board.fits(self, top: [Task]) -> Bool {
  top.size <= @ranges.task_count and @ranges.allow(top) and @clues.allows(top)
}

pub spec fn Board.is_solution(self, answer: [Task]) -> Bool {
  answer.size == @ranges.task_count and @fits(answer)
}

// True if no more than `limit` lists of top ranks start with `top` and fit the clues.
pub spec fn Board.fits_at_most(self, top: [Task], limit: Int) -> Bool {
  every tops: List<List<Task>> {
    if tops.all_distinct(it => it) and every it in tops { @fits(it) and top.is_prefix_of(it) } {
      tops.size <= limit
    }
  }
}

pub fn Board.showing_only(self, ticks: Ticks) -> Board {
  claim result.ranges == @ranges and result.clues.shown == @clues.shown & ticks
  claim every name in 0..max_tasks { result.clues.runs[name] == @clues.runs[name] & ticks }
  claim every tasks: List<Task> {
    if @clues.matches(tasks) { result.clues.matches(tasks) }
  }

  Board { ..self, clues: @clues.hiding(~ticks) }
}

// A step is a list of top ranks that fits the clues, whether or not it leads to a solution. People
// search in the same way, so the steps measure their work as well as the solver's.
pub data Findings { solutions: List<List<Task>>, steps: Int }

// Finds every solution whose highest ranks are `top`, or returns none if that takes more than
// max_steps.
pub fn Board.search(self, top: [Task], max_steps: Int) -> Findings? {
  require top.size <= @ranges.task_count and @ranges.allow(top)
  claim if result is some(found) {
    every answer: List<Task> {
      found.solutions.has(answer) == (@is_solution(answer) and top.is_prefix_of(answer))
    }
  }

  claim if result is some(found) {
    0 <= found.steps <= max(max_steps, 0) and (found.steps > 0) == @fits(top)
  }

  claim if result is some(found) { @fits_at_most(top, found.steps) }

  var findings = Findings { solutions: [], steps: 0 }, placed = copy top
  prove every answer: List<Task> {
    if @fits(answer) and top.is_prefix_of(answer) { @fits(top) }
  } by {
    top_ranks_fit(self, answer, top.size)
  }

  if @clues.first_conflict(top) is not none { return findings }

  free = schedule.left_by(top)
  var visited: ProofOnly<List<List<Task>>> = proof_only([])
  if not @search_below(edit placed, free, max_steps, edit findings, edit visited) { return none }
  prove every tops: List<List<Task>> {
    if tops.all_distinct(it => it) and every it in tops { @fits(it) and top.is_prefix_of(it) } {
      tops.size <= findings.steps
    }
  } by {
    pigeonhole(tops, it => it, visited)
  }

  findings
}

// Returns false if the steps ran out. `visited` lists the steps for the proof, and costs nothing.
fn Board.search_below(
  self,
  edit placed: List<Task>,
  free: Ticks,
  max_steps: Int,
  edit findings: Findings,
  edit visited: ProofOnly<List<List<Task>>>,
) -> Bool {
  proved require @fits(placed) and schedule.is_left_by(free, placed)
  proved require visited.size == findings.steps
  claim visited.size == findings.steps
  claim if result {
    every it: List<Task> {
      if (old visited).has(it) or (@fits(it) and placed.is_prefix_of(it)) { visited.has(it) }
    }
  }

  claim if result {
    placed == old placed and old findings.steps < findings.steps <= max_steps
  }

  claim if result {
    every answer: List<Task> {
      findings.solutions.has(answer)
        == ((old findings).solutions.has(answer)
          or (@is_solution(answer) and placed.is_prefix_of(answer)))
    }
  }

  if findings.steps >= max_steps { return false }
  findings.steps += 1
  visited = proof_only(visited + [placed])
  if placed.size == @ranges.task_count {
    findings.solutions.push(placed)
    return true
  }

  spec top = placed
  spec earlier = findings.solutions
  spec seen = visited
  for name in 0..@ranges.task_count {
    invariant visited.size == findings.steps and @has_visited_to(top, seen, visited, name, 0, 0)

    if placed.any(task => task.name == name) { continue }
    for period in @ranges.min_period..@ranges.max_period + 1 {
      invariant placed == top
        and @has_searched_to(top, earlier, findings.solutions, name, period, 0)
      invariant visited.size == findings.steps
        and @has_visited_to(top, seen, visited, name, period, 0)

      var left = free
      for cost in 1..@ranges.max_cost + 1 {
        invariant placed == top
          and @has_searched_to(top, earlier, findings.solutions, name, period, cost)
        invariant visited.size == findings.steps
          and @has_visited_to(top, seen, visited, name, period, cost)

        // Each cost carries on from the one before, so a candidate takes a single subtraction.
        invariant schedule.is_remainder(left, free, period, cost - 1)

        proof schedule.one_more_tick(left, free, period, cost - 1)
        left = schedule.run_one_tick(left, period)
        task = Task { name, period, cost }
        proof pruning_is_exact(self, top, task, free, left)
        if @clues.conflicts(name, free ^ left) != 0 { continue }

        placed.push(task)
        if not @search_below(edit placed, left, max_steps, edit findings, edit visited) {
          return false
        }

        _ = placed.pop()
      }
    }
  }

  true
}
