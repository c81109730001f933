// Reads and judges the players' guesses.
import ./parsing { Problem, names, typed_words }
import ./puzzle { Puzzle }
import ./schedule { Task, Tick }
import ./solver { Board, Ranges }

// True if the words are the letter, period and cost of each task in turn, and nothing else.
pub spec fn spells(words: [List<u8>], top: [Task]) -> Bool {
  top.size > 0 and words.size == 3 * top.size and every place in 0..top.size {
    spells_task(words[3 * place], words[3 * place + 1], words[3 * place + 2], top[place])
  }
}

pub spec fn spells_task(letter: [u8], period: [u8], cost: [u8], task: Task) -> Bool {
  names(letter, task.name) and parsed_int(period) == task.period and parsed_int(cost) == task.cost
}

// True if the words really have the fault that the players are told of.
pub spec fn has_problem(words: [List<u8>], ranges: Ranges, problem: Problem) -> Bool {
  if problem == :unreadable and (words.size == 0 or words.size % 3 != 0) { return true }
  any place in 0..words.size / 3 {
    (letter, period, cost) = (words[3 * place], words[3 * place + 1], words[3 * place + 2])
    if problem is :repeated(name) {
      names(letter, name) and any above in 0..place { names(words[3 * above], name) }
    } else {
      task_has_problem(letter, period, cost, ranges, problem)
    }
  }
}

pub spec fn task_has_problem(
  letter: [u8],
  period: [u8],
  cost: [u8],
  ranges: Ranges,
  problem: Problem,
) -> Bool {
  if letter.size != 1 or not letter[0].is_letter() { return problem == :unreadable }
  typed_period = parsed_int(period) else return problem == :unreadable
  typed_cost = parsed_int(cost) else return problem == :unreadable
  match problem {
    :unknown_task => every name in 0..ranges.task_count { not names(letter, name) }
    :out_of_range(name, :period) =>
      names(letter, name) and not (ranges.min_period <= typed_period <= ranges.max_period)
    :out_of_range(name, :cost) => names(letter, name) and not (1 <= typed_cost <= ranges.max_cost)
    :unreadable | :unknown_tick | :repeated(_) | :out_of_range(_, :rank) => false
  }
}

// Reads a line such as "B 7 2, A 10 3", which gives each task's letter, period and cost, from rank
// 1 down. The lower ranks may be left out.
pub fn parse(line: Str, ranges: Ranges) -> List<Task> {
  claim if succeeds { ranges.allow(result) and spells(typed_words(line), result) }

  // Every guess within the ranges is accepted.
  claim every top: List<Task> {
    if ranges.allow(top) and spells(typed_words(line), top) { succeeds }
  }

  claim if fails problem { has_problem(typed_words(line), ranges, problem) }

  normalized = parsing.normalize(line)
  words = normalized.words().list()
  if words.is_empty() { fail Problem.unreadable }

  var tasks = List<Task>()
  for task_words in words.chunks(3) {
    invariant ranges.allow(tasks) and 3 * tasks.size <= words.size
    invariant _rest.remaining() == words[3 * tasks.size..].chunks(3).remaining()
    invariant tasks.is_empty() or spells(typed_words(line)[..3 * tasks.size], tasks)

    spec at = 3 * tasks.size
    prove task_words == words[at..min(at + 3, words.size)]
    prove every top: List<Task> {
      if spells(typed_words(line), top) {
        tasks.size < top.size
          and task_words.size == 3
          and spells_task(task_words[0], task_words[1], task_words[2], top[tasks.size])
      }
    }

    prove every top: List<Task> {
      if spells(typed_words(line), top) {
        every place in 0..tasks.size { tasks[place].name == top[place].name }
      }
    }

    task = parse_task(task_words, ranges)
    if tasks.any(above => above.name == task.name) { fail Problem.repeated(task.name) }
    tasks.push(task)
  }

  tasks
}

fn parse_task(words: [Str], ranges: Ranges) -> Task {
  claim if succeeds {
    words.size == 3 and spells_task(words[0], words[1], words[2], result) and ranges.include(result)
  }

  claim every task: Task {
    if words.size == 3
        and spells_task(words[0], words[1], words[2], task)
        and ranges.include(task) {
      succeeds
    }
  }

  claim if fails problem {
    if words.size == 3 {
      task_has_problem(words[0], words[1], words[2], ranges, problem)
    } else {
      problem == :unreadable
    }
  }

  [letter, period_word, cost_word] = words else fail Problem.unreadable
  typed_name = parsing.parse_name(letter, ranges)
  typed_period = parsing.parse_value(period_word, :period, ranges)
  typed_cost = parsing.parse_value(cost_word, :cost, ranges)

  name = typed_name else fail Problem.unknown_task
  period = typed_period else fail Problem.out_of_range(name, :period)
  cost = typed_cost else fail Problem.out_of_range(name, :cost)
  Task { name, period, cost }
}

pub type Verdict = solved | fits_so_far | contradicts(Tick)

pub fn judge(board: Board, top: [Task]) -> Verdict {
  claim (result is :contradicts(_)) == not board.clues.allows(top)
  claim if result is :contradicts(tick) {
    board.clues.contradicts(top, tick) and board.clues.is_first_to_rule_out(top, tick)
  }

  claim if board.ranges.allow(top) { (result == :solved) == board.is_solution(top) }

  if board.clues.first_conflict(top) is some(tick) { return :contradicts(tick) }
  if top.size == board.ranges.task_count { :solved } else { :fits_so_far }
}

// The hidden tasks are accepted, and any other answer is met with a visible tick at which its
// schedule differs from theirs.
pub proof fn only_the_truth_is_accepted(played: Puzzle, answer: List<Task>) {
  require answer.size == played.board.ranges.task_count and played.board.ranges.allow(answer)
  claim match judge(played.board, answer) {
    :solved => answer == played.hidden
    :fits_so_far => false
    :contradicts(tick) => played.board.clues.at(tick) != :hidden
      and schedule.runner(answer, tick) != schedule.runner(played.hidden, tick)
  }
}

// Players who are on the right track are never sent back.
pub proof fn true_top_ranks_are_never_refused(played: Puzzle, size: Size) {
  require size < played.hidden.size
  claim judge(played.board, played.hidden[..size]) == :fits_so_far

  solver.top_ranks_fit(played.board, played.hidden, size)
}
