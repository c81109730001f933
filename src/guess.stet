// Reads and judges the players' guesses.
import ./puzzle { Puzzle }
import ./schedule { Name, Task, Tick }
import ./solver { Board, Ranges }

pub type Problem = unreadable | unknown_task | repeated(Name) | bad_period(Name) | bad_cost(Name)

// Reads a line such as "B 7 2, A 10 3", which gives each task's letter, period and cost, from rank
// 1 down. The lower ranks may be left out.
pub fn parse(line: Str, ranges: Ranges) -> List<Task> {
  claim if succeeds { ranges.allow(result) }

  spaced = line.upper_ascii().replace(",", " ")
  words = spaced.words().list()
  if words.is_empty() { fail Problem.unreadable }

  var tasks = List<Task>()
  for task_words in words.chunks(3) {
    task = parse_task(task_words, ranges)
    if tasks.any(above => above.name == task.name) { fail Problem.repeated(task.name) }
    tasks.push(task)
  }

  tasks
}

fn parse_task(words: [Str], ranges: Ranges) -> Task {
  [letter, period_word, cost_word] = words else fail Problem.unreadable
  if letter.size != 1 or not letter[0].is_letter() { fail Problem.unreadable }
  period = period_word.to_int() else fail Problem.unreadable
  cost = cost_word.to_int() else fail Problem.unreadable

  name = Int(letter[0]) - 'A'
  if not (0 <= name < ranges.task_count) { fail Problem.unknown_task }
  if not (ranges.min_period <= period <= ranges.max_period) { fail Problem.bad_period(name) }
  if not (1 <= cost <= ranges.max_cost) { fail Problem.bad_cost(name) }
  Task { name, period, cost }
}

pub type Verdict = solved | fits_so_far | contradicts(Tick)

pub fn judge(board: Board, top: [Task]) -> Verdict {
  claim (result is :contradicts(_)) == not board.clues.allows(top)
  claim if result is :contradicts(tick) { board.clues.contradicts(top, tick) }
  claim if board.ranges.allow(top) { (result == :solved) == board.is_solution(top) }

  if board.clues.first_conflict(top) is some(tick) { return :contradicts(tick) }
  if top.size == board.ranges.task_count { :solved } else { :fits_so_far }
}

// The hidden tasks are accepted, and any other answer is met with a visible tick at which its
// schedule differs from theirs.
pub proof fn only_the_truth_is_accepted(played: Puzzle, answer: List<Task>) {
  require answer.size == played.board.ranges.task_count and played.board.ranges.allow(answer)
  claim match judge(played.board, answer) {
    :solved => answer == played.hidden
    :fits_so_far => false
    :contradicts(tick) => played.board.clues.at(tick) != :hidden
      and schedule.runner(answer, tick) != schedule.runner(played.hidden, tick)
  }
}
