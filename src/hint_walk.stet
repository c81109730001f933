// The players' way through the hints. Each fact gets two: the ticks to study, and then the fact.
import ./field { Field }
import ./hints { Fact, Hint, Question, Rank }
import ./notebook { Notebook }
import ./puzzle { Puzzle }
import ./schedule { Name, Task }

pub type HintWalk {
  pub readonly last_rank: Rank,
  current: Fact? = Fact.first_of(1),  // This is none after the last rank's hints.
  are_ticks_named: Bool = false,
  given: Set<Fact> = Set(),  // These were told or passed over.
}
  claim if @current is some(fact) { fact.rank <= @last_rank }

// What the players are told next.
pub type Step = where_to_look(Fact, Hint) | answer(Fact, Task) | skipped(Rank) | all_given

pub fn HintWalk.new(last_rank: Rank) -> HintWalk { HintWalk { last_rank } }

// Returns the hint that's due, and moves on.
pub fn HintWalk.next(edit self, played: Puzzle) -> Step {
  require @last_rank == played.board.ranges.task_count

  fact = @current else return @ending()
  hint = hints.find(played, fact)

  // There's nowhere to look for the last rank's task, which is just the one that's left.
  if not @are_ticks_named and hint.evidence != 0 {
    @are_ticks_named = true
    return :where_to_look(fact, hint)
  }

  @finish(fact)
  :answer(fact, hint.task)
}

// Goes to the start of the rank's hints, unless it's among them already.
pub fn HintWalk.skip_to(edit self, rank: Rank) {
  require rank <= @last_rank

  if @current?.rank != rank { @go_to(Fact.first_of(rank)) }
}

// Moves on to the first fact that the notes haven't settled.
pub fn HintWalk.pass_over_settled(edit self, played: Puzzle, notes: Notebook) {
  require @last_rank == played.board.ranges.task_count and notes.ranges == played.board.ranges

  solution = played.solve()
  while @current is some(fact) and is_settled(notes, solution[fact.rank - 1].name, fact.question) {
    @finish(fact)
  }
}

// If a task has one rank left, no other task has that rank, and the reverse holds too.
fn is_settled(notes: Notebook, name: Name, question: Question) -> Bool {
  require name < notes.ranges.task_count

  field: Field = match question {
    :name => :rank
    :period => :period
    :cost => :cost
  }

  notes.possible(name, field).count_ones() == 1
}

// Counts the fact as given, and moves on to the next.
fn HintWalk.finish(edit self, fact: Fact) {
  require fact.rank <= @last_rank

  @given.add(fact)
  @go_to(fact.next(@last_rank))
}

fn HintWalk.go_to(edit self, target: Fact?) {
  require if target is some(fact) { fact.rank <= @last_rank }

  @current = target
  @are_ticks_named = false
}

// Points back to the first rank with a fact not yet given, if there is one.
fn HintWalk.ending(self) -> Step {
  for rank in 1..=@last_rank {
    if Question.all.any(question => not @given.has(Fact { rank, question })) {
      return :skipped(rank)
    }
  }

  :all_given
}
