import random
import ./model
import ./solver { Ranges }
import ./timeline { Timeline }

const small = Ranges { task_count: 3, min_period: 3, max_period: 5, max_cost: 2 }

// The tasks behind the clues may be out of range, or overload the processor.
test "it finds an answer just when one fits the clues and obeys the notes" (seed: u64) {
  var rng = random.new(seed), hidden = all_ticks
  for _ in 0..each(0, 1, 2, 6) { hidden &= ~schedule.only(rng.below(64)) }
  clues = Timeline.of(model.random_tasks(edit rng, 3, 5, 2)).hiding(hidden)

  var choices = Choices.new(), answers = model.solutions(small, clues.slots())
  while choices.find_answer(Board { ranges: small, clues }) is some(found) {
    expect answers.has(found)
    noted = model.random_note(edit rng, small, Field.all)
    choices = choices.obeying(noted)
    answers.retain(answer => model.obeys(answer, [noted]))
  }

  expect answers.is_empty()
}
