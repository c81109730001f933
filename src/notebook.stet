// The players' notes. A notebook only knows the ranges, so it can't give a puzzle away.
import ./choices { Choices }
import ./field { Field }
import ./note { Note, Values }
import ./schedule { Length, Name, Task, all_ticks, max_tasks }
import ./solver { Board, Ranges }
import ./timeline { Timeline }

pub data Entry { number: Int, note: Note }

pub spec fn obeys(answer: [Task], entries: [Entry]) -> Bool {
  every entry in entries { entry.note.is_obeyed_by(answer) }
}

// True if it's a whole answer within the ranges, and obeys every note. Ticks play no part.
pub spec fn is_possible(answer: [Task], ranges: Ranges, entries: [Entry]) -> Bool {
  answer.size == ranges.task_count and ranges.allow(answer) and obeys(answer, entries)
}

pub spec fn is_left_open_by(left_open: Choices, entries: [Entry]) -> Bool {
  every answer: List<Task> {
    if answer.size <= max_tasks { left_open.admit(answer) == obeys(answer, entries) }
  }
}

pub type Notebook {
  pub readonly ranges: Ranges,
  pub readonly entries: List<Entry> = [],
  pub readonly last_number: Int = 0,
  left_open: Choices = Choices.new(),
}
  claim is_left_open_by(@left_open, @entries)
  claim any answer: List<Task> { is_possible(answer, @ranges, @entries) }

  // The numbers rise, so none is used twice.
  claim @last_number >= 0 and every at, entry in @entries {
    1 <= entry.number <= @last_number
      and every earlier in 0..at { @entries[earlier].number < entry.number }
  }

pub fn Notebook.new(ranges: Ranges) -> Notebook {
  require ranges.min_period <= ranges.max_period

  spec plainest =
    List.filled_by(ranges.task_count, name => Task { name, period: ranges.min_period, cost: 1 })
  prove is_possible(plainest, ranges, [])
  Notebook { ranges }
}

// A note may leave no answer all by itself, or only together with the other notes.
pub type Conflict = impossible | clashes

pub fn Notebook.add(edit self, noted: Note) -> Entry {
  claim succeeds == any answer: List<Task> {
    is_possible(answer, @ranges, old @entries) and noted.is_obeyed_by(answer)
  }

  // A note that could be true is never called impossible.
  claim (fails :impossible) == not any answer: List<Task> {
    is_possible(answer, @ranges, []) and noted.is_obeyed_by(answer)
  }

  claim if succeeds {
    @entries == old @entries + [result]
      and result.note == noted
      and result.number == old @last_number + 1
      and @last_number == result.number
  } else {
    identical(self, old self)
  }

  if not @has_room_for(noted) {
    if Notebook.new(@ranges).has_room_for(noted) { fail Conflict.clashes }
    fail Conflict.impossible
  }

  @last_number += 1
  entry = Entry { number: @last_number, note: noted }
  @entries.push(entry)
  @left_open = @left_open.obeying(noted)
  entry
}

// Returns false if there's no such note.
pub fn Notebook.erase(edit self, number: Int) -> Bool {
  claim result == (old @entries).any(entry => entry.number == number)
  claim every entry: Entry {
    @entries.has(entry) == ((old @entries).has(entry) and entry.number != number)
  }

  claim @last_number == old @last_number

  at = @entries.find_where(entry => entry.number == number) else return false
  _ = @entries.remove(at)
  @left_open = left_open_by(@entries)
  true
}

pub spec fn Notebook.leaves_possible(self, name: Name, field: Field, value: Int) -> Bool {
  any answer: List<Task> {
    is_possible(answer, @ranges, @entries)
      and any place, task in answer { task.name == name and field.of(place, task) == value }
  }
}

// Returns the values that the task's field has in some answer that obeys every note.
pub fn Notebook.possible(self, name: Name, field: Field) -> Values {
  require name < @ranges.task_count
  claim every value in 1..65 {
    has_bit(result, value - 1) == @leaves_possible(name, field, value)
  }

  var values: Values = 0
  for value in field.lowest(@ranges)..field.highest(@ranges) + 1 {
    invariant every other in 1..65 {
      has_bit(values, other - 1) == (other < value and @leaves_possible(name, field, other))
    }

    if @has_room_for_value(name, field, value) { values |= note.only(value) }
  }

  values
}

fn Notebook.has_room_for_value(self, name: Name, field: Field, value: Length) -> Bool {
  proved require name < @ranges.task_count
  claim result == @leaves_possible(name, field, value)

  noted = Note { name, field, values: note.only(value) }
  prove every answer: List<Task> {
    if is_possible(answer, @ranges, @entries) {
      noted.is_obeyed_by(answer)
        == any place, task in answer { task.name == name and field.of(place, task) == value }
    }
  } by {
    solver.every_task_has_a_rank(@ranges, answer, name)
  }

  @has_room_for(noted)
}

fn Notebook.has_room_for(self, noted: Note) -> Bool {
  claim result == any answer: List<Task> {
    is_possible(answer, @ranges, @entries) and noted.is_obeyed_by(answer)
  }

  blank = Board { ranges: @ranges, clues: Timeline.of([]).hiding(all_ticks) }
  @left_open.obeying(noted).find_answer(blank) is not none
}

pub fn left_open_by(entries: [Entry]) -> Choices {
  claim is_left_open_by(result, entries)

  var left_open = Choices.new()
  for entry in entries { left_open = left_open.obeying(entry.note) }
  left_open
}
