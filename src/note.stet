// A note says what one task's rank, period or cost may be.
import ./field { Field }
import ./parsing { Problem, typed_words }
import ./schedule { Length, Name, Task }
import ./solver { Ranges }

// A set of ranks, periods or costs, in which the value v is bit v - 1.
pub type Values = u64

pub fn only(value: Length) -> Values { u64(1) << (value - 1) }

pub fn has(values: Values, value: Length) -> Bool {
  claim result == has_bit(values, value - 1)

  (values >> (value - 1)) & 1 == 1
}

pub fn list_values(values: Values) -> List<Int> {
  var listed = List<Int>()
  for value in 1..=values.bit_width() {
    if has(values, value) { listed.push(value) }
  }

  listed
}

// The task's field is one of the values, or none of them if the note is negated.
pub data Note { name: Name, field: Field, values: Values, is_negated: Bool = false }

pub spec fn Note.is_obeyed_by(self, answer: [Task]) -> Bool {
  every place, task in answer {
    if task.name == @name { has_bit(@values, @field.of(place, task) - 1) != @is_negated }
  }
}

pub fn Note.is_true_of(self, answer: [Task]) -> Bool {
  require answer.size <= schedule.max_tasks
  claim result == @is_obeyed_by(answer)

  for place, task in answer {
    value: Length = match @field {
      :rank => place + 1
      :period => task.period
      :cost => task.cost
    }

    if task.name == @name and has(@values, value) == @is_negated { return false }
  }

  true
}

// True if the words, which are in capitals, say just what the note does.
pub spec fn spells(words: [List<u8>], noted: Note) -> Bool {
  start = 3 + Int(noted.is_negated)
  field_word = match noted.field {
    :rank => "RANK"
    :period => "PERIOD"
    :cost => "COST"
  }

  words.size > start
    and words[0] == "NOTE".bytes
    and parsing.names(words[1], noted.name)
    and words[2] == field_word.bytes
    and (words[3] == "NOT".bytes) == noted.is_negated
    and spells_values(words[start..], noted.values)
}

pub spec fn spells_values(words: [List<u8>], values: Values) -> Bool {
  every word in words { parsed_int(word) is some(value) and 1 <= value <= 64 }
    and every value in 1..65 {
      has_bit(values, value - 1) == any word in words { parsed_int(word) == value }
    }
}

pub spec fn Note.is_within(self, ranges: Ranges) -> Bool {
  @name < ranges.task_count and every value in 1..65 {
    if has_bit(@values, value - 1) { @field.lowest(ranges) <= value <= @field.highest(ranges) }
  }
}

// True if the line is meant as a note, whether or not it's well formed.
pub fn is_note(line: Str) -> Bool { parsing.normalize(line).words().first() == "NOTE" }

// Reads a line such as "note B period not 6 9".
pub fn parse(line: Str, ranges: Ranges) -> Note {
  claim if succeeds {
    spells(typed_words(line), result) and result.is_within(ranges)
  }

  claim every noted: Note {
    if spells(typed_words(line), noted) and noted.is_within(ranges) { succeeds }
  }

  claim if fails problem { problem is :unreadable | :unknown_task | :out_of_range(_, _) }

  normalized = parsing.normalize(line)
  words = normalized.words().list()
  ["NOTE", letter, field_word, fourth, ..] = words else fail Problem.unreadable
  typed_name = parsing.parse_name(letter, ranges)
  field = parse_field(field_word) else fail Problem.unreadable
  is_negated = fourth == "NOT"
  numbers = words[3 + Int(is_negated)..]
  if numbers.is_empty() { fail Problem.unreadable }
  typed_values = parse_values(numbers, field, ranges)

  name = typed_name else fail Problem.unknown_task
  values = typed_values else fail Problem.out_of_range(name, field)
  Note { name, field, values, is_negated }
}

table parse_field(word: Str) -> Field? {
  "RANK"   => :rank
  "PERIOD" => :period
  "COST"   => :cost
  else     => none
}

// Returns none if they're all numbers, but one is out of range.
fn parse_values(words: [Str], field: Field, ranges: Ranges) -> Values? {
  claim succeeds == every word in words { parsed_int(word) is not none }
  claim if succeeds {
    (result is not none) == every word in words {
      parsed_int(word) is some(value) and field.lowest(ranges) <= value <= field.highest(ranges)
    }
  }

  claim if succeeds and result is some(found) {
    every value in 1..65 {
      has_bit(found, value - 1) == any word in words { parsed_int(word) == value }
    }
  }

  var values: Values = 0, are_in_range = true
  for word in words {
    if parsing.parse_value(word, field, ranges) is some(value) {
      values |= only(value)
    } else {
      are_in_range = false
    }
  }

  if are_in_range { values } else { none }
}
