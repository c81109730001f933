// The parts that guesses, notes and spans are read from: words, task letters and numbers.
//
// A word of the wrong form fails as unreadable, but one that's only out of range gives none. That
// lets a caller check the form of several words before it complains of any one's range.
import ./field { Field }
import ./schedule { Length, Name }
import ./solver { Ranges }

// Why a line is refused.
pub type Problem =
  | unreadable
  | unknown_task
  | unknown_tick
  | repeated(Name)
  | out_of_range(Name, Field)

// Case doesn't matter, and a comma counts as a space. The claims check `normalize` against this, so
// keep the two apart.
pub spec fn typed_words(line: Str) -> [List<u8>] {
  line.upper_ascii().replace(",", " ").word_list()
}

pub spec fn names(letter: [u8], name: Name) -> Bool {
  letter.size == 1 and letter[0] == "ABCDE"[name]
}

// Puts a guess or a note in capitals, with a space for each comma.
pub fn normalize(line: Str) -> Text { line.upper_ascii().replace(",", " ") }

// Reads a task's letter, in capitals.
pub fn parse_name(word: Str, ranges: Ranges) -> Name? {
  if word.size != 1 or not word[0].is_letter() { fail Problem.unreadable }
  name = Int(word[0]) - 'A'
  if 0 <= name < ranges.task_count { name } else { none }
}

pub fn parse_value(word: Str, field: Field, ranges: Ranges) -> Length? {
  value = try parse_number(word)
  if field.lowest(ranges) <= value <= field.highest(ranges) { value } else { none }
}

// A number that's too long for an Int is out of range like any other.
pub fn parse_number(word: Str) -> Int? {
  word.parse_int() catch e {
    match e {
      :malformed => fail Problem.unreadable
      :too_large => return none
    }
  }
}
