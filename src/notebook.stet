// The players' notes. A notebook only knows the ranges, so it can't give a puzzle away.
import ./choices { Choices }
import ./note { Field, Note, Values }
import ./schedule { Name, all_ticks }
import ./solver { Board, Ranges }
import ./timeline { Timeline }

pub data Entry { number: Int, note: Note }

pub type Notebook {
  pub readonly ranges: Ranges,
  pub readonly entries: List<Entry> = [],
  pub readonly last_number: Int = 0,
  left_open: Choices = Choices.new(),
}

pub fn Notebook.new(ranges: Ranges) -> Notebook { Notebook { ranges } }

// Returns none if the note would leave no possible answer.
pub fn Notebook.add(edit self, noted: Note) -> Entry? {
  if not @has_room_for(noted) { return none }
  @last_number += 1
  entry = Entry { number: @last_number, note: noted }
  @entries.push(entry)
  @left_open = @left_open.obeying(noted)
  entry
}

// Returns false if there's no such note.
pub fn Notebook.erase(edit self, number: Int) -> Bool {
  at = @entries.find_where(entry => entry.number == number) else return false
  _ = @entries.remove(at)
  @left_open = left_open_by(@entries)
  true
}

// Returns the values that the task's field has in some answer that obeys every note.
pub fn Notebook.possible(self, name: Name, field: Field) -> Values {
  var values: Values = 0
  for value in field.lowest(@ranges)..field.highest(@ranges) + 1 {
    if @has_room_for(Note { name, field, values: note.only(value) }) { values |= note.only(value) }
  }

  values
}

fn Notebook.has_room_for(self, noted: Note) -> Bool {
  blank = Board { ranges: @ranges, clues: Timeline.of([]).hiding(all_ticks) }
  @left_open.obeying(noted).find_answer(blank) is not none
}

pub fn left_open_by(entries: [Entry]) -> Choices {
  var left_open = Choices.new()
  for entry in entries { left_open = left_open.obeying(entry.note) }
  left_open
}
