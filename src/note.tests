const easy = Ranges { task_count: 3, min_period: 4, max_period: 10, max_cost: 3 }

test "case, commas, order and repeats don't matter in a note" {
  line = each(
    "note B period 6 9",
    "NOTE b Period 9, 6, 9",
    ",note,B,period,6,9,",
    " note\tB period 06 +9",
  )
  expect is_note(line)
  expect parse(line, easy) == Note { name: 1, field: :period, values: only(6) | only(9) }
}

test "a note can be about any field, and can be negated" {
  expect parse("note A rank 3", easy) == Note { name: 0, field: :rank, values: only(3) }
  expect parse("note C cost Not 1", easy)
    == Note { name: 2, field: :cost, values: only(1), is_negated: true }
  expect list_values(parse("note C period 10 4 7", easy).values) == [4, 7, 10]
}

test "only a line whose first word is note is meant as one" {
  expect is_note(each("note", "note to self"))
  expect not is_note(each("", ",", "notes", "noteB period 6", "B 9 3 note"))
}

test "a note's form is checked before its task and its values" {
  line = each(
    "note",
    "note B",
    "note B period",
    "note B period not",
    "note B 9 3",
    "note B size 3",
    "note BB cost 1",
    "note 2 cost 1",
    "note é cost 1",
    "note B not cost 1",
    "note B cost 1 not 2",
    "note B cost not not 1",
    "note B cost 1 or 2",
    "note B cost 1.5",
    "note Z cost x",
    "note B cost 99 x",
    "note B cost 99999999999999999999x",
  )
  expect parse(line, easy) fails :unreadable
}

test "a note's task is checked before its values" {
  expect parse("note {each("D", "z")} cost {each(1, 9)}", easy) fails :unknown_task
}

test "every value of a note has to be in range" {
  start = "note B {each("period", "period not")} 6"
  value = each("3", "11", "0", "-6", "65", "99999999999999999999")
  expect parse("{start} {value} 9", easy) fails :out_of_range(1, :period)
  expect parse("note A cost {each(0, 4)}", easy) fails :out_of_range(0, :cost)
  expect parse("note C rank {each(0, 4)}", easy) fails :out_of_range(2, :rank)
}
