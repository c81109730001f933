// Reads what the game prints, as a player would. This shares only types with the real code.
import ./model
import ./note { Note }
import ./schedule { Task }
import ./solver { Ranges }
import ./timeline { Slot }

const letters = "ABCDE"

pub fn letter(name: Int) -> Text { letters[name..name + 1] }

// Writes a guess as a player would type it.
pub fn typed(tasks: [Task]) -> Text {
  tasks.map(task => "{letter(task.name)} {task.period} {task.cost}").join(", ")
}

pub fn typed_note(noted: Note, limits: Ranges) -> Text {
  var line = "note {letter(noted.name)} {noted.field.name}"
  if noted.is_negated { line.add(" not") }
  for value in model.all_values(limits, noted.field) {
    if model.lists(noted, value) { line.add(" {value}") }
  }

  line
}

pub fn line_after(output: Str, prefix: Str) -> Text {
  line = output.lines().first_where(it => it.starts_with(prefix)) else panic("a line is missing")
  line.trim_prefix(prefix)
}

pub fn numbers(text: Str) -> List<Int> {
  text.words().filter_map(word => word.trim_chars(ascii_set(",.")).to_int())
}

pub fn ranges(sheet: Str) -> Ranges {
  (min_period, max_period) = range(sheet, "period")
  (min_cost, max_cost) = range(sheet, "cost")
  (best_rank, task_count) = range(sheet, "rank")
  expect min_cost == 1 and best_rank == 1
  expect sheet.contains("{task_count} tasks, A to {letter(task_count - 1)}, share one processor.")
  Ranges { task_count, min_period, max_period, max_cost }
}

fn range(sheet: Str, label: Str) -> (Int, Int) {
  [low, high] = numbers(line_after(sheet, "  {label}, ").cut(':').0) else panic("not a range")
  (low, high)
}

// Returns what a line has under each tick of the ruler, which has to count from 0 to 63.
pub fn under_ruler(output: Str, line: Str) -> List<u8> {
  lines = output.lines()
  at = lines.find_where(it => it.starts_with("tick ")) else panic("the ruler is missing")
  var cells = List<u8>(), tens = 0
  for column, digit in lines[at + 1].bytes {
    if digit == ' ' { continue }
    if digit == '0' { tens = numbers(lines[at][column..])[0] }
    expect tens + Int(digit - '0') == cells.size
    cells.push(line.get(column) else ' ')
  }

  expect cells.size == 64 and line.size <= lines[at + 1].size
  cells
}

pub fn row(output: Str, label: Str) -> List<u8> {
  under_ruler(output, label + line_after(output, label))
}

pub fn timeline(output: Str, label: Str) -> List<Slot> {
  row(output, label).map(symbol => match symbol {
    '.' => Slot.hidden
    '-' => Slot.idle
    else => Slot.running(letters.find(symbol) else panic("not a task's letter"))
  })
}

// Rebuilds the timeline from the list of clues that's printed under it.
pub fn listed_clues(sheet: Str) -> List<Slot> {
  var clues = List.filled(64, Slot.hidden)
  for line in sheet.lines() {
    (subject, some(ticks)) = line.cut_text(" runs at ") else continue
    slot: Slot = match subject.words().list() {
      ["-", "nothing"] => :idle
      [task] => :running(letters.find_bytes(task) else panic("not a task's letter"))
      else => panic("not a clue")
    }

    for tick in numbers(ticks) {
      expect clues[tick] == :hidden
      clues[tick] = slot
    }
  }

  clues
}
