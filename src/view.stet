// Draws puzzles as plain text that fits in 80 columns.
import ./schedule { Name, Task, Tick, Ticks, tick_count }
import ./solver { Board, Ranges }
import ./timeline { Slot, Timeline }

const screen_width = 80
const hanging_indent = "     "
const label_width = 7
const group_size = 10

pub fn letter(name: Name) -> Char {
  claim result == Char("ABCDE"[name])

  Char('A' + u8(name))
}

// A row has a label, and then the ticks in groups of ten, with a space between groups.
pub spec fn column(tick: Tick) -> Int { 7 + tick + tick / 10 }

// True if the line has each of the timeline's ticks in its column, and ends with the last.
pub spec fn draws(line: [u8], timeline: Timeline) -> Bool {
  line.size == column(63) + 1
    and every tick in 0..64 { line[column(tick)] == drawn(timeline.at(tick)) }
}

pub spec fn drawn(slot: Slot) -> u8 {
  match slot {
    :hidden => '.'
    :idle => '-'
    :running(name) => "ABCDE"[name]
  }
}

pub fn sheet(board: Board) -> Text { "{rules(board.ranges)}\n\n{clues(board)}" }

fn rules(ranges: Ranges) -> Text {
  count = ranges.task_count
  """
    {count} tasks, A to {letter(count - 1)}, share one processor. Find each one's
      period, {ranges.min_period} to {ranges.max_period}: it gets a job at tick 0, and another every period
      cost, 1 to {ranges.max_cost}: each job needs that many ticks of running time
      rank, 1 to {count}: no two are the same, and 1 is the highest priority
    At each tick, the highest-priority task with work left runs, even if another is
    halfway through a job. Work still left when a task's next job comes is dropped.
    """
}

// Draws the visible ticks under a ruler.
pub fn shown(board: Board) -> Text { "{ruler()}\n{timeline_row("shown", board.clues)}" }

// Draws the clues, and then lists them so that nobody has to count columns.
fn clues(board: Board) -> Text {
  var lines: List<Text> = [shown(board), ""]
  for name in 0..board.ranges.task_count {
    lines.push("  {letter(name)}  runs at {tick_list(board.clues.runs[name])}")
  }

  idle = board.clues.idle_ticks()
  if idle != 0 { lines.push("  -  nothing runs at {tick_list(idle)}") }
  lines.push("  .  is hidden, and could be any task or none")
  lines.join("\n")
}

// Draws the schedule that a guess makes, under the clues.
pub fn comparison(board: Board, tasks: [Task]) -> Text {
  "{shown(board)}\n{timeline_row("yours", Timeline.of(tasks))}"
}

pub fn pointer(target: Tick) -> Text {
  row("", tick => if tick == target { '^' } else { ' ' })
}

// Draws each task in a lane of its own, so that preemptions show up as gaps.
pub fn solution(board: Board, tasks: [Task]) -> Text {
  timeline = Timeline.of(tasks)
  var lines: List<Text> = [shown(board)]
  for place, task in tasks {
    ticks = timeline.runs[task.name]
    lines.push(row("rank {place + 1}", tick => if schedule.has(ticks, tick) {
      letter(task.name)
    } else {
      ' '
    }))
  }

  lines.push("")
  for place, task in tasks {
    lines.push(
      "  {letter(task.name)}  has rank {place + 1}, period {task.period} and cost {task.cost}"
    )
  }

  lines.join("\n")
}

fn ruler() -> Text {
  var tens = "tick".pad_end(label_width)
  for tick in 0..tick_count by group_size { tens.add("{tick}".pad_end(group_size + 1)) }
  "{tens.trim_end()}\n{row("", tick => Char('0' + u8(tick % group_size)))}"
}

fn timeline_row(label: Str, timeline: Timeline) -> Text {
  proved require label.size <= label_width and label.is_ascii()
  claim draws(result, timeline)

  row(label, tick => symbol(timeline.at(tick)))
}

fn row(label: Str, cell: fn(Tick) -> Char) -> Text {
  spec is_plain = label.size <= label_width
    and label.is_ascii()
    and every tick in 0..64 { cell(tick) is '!'..='~' }
  claim if is_plain {
    result.size == column(63) + 1
      and every tick in 0..64 { result[column(tick)] == Int(cell(tick)) }
  }

  var line = label.pad_end(label_width)
  for tick in 0..tick_count {
    invariant if is_plain {
      line.size == (if tick == 0 { label_width } else { column(tick - 1) + 1 })
        and every done in 0..tick { line[column(done)] == Int(cell(done)) }
    }

    if tick > 0 and tick % group_size == 0 { line.push(' ') }
    line.push_char(cell(tick))
  }

  line.trim_end()
}

fn symbol(slot: Slot) -> Char {
  match slot {
    :hidden => '.'
    :idle => '-'
    :running(name) => letter(name)
  }
}

// Splits the text into lines, and breaks each that's too wide at the last space that it can. All
// that the game prints is ASCII, so a byte is a column.
pub fn screen_lines(text: Str) -> List<Text> {
  claim every line in result { line.size <= 80 }

  var lines = List<Text>()
  for line in text.split('\n') {
    var indent: Str = "", rest = line
    while indent.size + rest.size > screen_width {
      space = rest.bytes[..screen_width - indent.size + 1].find_last(' ')
        else panic("no word is as wide as the screen")
      lines.push(indent + rest[..space])
      indent = hanging_indent
      rest = rest[space + 1..]
    }

    lines.push(indent + rest)
  }

  lines
}

// Returns a phrase such as "ticks 3, 17 and 20".
pub fn tick_list(ticks: Ticks) -> Text {
  numbers = schedule.list_ticks(ticks).map(tick => "{tick}")
  noun = if numbers.size == 1 { "tick" } else { "ticks" }
  "{noun} {series(numbers, "and")}"
}

pub fn series(take items: List<Text>, conjunction: Str) -> Text {
  last = items.pop() else panic("there's nothing to list")
  if items.is_empty() { last } else { "{items.join(", ")} {conjunction} {last}" }
}

expect tick_list(0b100) == "tick 2"
expect tick_list(0b1011) == "ticks 0, 1 and 3"

test "a line that was broken is broken again, with its indent counted" {
  (first, second) = ("a".repeat(80), "b".repeat(73))
  expect screen_lines("{first} {second} c") == [first, "     {second} c"]
  expect screen_lines("{first} {second} cc d\n") == [first, "     {second}", "     cc d", ""]
}
