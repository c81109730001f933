test "a span has both its ends, in either order, and every tick between" {
  for first in 0..64 {
    expect schedule.list_ticks(parse(["{first}"])) == [first]
    for last in first..64 {
      ticks = parse(["{first}", "{last}"])
      expect every tick in 0..64 { schedule.has(ticks, tick) == (first <= tick <= last) }
      expect parse(["{last}", "{first}"]) == ticks
    }
  }
}

test "a number may have a sign or leading zeros" {
  expect parse([each("+7", "007", "0000000000000000000000007")]) == parse(["7"])
}

test "anything but one or two whole numbers is unreadable, even beside one that's out of range" {
  line = each("", "x", "1.5", "20-24", "20, 24", "12,", "1 2 3", "64 x", "x 64", "64 65 66", "-")
  expect parse(line.words().list()) fails :unreadable
  expect parse(["99999999999999999999x"]) fails :unreadable
}

test "a number outside the timeline is out of range, at either end and at any size" {
  number = each("-1", "64", "99999999999999999999", "-99999999999999999999")
  line = each("{number}", "{number} 3", "3 {number}")
  expect parse(line.words().list()) fails :unknown_tick
}
