import ./model
import ./puzzle { Level, Puzzle }

const easy = Level.easy.ranges()

test "case, commas and spacing don't matter" {
  expect parse(each("B 7 2, A 10 3", " b 7 2 a\t10 3 ", "b,7,2,A,10,3,"), easy)
    == [Task { name: 1, period: 7, cost: 2 }, Task { name: 0, period: 10, cost: 3 }]
}

test "a guess outside the ranges is refused" {
  expect parse("D 7 2", easy) fails :unknown_task
  expect parse("B 7 2, B 8 1", easy) fails :repeated(1)
  expect parse(each("A 3 1", "A 11 1", "A -4 1"), easy) fails :out_of_range(0, :period)
  expect parse(each("C 4 0", "C 4 4"), easy) fails :out_of_range(2, :cost)
}

test "a number too long for an Int is out of range like any other" {
  number = each("99999999999999999999", "-99999999999999999999")
  expect parse("A {number} 1", easy) fails :out_of_range(0, :period)
  expect parse("A 4 {number}", easy) fails :out_of_range(0, :cost)
}

test "a line that isn't a guess is refused" {
  line = each("", ",", "B 7", "B 7 2 A", "7 7 2", "AB 7 2", "é 7 2", "B x 2", "B 7 1.5")
  expect parse(line, easy) fails :unreadable
}

test "one answer is accepted, and each of the others contradicts the visible tick that it's given" {
  board = Puzzle.new(:easy, 11).board
  clues = board.clues.slots()
  var accepted = 0
  for answer in model.all_answers(board.ranges) {
    match judge(board, answer) {
      :contradicts(tick) => {
        expect clues[tick] != :hidden and clues[tick] != model.run(answer)[tick]
      }
      :solved => {
        expect model.fits(clues, answer)
        accepted += 1
      }
      :fits_so_far => panic("a whole answer needs a verdict")
    }
  }

  expect accepted == 1
}
