part of game

// A guess starts with a task's letter or a comma, and no command does.
proof fn start_of_a_guess(line: Str, top: [Task]) {
  spec words = line.lower_ascii().word_list()
  claim if words.size > 0 and guess.spells(guess.typed_words(line), top) {
    words[0][0] is 'a'..='e' | ','
  }

  (lower, upper) = (line.lower_ascii(), line.upper_ascii())
  spaced = upper.replace(",", " ")
  start = lower.word_start(0)
  if start < line.size and line[start] != ',' {
    prove every at in 0..line.size { lower[at] == line[at].lower_ascii() }
    prove every at in 0..=start { upper[at] != ',' }
    prove spaced.size == line.size
    prove every at in 0..=start { spaced[at] == upper[at] }
    prove spaced.word_start(0) == start
    prove spaced.word_list()[0][0] == upper[start]
    prove words[0][0] == lower[start]
  }
}
