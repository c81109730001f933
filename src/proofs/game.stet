part of game

// A guess starts with a comma or with a task's letter by itself, and no command does.
proof fn start_of_a_guess(line: Str, top: [Task]) {
  spec words = line.lower_ascii().word_list()
  claim if words.size > 0 and guess.spells(guess.typed_words(line), top) {
    words[0][0] == ',' or (words[0][0] is 'a'..='e' and (words[0].size == 1 or words[0][1] == ','))
  }

  // The first word starts at the same place, whether the line is read as a command or a guess.
  (lower, upper) = (line.lower_ascii(), line.upper_ascii())
  spaced = upper.replace(",", " ")
  start = lower.word_start(0)
  if start < line.size and line[start] != ',' {
    prove spaced.size == line.size
    prove spaced.word_start(0) == start
  }
}
