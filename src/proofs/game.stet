part of game

// A guess starts with a comma or with a task's letter by itself, and no command does.
proof fn start_of_a_line(line: Str) {
  spec words = line.lower_ascii().word_list()
  claim if words.size > 0 and any top: List<Task> { guess.spells(typed_words(line), top) } {
    words[0][0] == ',' or (words[0][0] is 'a'..='e' and (words[0].size == 1 or words[0][1] == ','))
  }

  // A note starts with an n or a comma, and no command that looks at the puzzle does.
  claim if words.size > 0 and typed_words(line).first() == "NOTE".bytes { words[0][0] is 'n' | ',' }

  // The first word starts at the same place, whether the line is read as a command or a guess.
  (lower, upper) = (line.lower_ascii(), line.upper_ascii())
  spaced = upper.replace(",", " ")
  start = lower.word_start(0)
  if start < line.size and line[start] != ',' {
    prove spaced.size == line.size
    prove spaced.word_start(0) == start
  }
}

// Sittings with the same notes give such a line the same reply, whatever their puzzles are. This is
// a function only because a lemma can't make a call that edits.
pub fn notes_give_nothing_away(edit one: Game, edit other: Game, line: Str) -> Bool {
  proved require is_about_notes(line) and identical(one.notes, other.notes)
  claim result and identical(one.notes, other.notes)

  proof start_of_a_line(line)
  one.reply(line) == other.reply(line)
}
