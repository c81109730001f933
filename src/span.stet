// Reads the ticks that the players ask to uncover.
import masks
import ./parsing { Problem }
import ./schedule { Tick, Ticks }

pub spec fn is_well_formed(words: [List<u8>]) -> Bool {
  1 <= words.size <= 2 and every word in words { parsed_int(word) is not none }
}

// True if the words are one or two ticks, and this is one of them or lies between them.
pub spec fn includes(words: [List<u8>], tick: Int) -> Bool {
  words.size <= 2
    and every word in words { parsed_int(word) is some(end) and 0 <= end <= 63 }
    and any word in words { parsed_int(word) is some(end) and end <= tick }
    and any word in words { parsed_int(word) is some(end) and end >= tick }
}

pub spec fn ticks_of(words: [List<u8>]) -> Ticks {
  claim every tick in 0..64 { has_bit(result, tick) == includes(words, tick) }

  masks.bitmask_x64(tick => includes(words, tick))
}

// Reads the words after "reveal": one tick, or the two ends of a span in either order.
pub fn parse(words: [Str]) -> Ticks {
  claim (fails :unreadable) == not is_well_formed(words)
  claim if fails problem { problem is :unreadable | :unknown_tick }
  claim if succeeds { result == ticks_of(words) and result != 0 } else { ticks_of(words) == 0 }

  if not (1 <= words.size <= 2) { fail Problem.unreadable }
  ends = (parse_tick(words[0]), parse_tick(words[words.size - 1]))
  (some(one), some(other)) = ends else fail Problem.unknown_tick
  masks.bitmask_x64(tick => min(one, other) <= tick <= max(one, other))
}

fn parse_tick(word: Str) -> Tick? { Tick.of(try parsing.parse_number(word)) }
