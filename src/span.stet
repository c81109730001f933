// Reads the ticks that the players ask to uncover.
import masks
import ./schedule { Tick, Ticks }

pub type Fault = malformed | out_of_range

// Reads the words after "reveal": one tick, or the two ends of a span in either order.
pub fn parse(words: [Str]) -> Ticks {
  if not (1 <= words.size <= 2) { fail Fault.malformed }
  ends = (parse_tick(words[0]), parse_tick(words[words.size - 1]))
  (some(one), some(other)) = ends else fail Fault.out_of_range
  masks.bitmask_x64(tick => min(one, other) <= tick <= max(one, other))
}

// Returns none for a number outside the timeline, however many digits it has.
fn parse_tick(word: Str) -> Tick? {
  number = word.parse_int() catch e {
    match e {
      :malformed => fail Fault.malformed
      :too_large => return none
    }
  }

  Tick.of(number)
}
