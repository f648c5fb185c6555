// Carries on with a long repeat, after a copy of the largest size or a few bytes that differ.
//
// The chains often can't find its source again: most positions in a long copy are never linked, and
// a search only tries the nearest few. So the matcher keeps the distance, and tries that too.

must not panic

import masks
import ./chains { Match, common_size, row_size }
import ./format { max_copy, max_distance, min_copy }

// A repeat is only resumed where a whole word is the same.
const min_size = 8

// A copy counts as a run if it has only one byte, over and over, from this far in.
const run_start = 7

// A copy of the largest size may have more to come. But a run isn't kept, since it costs less to
// copy from nearby.
pub inline fn is_worth_keeping(taken: Match, input: [u8], at: Size) -> Bool {
  require at + taken.size <= input.size

  if taken.size < max_copy or taken.distance == 1 { return false }
  rest = max_copy - run_start - 1
  common_size(input, at + run_start, at + run_start + 1, rest) < rest
}

// Has a bit for this position and the 16 after it. None whose bit is clear resumes the repeat.
pub inline fn flags_from(input: [u8], at: Size, distance: Size) -> u32 {
  require distance <= at

  if at + row_size > input.size { return u32.max_value() }

  // Each bit comes to stand for two bytes in a row, then four, and then eight.
  var same = masks.bitmask_x32(k => input[at + k] == input[at - distance + k])
  same &= same >> 1
  same &= same >> 2
  same & (same >> 4)
}

// Returns the copy from this far back if it's longer than what was found, or as long and nearer.
pub inline fn better_of(found: Match, input: [u8], at: Size, distance: Size) -> Match {
  require 1 <= distance <= min(at, max_distance)
  claim result == found or (result.size >= min_copy and result.is_at(input, at))

  if at + min_size > input.size or input.load_le64(at) != input.load_le64(at - distance) {
    return found
  }

  if found.size == max_copy and found.distance <= distance { return found }
  size = common_size(input, at - distance, at, min(max_copy, input.size - at))
  is_better = size > found.size or (size == found.size and distance < found.distance)
  if is_better { Match { size, distance } } else { found }
}
