// Carries on with a long repeat, after a copy of the largest size or a few bytes that differ.
//
// The chains often can't find its source again: most positions in a long copy are never linked, and
// a search only tries the nearest few. So the matcher keeps the distance, and tries that too.
//
// Where short runs take turns, a search may never find the repeat at all, since its few tries are
// all spent within one run. So now and then the matcher makes a much deeper one.

must not panic

import masks
import ./chains { Chains, Match, common_size, hashed_bytes, row_size }
import ./format { max_copy, max_distance, min_copy }

// A repeat is only resumed where a whole word is the same.
const min_size = 8

// A copy counts as a run if it has only one byte, over and over, from this far in.
const run_start = 7

// An ordinary search tries every position that's this near, so such a distance needn't be kept.
const always_found = 8

// A deep search tries this many positions, and is made once in this many copies. That's a prime, so
// that it doesn't keep landing on the same run of a pattern.
const deep_tries = 256
const copies_per_search = 61

// A copy of the largest size may have more to come. But a run isn't kept, since it costs less to
// copy from nearby.
pub inline fn is_worth_keeping(taken: Match, input: [u8], at: Size) -> Bool {
  require at + taken.size <= input.size

  if taken.size < max_copy or taken.distance <= always_found { return false }
  rest = max_copy - run_start - 1
  common_size(input, at + run_start, at + run_start + 1, rest) < rest
}

// Searches come more often at first, since a small page has room for only a few copies.
pub inline fn is_search_due(copies: Size) -> Bool {
  copies % copies_per_search == 0 or copies & (copies - 1) == 0
}

// Searches deeply for a long repeat that takes in the copy at `at`, and returns its distance. It
// starts just before the copy, as the bytes where two runs meet are rarer than those within one.
pub simd fn search(chains: Chains, input: [u8], at: Size) -> Size? {
  proved require at < input.size
  claim if result is some(distance) { 1 <= distance <= min(at, max_distance) }

  start = try Size.of(at - hashed_bytes + 1)
  found = chains.search(input, start, deep_tries)
  if is_worth_keeping(found, input, start) { found.distance } else { none }
}

// Has a bit for this position and the 16 after it. None whose bit is clear resumes the repeat.
pub inline fn flags_from(input: [u8], at: Size, distance: Size) -> u32 {
  require distance <= at

  if at + row_size > input.size { return u32.max_value() }

  // Each bit comes to stand for two bytes in a row, then four, and then eight.
  var same = masks.bitmask_x32(k => input[at + k] == input[at - distance + k])
  same &= same >> 1
  same &= same >> 2
  same & (same >> 4)
}

// Returns the copy from this far back if it's longer than what was found, or as long and nearer.
pub inline fn better_of(found: Match, input: [u8], at: Size, distance: Size) -> Match {
  require 1 <= distance <= min(at, max_distance)
  claim result == found or (result.size >= min_copy and result.is_at(input, at))

  if at + min_size > input.size or input.load_le64(at) != input.load_le64(at - distance) {
    return found
  }

  if found.size == max_copy and found.distance <= distance { return found }
  size = common_size(input, at - distance, at, min(max_copy, input.size - at))
  is_better = size > found.size or (size == found.size and distance < found.distance)
  if is_better { Match { size, distance } } else { found }
}
