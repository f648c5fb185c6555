// Carries on with a long repeat, after a copy of the largest size or a few bytes that differ.
//
// The chains often can't find its source again: most positions in a long copy are never linked, and
// a search only tries the nearest few. So the matcher keeps the distance, and tries that too.
//
// Where short runs take turns, a search may never find the repeat at all, since its few tries are
// all spent within one run. So now and then the matcher makes a much deeper one.

must not panic

import masks
import ./chains { Chains, Match, common_size, hashed_bytes, row_size }
import ./format { max_copy, min_copy }
import ./token { Distance }

// A repeat is only resumed where a whole word is the same.
const min_size = 8

// A copy counts as a run if it has only one byte, over and over, from this far in.
const run_start = 7

// An ordinary search tries every position that's this near, so such a distance needn't be kept.
const always_found = 8

// A deep search tries this many positions, and is made once in this many copies. That's a prime, so
// that it doesn't keep landing on the same run of a pattern.
const deep_tries = 256
const copies_per_search = 61

// What the matcher remembers of the last long repeat.
pub type LongRepeat {
  distance: Distance?,  // How far back it was, if there has been one.
  copies: Size,         // How many copies there have been, which says when to search deeply.
}

pub inline fn LongRepeat.new() -> LongRepeat { LongRepeat { distance: none, copies: 0 } }

// Its distance doesn't lead back past the start of the input. Methods that read there have this as
// a plain `require`, since that one test is faster than a guard on each read.
pub inline fn LongRepeat.is_in_reach(self, at: Size) -> Bool {
  if @distance is some(distance) { distance <= at } else { true }
}

pub spec fn LongRepeat.is_bounded(self, at: Size) -> Bool { @copies <= at and @is_in_reach(at) }

// Counts the copy that's being taken at `at`, and keeps its distance if it's a long repeat. If it
// isn't, this may search deeply for one.
pub inline fn LongRepeat.note_copy(edit self, taken: Match, chains: Chains, input: [u8], at: Size) {
  proved require @is_bounded(at) and taken.size >= min_copy and taken.is_at(input, at)
  claim @is_bounded(at + taken.size)

  if is_worth_keeping(taken, input, at) {
    @distance = taken.distance
  } else if is_search_due(@copies) and search(chains, input, at) is some(distance) {
    @distance = distance
  }

  @copies += 1
}

// A copy of the largest size may have more to come. But a run isn't kept, since it costs less to
// copy from nearby.
inline fn is_worth_keeping(taken: Match, input: [u8], at: Size) -> Bool {
  require at + taken.size <= input.size

  if taken.size < max_copy or taken.distance <= always_found { return false }
  rest = max_copy - run_start - 1
  common_size(input, at + run_start, at + run_start + 1, rest) < rest
}

// Searches come more often at first, since a small page has room for only a few copies.
inline fn is_search_due(copies: Size) -> Bool {
  copies % copies_per_search == 0 or copies & (copies - 1) == 0
}

// Searches deeply for a long repeat that takes in the copy at `at`, and returns its distance. It
// starts just before the copy, as the bytes where two runs meet are rarer than those within one.
simd fn search(chains: Chains, input: [u8], at: Size) -> Distance? {
  proved require at < input.size
  claim if result is some(distance) { distance <= at }

  start = try Size.of(at - hashed_bytes + 1)
  found = chains.search(input, start, deep_tries)
  if is_worth_keeping(found, input, start) { found.distance } else { none }
}

// Has a bit for this position and the 16 after it. None whose bit is clear resumes the repeat.
pub inline fn LongRepeat.flags_from(self, input: [u8], at: Size) -> u32 {
  require @is_in_reach(at)

  distance = @distance else return 0
  if at + row_size > input.size { return u32.max_value() }

  // Each bit comes to stand for two bytes in a row, then four, and then eight.
  var same = masks.bitmask_x32(k => input[at + k] == input[at - distance + k])
  same &= same >> 1
  same &= same >> 2
  same & (same >> 4)
}

// Returns the copy that resumes the repeat if it's longer than what was found, or as long and
// nearer.
pub inline fn LongRepeat.better_of(self, found: Match, input: [u8], at: Size) -> Match {
  require @is_in_reach(at)
  claim result == found or (result.size >= min_copy and result.is_at(input, at))

  distance = @distance else return found
  if at + min_size > input.size or input.load_le64(at) != input.load_le64(at - distance) {
    return found
  }

  if found.size == max_copy and found.distance <= distance { return found }
  size = common_size(input, at - distance, at, min(max_copy, input.size - at))
  is_better = size > found.size or (size == found.size and distance < found.distance)
  if is_better { Match { size, distance } } else { found }
}
