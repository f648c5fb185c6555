// Shows, without matching it, that input which is already compressed can't fit in a page.
//
// A byte can only be in a copy if it's in three bytes that have come up before. If few are, nearly
// all of the input has to be literals, and no code can spell those in fewer bits than their
// entropy.

must not panic

part proofs/hopeless

import ./code
import ./format { Lengths, min_copy }
import ./rfc
import ./token { Token }

// The limits below only choose when the test is worth trying. They never change a page.

// Larger input has too many clashes in the larger of the two filters, whose sizes are in words.
const max_size = 32_768
const max_small_size = 6000
const small_filter = 1 << 12
const large_filter = 1 << 13

// This much is looked at first, since that's enough to tell most input from noise.
const sample_size = 256

const group_size = 16

// No block that stands for the input fits in a page of this many bits, whoever makes that block.
pub spec fn no_page_holds(input: [u8], bits: Int) -> Bool {
  opaque

  every page: List<u8> {
    if rfc.holds(page, input) { 8 * page.size > bits }
  }
}

// Returns true only if every way to spell the input has literals that alone take more than `bits`,
// in any code. It may return false even so.
pub simd fn is_hopeless(input: [u8], bits: Size) -> Bool {
  claim if result { no_page_holds(input, bits) }

  // Unless the input is well over a byte for each 8 bits, one repeat could make it fit.
  if not (sample_size <= input.size <= max_size and 15 * input.size > 2 * bits) { return false }

  var counts = [u32(0); 256]
  count(input, 0, sample_size, edit counts)
  if sum_of_squares(counts) > 3 * sample_size { return false }

  count(input, sample_size, input.size, edit counts)
  squares = sum_of_squares(counts)
  prove every end in 0..=256 { squares_of(counts[..end]) == squares_below(input, end) }
  if not takes_more_than(input.size, squares, bits) { return false }

  repeats = if input.size <= max_small_size {
    most_repeats<small_filter>(input)
  } else {
    most_repeats<large_filter>(input)
  }

  is_shown = takes_more_than(input.size - min_copy * repeats, squares, bits)
  proof if is_shown { no_block_is_small(input, repeats, squares.isqrt() + 1, bits) }
  is_shown
}

inline fn count(input: [u8], start: Size, end: Size, edit counts: [u32; 256]) {
  require start <= end <= input.size, end <= max_size
  proved require are_counts(counts, input[..start])
  claim are_counts(counts, input[..end])

  for at in start..end {
    invariant are_counts(counts, input[..at])

    counts[input[at]] += 1
  }
}

inline fn sum_of_squares(counts: [u32; 256]) -> Int {
  proved require every each in counts { each <= max_size }
  claim result == squares_of(counts) and result >= 0

  var sum = 0
  for each in counts { sum += Int(each) * Int(each) }

  sum
}

// If the squares of the counts of n literals add up to no more than s, their entropy is at least
// n log2(n² / s) bits. That's above its tangent for even counts, 11 n - 48 sqrt(s), which needs no
// floats, and so can be proved.
fn takes_more_than(literals: Int, squares: Int, bits: Size) -> Bool {
  require -(1 << 30) <= literals <= 1 << 30, squares >= 0

  11 * literals - 48 * (squares.isqrt() + 1) > bits
}

// At most this many positions start three bytes that an earlier one did. Each position sets a bit
// that its three bytes choose, and one that repeats can't set a new bit.
simd fn most_repeats<words>(input: [u8]) -> Int {
  proved require min_copy <= input.size <= max_size
  claim repeats_before(input, input.size - 2) <= result <= input.size

  var filter = [u64(0); words], at = 0
  prove is_filter_of(filter, input, 0)
  while at + group_size + 3 <= input.size {
    invariant 0 <= at <= input.size - 3 and is_filter_of(filter, input, at)

    input.prefetch(input.size + at)
    for k in 0..group_size {
      invariant is_filter_of(filter, input, at + k)

      add(edit filter, input, at + k)
    }

    at += group_size
  }

  for last in at..input.size - 3 {
    invariant is_filter_of(filter, input, last)

    add(edit filter, input, last)
  }

  var distinct = 0
  for index, word in filter {
    invariant distinct == ones_in(filter[..index]) and 0 <= distinct <= 64 * index

    distinct += word.count_ones()
  }

  prove repeats_before(input, input.size - 2) <= repeats_before(input, input.size - 3) + 1
  input.size - 2 - distinct
}

inline fn add<words>(edit filter: [u64; words], input: [u8], at: Int) {
  proved require 0 <= at and at + 4 <= input.size <= max_size and is_filter_of(filter, input, at)
  claim is_filter_of(filter, input, at + 1)

  hash = hash_of(input.load_le32(at))
  filter[(hash >> 19) % words] |= u64(1) << Int(hash.rotate_right(13) % 64)
  proof filter_grows(old filter, filter, input, at)
}

// The multiplier ends in a zero byte, so the word's fourth byte drops out.
inline fn hash_of(word: u32) -> u32 { word *% 0x79b1_9d00 }
