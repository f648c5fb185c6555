// Shows, without matching it, that input which is already compressed can't fit in a page.
//
// A byte can only be in a copy if it's in three bytes that have come up before. If few are, nearly
// all of the input has to be literals, and no code can spell those in fewer bits than their
// entropy.

import ./format { min_copy }

// The limits below only choose when the test is worth trying. They never change a page.

// Larger input has too many clashes in the larger of the two filters, whose sizes are in words.
const max_size = 32_768
const max_small_size = 6000
const small_filter = 1 << 12
const large_filter = 1 << 13

// This much is looked at first, since that's enough to tell most input from noise.
const sample_size = 256

const group_size = 16

// Returns true only if every way to spell the input has literals that alone take more than `bits`,
// in any code. It may return false even so.
pub simd fn is_hopeless(input: [u8], bits: Size) -> Bool {
  // Unless the input is well over a byte for each 8 bits, one repeat could make it fit.
  if not (sample_size <= input.size <= max_size and 15 * input.size > 2 * bits) { return false }

  var counts = [u32(0); 256]
  for byte in input[..sample_size] { counts[byte] += 1 }
  if sum_of_squares(counts) > 3 * sample_size { return false }

  for byte in input[sample_size..] { counts[byte] += 1 }
  squares = sum_of_squares(counts)
  if not takes_more_than(input.size, squares, bits) { return false }

  repeats = if input.size <= max_small_size {
    most_repeats<small_filter>(input)
  } else {
    most_repeats<large_filter>(input)
  }

  takes_more_than(input.size - min_copy * repeats, squares, bits)
}

inline fn sum_of_squares(counts: [u32; 256]) -> Int {
  var sum = 0
  for count in counts { sum += Int(count) * Int(count) }
  sum
}

// If the squares of the counts of n literals add up to no more than s, their entropy is at least
// n log2(n² / s) bits. That's above its tangent for even counts, 11 n - 48 sqrt(s), which needs no
// floats, and so can be proved.
fn takes_more_than(literals: Int, squares: Int, bits: Size) -> Bool {
  require literals.abs() <= 1 << 30, squares >= 0

  11 * literals - 48 * (squares.isqrt() + 1) > bits
}

// At most this many positions start three bytes that an earlier one did. Each position sets a bit
// that its three bytes choose, and one that repeats can't set a new bit.
simd fn most_repeats<words>(input: [u8]) -> Int {
  proved require min_copy <= input.size <= max_size
  claim -64 * words <= result <= input.size

  var filter = [u64(0); words], at = 0
  while at + group_size + 3 <= input.size {
    input.prefetch(input.size + at)
    for k in 0..group_size { add(edit filter, input.load_le32(at + k)) }
    at += group_size
  }

  for last in at..input.size - 3 { add(edit filter, input.load_le32(last)) }
  var distinct = 0
  for word in filter { distinct += word.count_ones() }
  input.size - 2 - distinct
}

// The multiplier ends in a zero byte, so the word's fourth byte drops out.
inline fn add<words>(edit filter: [u64; words], word: u32) {
  hash = word *% 0x79b1_9d00
  filter[(hash >> 19) % words] |= u64(1) << Int(hash.rotate_right(13) % 64)
}
