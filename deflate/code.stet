// Says, for claims, which prefix code some lengths stand for (RFC 1951, section 3.2.2).
//
// Each code is padded to the longest length, with its first bit highest. It then spans a range of
// numbers, and those ranges lie side by side: shorter codes first, and then in the symbols' order.

import ./format { Length, max_length }

pub const code_space = 1 << max_length

// How many padded codes start with one code of this length. A length of 0 is no code.
pub spec fn span(length: Int) -> Int {
  claim 0 <= result <= code_space / 2

  if 1 <= length <= max_length { code_space >> length } else { 0 }
}

pub spec fn space_of(lengths: [Length]) -> Int { lengths.sum(length => span(length)) }

// The codes neither clash nor leave a gap.
pub spec fn is_complete(lengths: [Length]) -> Bool { space_of(lengths) == code_space }

// The space that the codes of one length take.
pub spec fn space_at(lengths: [Length], length: Int) -> Int {
  claim result >= 0

  lengths.sum(each => if each == length { span(length) } else { 0 })
}

// The space that all of the codes that are shorter than this take.
pub spec fn space_below(lengths: [Length], length: Int) -> Int {
  claim result >= 0

  if length <= 1 {
    0
  } else {
    space_below(lengths, length - 1) + space_at(lengths, length - 1)
  }
}

// Where a symbol's range starts.
pub spec fn start_of(lengths: [Length], symbol: Int) -> Int {
  require 0 <= symbol < lengths.size

  space_below(lengths, lengths[symbol]) + space_at(lengths[..symbol], lengths[symbol])
}

// A symbol's code, with the bit that's sent first in the lowest place.
pub spec fn code_of(lengths: [Length], symbol: Int) -> u16 {
  opaque

  require 0 <= symbol < lengths.size

  u16(2 * start_of(lengths, symbol) % 0x1_0000).reverse_bits()
}

pub proof fn space_is_counted(lengths: [Length], length: Length) {
  claim space_at(lengths, length) == lengths.count_of(length) * span(length)

  if lengths.size > 0 { space_is_counted(lengths[..lengths.size - 1], length) }
}

// A length's codes start at a multiple of their span.
pub proof fn is_aligned(lengths: [Length], length: Length) {
  require length >= 1
  claim space_below(lengths, length) % span(length) == 0

  if length > 1 {
    is_aligned(lengths, length - 1)
    space_is_counted(lengths, length - 1)
  }
}

pub proof fn code_fits(lengths: [Length], symbol: Int) {
  require 0 <= symbol < lengths.size, lengths[symbol] > 0
  claim start_of(lengths, symbol) % span(lengths[symbol]) == 0
  claim code_of(lengths, symbol) < 1 << lengths[symbol]

  length = lengths[symbol]
  is_aligned(lengths, length)
  space_is_counted(lengths[..symbol], length)
  padded = u16(2 * start_of(lengths, symbol) % 0x1_0000)
  reversal_fits(padded, length)
}

proof fn reversal_fits(padded: u16, length: Length) {
  require length >= 1, padded % (2 * span(length)) == 0
  claim padded.reverse_bits() < 1 << length
}

// The codes that are shorter than this take no more space than all of them, and just as much if
// there are no others.
pub proof fn all_space(lengths: [Length], end: Int) {
  require 1 <= end <= max_length + 1
  claim space_below(lengths, end) <= space_of(lengths)
  claim if every length in lengths { length < end } {
    space_below(lengths, end) == space_of(lengths)
  }

  shorter_space(lengths, end)
}

proof fn shorter_space(lengths: [Length], end: Int) {
  require end >= 1
  claim space_below(lengths, end)
    == lengths.sum(length => if length < end { span(length) } else { 0 })

  if end > 1 { shorter_space(lengths, end - 1) }
}
