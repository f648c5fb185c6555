// Says, for claims, which bits a number or a page stands for. Both start with their lowest.

pub spec fn low_bits(number: u64, count: Int) -> [Bool] {
  opaque

  claim result.size == max(count, 0)
  claim every k in 0..count { result[k] == has_bit(number, k) }

  range_list(0, count).map(k => has_bit(number, k))
}

pub spec fn bits_of(page: [u8]) -> [Bool] {
  opaque

  claim result.size == 8 * page.size
  claim every i in 0..8 * page.size { result[i] == has_bit(page[i / 8], i % 8) }

  range_list(0, 8 * page.size).map(i => has_bit(page[i / 8], i % 8))
}

// A number can be put above another, and their bits follow each other.
pub proof fn joined(low: u64, low_count: Int, high: u64, high_count: Int) {
  require 0 <= low_count, 0 <= high_count, low_count + high_count <= 63
  require low < 1 << low_count, high < 1 << high_count

  spec both = low | (high <<% low_count)
  claim both < 1 << (low_count + high_count)
  claim low_bits(both, low_count + high_count)
    == low_bits(low, low_count) + low_bits(high, high_count)

  prove every k in 0..low_count + high_count {
    has_bit(both, k) == if k < low_count { has_bit(low, k) } else { has_bit(high, k - low_count) }
  } by {
    joined_bit(low, low_count, high, k)
  }
}

proof fn joined_bit(low: u64, count: Int, high: u64, k: Int) {
  require 0 <= count <= 63, 0 <= k <= 63, low < 1 << count
  claim has_bit(low | (high <<% count), k)
    == if k < count { has_bit(low, k) } else { has_bit(high, k - count) } by bits
}

// These bytes of the page hold the low bytes of the word.
pub spec fn has_word(page: [u8], at: Int, word: u64, size: Int) -> Bool {
  0 <= at
    and 0 <= size <= 8
    and at + size <= page.size
    and every i in at..at + size { page[i] == u8.wrap(word >> (8 * (i - at))) }
}

pub proof fn word_bits(page: [u8], at: Int, word: u64, count: Int) {
  require 0 <= count <= 64, has_word(page, at, word, (count + 7) / 8)
  claim bits_of(page)[8 * at..8 * at + count] == low_bits(word, count)

  prove every k in 0..count { bits_of(page)[8 * at + k] == has_bit(word, k) } by {
    prove (8 * at + k) / 8 == at + k / 8 and (8 * at + k) % 8 == k % 8
    byte_bit(word, k)
  }
}

proof fn byte_bit(word: u64, k: Int) {
  require 0 <= k < 64
  claim has_bit(u8.wrap(word >> (8 * (k / 8))), k % 8) == has_bit(word, k) by bits
}

pub proof fn same_bytes(a: [u8], b: [u8], size: Int) {
  require 0 <= size <= min(a.size, b.size), every i in 0..size { a[i] == b[i] }
  claim bits_of(a)[..8 * size] == bits_of(b)[..8 * size]
}

// A reader takes a page to be followed by zeros.
pub spec fn byte_at(page: [u8], at: Int) -> u8 { page.get(at) else 0 }

pub spec fn bit_at(page: [u8], bit: Int) -> Bool { has_bit(byte_at(page, bit >> 3), bit & 7) }

// The word starts with this many of the page's bits, from `bit` on.
pub spec fn agrees(word: u64, page: [u8], bit: Int, count: Int) -> Bool {
  opaque

  0 <= bit and count <= 64 and every k in 0..count { has_bit(word, k) == bit_at(page, bit + k) }
}

// The 16 bits from here on, which are enough for any code or number.
pub spec fn window(page: [u8], bit: Int) -> u16 {
  opaque

  at = bit >> 3
  three =
    u64(byte_at(page, at)) | (u64(byte_at(page, at + 1)) << 8) | (u64(byte_at(page, at + 2)) << 16)
  u16.wrap(three >> (bit & 7))
}

// The number that a word's first few bits make.
pub spec fn low(word: u64, count: Int) -> Int {
  opaque

  require 0 <= count <= 16
  claim 0 <= result < 1 << count

  Int(word & u64((1 << count) - 1))
}

pub spec fn number_at(page: [u8], bit: Int, count: Int) -> Int {
  require 0 <= count <= 16

  low(window(page, bit), count)
}

// The page has these bits, from `bit` on.
pub spec fn has_bits(page: [u8], bit: Int, part: [Bool]) -> Bool {
  opaque

  claim if result { 0 <= bit and bit + part.size <= 8 * page.size }

  0 <= bit
    and bit + part.size <= 8 * page.size
    and every k in 0..part.size { part[k] == bit_at(page, bit + k) }
}

// The word starts with this many of the page's bytes, from `at` on.
pub proof fn bytes_agree(word: u64, page: [u8], at: Int, size: Int) {
  require 0 <= at, 0 <= size <= 8
  require every k in 0..size { u8.wrap(word >> (8 * k)) == byte_at(page, at + k) }
  claim agrees(word, page, 8 * at, 8 * size)

  prove every k in 0..8 * size { has_bit(word, k) == bit_at(page, 8 * at + k) } by {
    prove (8 * at + k) >> 3 == at + k / 8 and (8 * at + k) & 7 == k % 8
    byte_bit(word, k)
  }

  unfold agrees(word, page, 8 * at, 8 * size)
}

pub proof fn load_agrees(page: [u8], bit: Int) {
  require 0 <= bit, (bit >> 3) + 8 <= page.size <= 1 << 48
  claim agrees(page.load_le64(bit >> 3) >> (bit & 7), page, bit, 64 - (bit & 7))

  word = page.load_le64(bit >> 3)
  prove every k in 0..8 { u8.wrap(word >> (8 * k)) == page[(bit >> 3) + k] } by { cases k }
  bytes_agree(word, page, bit >> 3, 8)
  shift_agrees(word, page, 8 * (bit >> 3), 64, bit & 7)
}

pub proof fn shifted_bit(word: u64, shift: Int, k: Int) {
  require 0 <= shift < 64, 0 <= k < 64
  claim has_bit(word >> shift, k) == has_bit(word, k + shift) by bits
}

pub proof fn shift_agrees(word: u64, page: [u8], bit: Int, count: Int, shift: Int) {
  require agrees(word, page, bit, count), 0 <= shift <= min(count, 63)
  claim agrees(word >> shift, page, bit + shift, count - shift)

  unfold agrees(word, page, bit, count)
  prove every k in 0..count - shift {
    has_bit(word >> shift, k) == bit_at(page, bit + shift + k)
  } by {
    shifted_bit(word, shift, k)
  }

  unfold agrees(word >> shift, page, bit + shift, count - shift)
}

pub proof fn fewer_agree(word: u64, page: [u8], bit: Int, count: Int, fewer: Int) {
  require agrees(word, page, bit, count), fewer <= count
  claim agrees(word, page, bit, fewer)
}

pub proof fn window_agrees(page: [u8], bit: Int) {
  require 0 <= bit
  claim agrees(window(page, bit), page, bit, 16)

  at = bit >> 3
  three =
    u64(byte_at(page, at)) | (u64(byte_at(page, at + 1)) << 8) | (u64(byte_at(page, at + 2)) << 16)
  prove every k in 0..3 { u8.wrap(three >> (8 * k)) == byte_at(page, at + k) } by { cases k }
  bytes_agree(three, page, at, 3)
  shift_agrees(three, page, 8 * at, 24, bit & 7)
  word = three >> (bit & 7)
  unfold window(page, bit)
  unfold agrees(word, page, bit, 24 - (bit & 7))
  prove every k in 0..16 { has_bit(u16.wrap(word), k) == has_bit(word, k) }
  unfold agrees(window(page, bit), page, bit, 16)
}

proof fn same_low_bits(a: u64, b: u64, count: Int) {
  require 0 <= count <= 16, every k in 0..16 { k >= count or has_bit(a, k) == has_bit(b, k) }
  claim a & u64((1 << count) - 1) == b & u64((1 << count) - 1) by bits
}

pub proof fn number_is_read(word: u64, page: [u8], bit: Int, valid: Int, count: Int) {
  require agrees(word, page, bit, valid), 0 <= count <= min(valid, 16)
  claim word & u64((1 << count) - 1) == number_at(page, bit, count)

  unfold agrees(word, page, bit, valid)
  window_agrees(page, bit)
  unfold agrees(window(page, bit), page, bit, 16)
  same_low_bits(word, window(page, bit), count)
  unfold low(window(page, bit), count)
}

pub proof fn window_is_read(word: u64, page: [u8], bit: Int, valid: Int) {
  require agrees(word, page, bit, valid), valid >= 16
  claim u16.wrap(word) == window(page, bit)

  number_is_read(word, page, bit, valid, 16)
  unfold low(window(page, bit), 16)
}

pub proof fn starts_with(page: [u8], part: [Bool]) {
  require part.is_prefix_of(bits_of(page))
  claim has_bits(page, 0, part)

  prove every k in 0..part.size { part[k] == bit_at(page, k) } by {
    prove part[k] == bits_of(page)[k]
  }

  unfold has_bits(page, 0, part)
}

pub proof fn split(page: [u8], bit: Int, first: [Bool], second: [Bool]) {
  require has_bits(page, bit, first + second)
  claim has_bits(page, bit, first) and has_bits(page, bit + first.size, second)

  unfold has_bits(page, bit, first + second)
  prove every k in 0..first.size { first[k] == bit_at(page, bit + k) } by {
    prove first[k] == (first + second)[k]
  }

  prove every k in 0..second.size { second[k] == bit_at(page, bit + first.size + k) } by {
    prove second[k] == (first + second)[first.size + k]
  }

  unfold has_bits(page, bit, first)
  unfold has_bits(page, bit + first.size, second)
}

pub proof fn number_reads_back(page: [u8], bit: Int, number: u64, count: Int) {
  require 0 <= count <= 16, number < 1 << count, has_bits(page, bit, low_bits(number, count))
  claim number_at(page, bit, count) == number

  unfold has_bits(page, bit, low_bits(number, count))
  prove agrees(number, page, bit, count) by { unfold agrees(number, page, bit, count) }
  number_is_read(number, page, bit, count, count)
}

// One more bit adds nothing, or its place's value.
pub proof fn low_doubles(word: u64, count: Int) {
  require 1 <= count <= 16
  claim low(word, count) == low(word, count - 1)
    or low(word, count) == low(word, count - 1) + (1 << (count - 1))

  unfold low(word, count)
  unfold low(word, count - 1)
  cases count
}

pub proof fn low_is_remainder(word: u64, count: Int) {
  require 0 <= count <= 16
  claim low(word, count) == word % (1 << count) by {
    unfold low(word, count)
    cases count
  }
}
