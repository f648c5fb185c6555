// Says, for claims, which bits a number or a page stands for. Both start with their lowest.

pub spec fn low_bits(number: u64, count: Int) -> [Bool] {
  opaque

  claim result.size == max(count, 0)
  claim every k in 0..count { result[k] == has_bit(number, k) }

  range_list(0, count).map(k => has_bit(number, k))
}

pub spec fn bits_of(page: [u8]) -> [Bool] {
  opaque

  claim result.size == 8 * page.size
  claim every i in 0..8 * page.size { result[i] == has_bit(page[i / 8], i % 8) }

  range_list(0, 8 * page.size).map(i => has_bit(page[i / 8], i % 8))
}

// A number can be put above another, and their bits follow each other.
pub proof fn joined(low: u64, low_count: Int, high: u64, high_count: Int) {
  require 0 <= low_count, 0 <= high_count, low_count + high_count <= 63
  require low < 1 << low_count, high < 1 << high_count

  spec both = low | (high <<% low_count)
  claim both < 1 << (low_count + high_count)
  claim low_bits(both, low_count + high_count)
    == low_bits(low, low_count) + low_bits(high, high_count)
}

// These bytes of the page hold the low bytes of the word.
pub spec fn has_word(page: [u8], at: Int, word: u64, size: Int) -> Bool {
  0 <= at
    and 0 <= size <= 8
    and at + size <= page.size
    and every i in at..at + size { page[i] == u8.wrap(word >> (8 * (i - at))) }
}

pub proof fn word_bits(page: [u8], at: Int, word: u64, count: Int) {
  require 0 <= count <= 64, has_word(page, at, word, (count + 7) / 8)
  claim bits_of(page)[8 * at..8 * at + count] == low_bits(word, count)
}

pub proof fn same_bytes(a: [u8], b: [u8], size: Int) {
  require 0 <= size <= min(a.size, b.size), every i in 0..size { a[i] == b[i] }
  claim bits_of(a)[..8 * size] == bits_of(b)[..8 * size]
}

// A reader takes a page to be followed by zeros.
pub spec fn byte_at(page: [u8], at: Int) -> u8 { page.get(at) else 0 }

pub spec fn bit_at(page: [u8], bit: Int) -> Bool { has_bit(byte_at(page, bit >> 3), bit & 7) }

// The word starts with this many of the page's bits, from `bit` on.
pub spec fn agrees(word: u64, page: [u8], bit: Int, count: Int) -> Bool {
  opaque

  0 <= bit and count <= 64 and every k in 0..count { has_bit(word, k) == bit_at(page, bit + k) }
}

// The 16 bits from here on, which are enough for any code or number.
pub spec fn window(page: [u8], bit: Int) -> u16 {
  opaque

  at = bit >> 3
  three =
    u64(byte_at(page, at)) | (u64(byte_at(page, at + 1)) << 8) | (u64(byte_at(page, at + 2)) << 16)
  u16.wrap(three >> (bit & 7))
}

// The number that a word's first few bits make.
pub spec fn low(word: u64, count: Int) -> Int {
  opaque

  require 0 <= count <= 16
  claim 0 <= result < 1 << count

  Int(word & u64((1 << count) - 1))
}

pub spec fn number_at(page: [u8], bit: Int, count: Int) -> Int {
  require 0 <= count <= 16

  low(window(page, bit), count)
}

// The page has these bits, from `bit` on.
pub spec fn has_bits(page: [u8], bit: Int, part: [Bool]) -> Bool {
  opaque

  claim if result { 0 <= bit and bit + part.size <= 8 * page.size }

  0 <= bit
    and bit + part.size <= 8 * page.size
    and every k in 0..part.size { part[k] == bit_at(page, bit + k) }
}

// The word starts with this many of the page's bytes, from `at` on.
pub proof fn bytes_agree(word: u64, page: [u8], at: Int, size: Int) {
  require 0 <= at, 0 <= size <= 8
  require every k in 0..size { u8.wrap(word >> (8 * k)) == byte_at(page, at + k) }
  claim agrees(word, page, 8 * at, 8 * size)
}

pub proof fn load_agrees(page: [u8], bit: Int) {
  require 0 <= bit, (bit >> 3) + 8 <= page.size <= 1 << 48
  claim agrees(page.load_le64(bit >> 3) >> (bit & 7), page, bit, 64 - (bit & 7))

  word = page.load_le64(bit >> 3)
  bytes_agree(word, page, bit >> 3, 8)
}

pub proof fn number_is_read(word: u64, page: [u8], bit: Int, valid: Int, count: Int) {
  require agrees(word, page, bit, valid), 0 <= count <= min(valid, 16)
  claim word & u64((1 << count) - 1) == number_at(page, bit, count)

  unfold agrees(word, page, bit, valid)
}

pub proof fn window_is_read(word: u64, page: [u8], bit: Int, valid: Int) {
  require agrees(word, page, bit, valid), valid >= 16
  claim u16.wrap(word) == window(page, bit)
}

pub proof fn starts_with(page: [u8], part: [Bool]) {
  require part.is_prefix_of(bits_of(page))
  claim has_bits(page, 0, part)
}

pub proof fn split(page: [u8], bit: Int, first: [Bool], second: [Bool]) {
  require has_bits(page, bit, first + second)
  claim has_bits(page, bit, first) and has_bits(page, bit + first.size, second)
}

pub proof fn number_reads_back(page: [u8], bit: Int, number: u64, count: Int) {
  require 0 <= count <= 16, number < 1 << count, has_bits(page, bit, low_bits(number, count))
  claim number_at(page, bit, count) == number

  number_is_read(number, page, bit, count, count)
}

pub proof fn low_is_remainder(word: u64, count: Int) {
  require 0 <= count <= 16
  claim low(word, count) == word % (1 << count)
}
