// Says, for claims, which bits a number or a page stands for. Both start with their lowest.

pub spec fn low_bits(number: u64, count: Int) -> [Bool] {
  opaque

  claim result.size == max(count, 0)
  claim every k in 0..count { result[k] == has_bit(number, k) }

  range_list(0, count).map(k => has_bit(number, k))
}

pub spec fn bits_of(page: [u8]) -> [Bool] {
  opaque

  claim result.size == 8 * page.size
  claim every i in 0..8 * page.size { result[i] == has_bit(page[i / 8], i % 8) }

  range_list(0, 8 * page.size).map(i => has_bit(page[i / 8], i % 8))
}

// A number can be put above another, and their bits follow each other.
pub proof fn joined(low: u64, low_count: Int, high: u64, high_count: Int) {
  require 0 <= low_count, 0 <= high_count, low_count + high_count <= 63
  require low < 1 << low_count, high < 1 << high_count

  spec both = low | (high <<% low_count)
  claim both < 1 << (low_count + high_count)
  claim low_bits(both, low_count + high_count)
    == low_bits(low, low_count) + low_bits(high, high_count)

  prove every k in 0..low_count + high_count {
    has_bit(both, k) == if k < low_count { has_bit(low, k) } else { has_bit(high, k - low_count) }
  } by {
    joined_bit(low, low_count, high, k)
  }
}

proof fn joined_bit(low: u64, count: Int, high: u64, k: Int) {
  require 0 <= count <= 63, 0 <= k <= 63, low < 1 << count
  claim has_bit(low | (high <<% count), k)
    == if k < count { has_bit(low, k) } else { has_bit(high, k - count) } by bits
}

// These bytes of the page hold the low bytes of the word.
pub spec fn has_word(page: [u8], at: Int, word: u64, size: Int) -> Bool {
  0 <= at
    and 0 <= size <= 8
    and at + size <= page.size
    and every i in at..at + size { page[i] == u8.wrap(word >> (8 * (i - at))) }
}

pub proof fn word_bits(page: [u8], at: Int, word: u64, count: Int) {
  require 0 <= count <= 64, has_word(page, at, word, (count + 7) / 8)
  claim bits_of(page)[8 * at..8 * at + count] == low_bits(word, count)

  prove every k in 0..count { bits_of(page)[8 * at + k] == has_bit(word, k) } by {
    prove (8 * at + k) / 8 == at + k / 8 and (8 * at + k) % 8 == k % 8
    byte_bit(word, k)
  }
}

proof fn byte_bit(word: u64, k: Int) {
  require 0 <= k < 64
  claim has_bit(u8.wrap(word >> (8 * (k / 8))), k % 8) == has_bit(word, k) by bits
}

pub proof fn same_bytes(a: [u8], b: [u8], size: Int) {
  require 0 <= size <= min(a.size, b.size), every i in 0..size { a[i] == b[i] }
  claim bits_of(a)[..8 * size] == bits_of(b)[..8 * size]
}
