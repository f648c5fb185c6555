// Writes bits into a page, lowest first. The caller has already worked out that they fit.

must not panic

import ./bits { bits_of, has_word, low_bits }

// With up to seven bits pending, this many more still fit in a word.
pub const max_bits = 56

type PendingBits = Int where 0 <= it <= 7

pub type BitWriter { at: Size = 0, pending: u64 = 0, pending_bits: PendingBits = 0 }

// The bits that it has put in the page.
pub spec fn BitWriter.written(self, page: [u8]) -> [Bool] {
  opaque

  claim if @is_on(page) {
    result.size == @bits_written() and result.is_prefix_of(bits_of(page))
  }

  claim if @bits_written() == 0 { result.size == 0 }

  bits_of(page)[..min(@bits_written(), 8 * page.size)]
}

// It's within the page, which has the bits that are pending too.
pub spec fn BitWriter.is_on(self, page: [u8]) -> Bool {
  @bits_written() <= 8 * page.size
    and @pending < 1 << @pending_bits
    and (@pending_bits == 0 or page[@at] == @pending)
}

pub fn BitWriter.new() -> BitWriter { BitWriter {} }

pub inline fn BitWriter.has_room_for_word(self, page: [u8]) -> Bool { @at <= page.size - 8 }

// Writes a number that has no more than `count` bits. It may zero some of the bytes that follow.
pub inline fn BitWriter.put(edit self, edit page: [u8], number: u64, count: Int) {
  require 0 <= count <= max_bits
  proved require @is_on(page) and number < 1 << count and @bits_written() + count <= 8 * page.size
  claim @is_on(page) and @bits_written() == (old self).bits_written() + count
  claim @written(page) == (old self).written(old page) + low_bits(number, count)

  word = @pending | (number <<% @pending_bits)
  total = @pending_bits + count
  if @has_room_for_word(page) {
    page.store_le64(@at, word)
  } else {
    for i in 0..total.ceil_div(8) { page[@at + i] = u8.wrap(word >> (8 * i)) }
  }

  proof {
    bits.joined(@pending, @pending_bits, number, count)
    bits.word_bits(old page, @at, @pending, @pending_bits)
    bits.word_bits(page, @at, word, total)
    bits.same_bytes(page, old page, @at)
    prove word >> (total & ~7) < 1 << (total & 7)
  }

  @at += total >> 3
  @pending = word >> (total & ~7)
  @pending_bits = total & 7
}

pub fn BitWriter.bits_written(self) -> Int { 8 * @at + @pending_bits }
