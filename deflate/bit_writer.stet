// Writes bits into a page, lowest first. The caller has already worked out that they fit.

// With up to seven bits pending, this many more still fit in a word.
pub const max_bits = 56

type PendingBits = Int where 0 <= it <= 7

pub type BitWriter { at: Size = 0, pending: u64 = 0, pending_bits: PendingBits = 0 }

pub fn BitWriter.new() -> BitWriter { BitWriter {} }

pub inline fn BitWriter.has_room_for_word(self, page: [u8]) -> Bool { @at <= page.size - 8 }

// Writes a number that has no more than `count` bits. It may zero some of the bytes that follow.
pub inline fn BitWriter.put(edit self, edit page: [u8], bits: u64, count: Int) {
  require 0 <= count <= max_bits

  word = @pending | (bits <<% @pending_bits)
  total = @pending_bits + count
  if @has_room_for_word(page) {
    page.store_le64(@at, word)
  } else {
    for i in 0..total.ceil_div(8) { page[@at + i] = u8.wrap(word >> (8 * i)) }
  }

  @at += total >> 3
  @pending = word >> (total & ~7)
  @pending_bits = total & 7
}

pub fn BitWriter.bits_written(self) -> Int { 8 * @at + @pending_bits }
