// Reads bits from a page, lowest first.
//
// The page is read as if zeros followed it, so that taking bits can't fail. A caller asks
// `is_past_end` before it trusts what it has read.

must not panic

import ./bits { agrees, bit_at }

// A refill leaves at least this many bits to take, which is enough for any one token.
pub const refill_bits = 56

pub type BitCount = Int where 0 <= it <= 63

// The buffer's low `count` bits come just before the byte `at`. Above them it may have some of the
// bits that follow, which the next refill writes again.
pub type BitReader { at: Size, buffer: u64, pub readonly count: BitCount } where count <= 8 * at

// Its buffer has this page's bits.
pub spec fn BitReader.is_on(self, page: [u8]) -> Bool {
  opaque

  claim if result { agrees(@peek(), page, @bits_read(), @count) }

  every k in 0..64 {
    if k < @count or has_bit(@buffer, k) { has_bit(@buffer, k) == bit_at(page, @bits_read() + k) }
  }
}

// It's at this bit. Once it's past the end of the page, it doesn't keep track of how far.
pub spec fn BitReader.is_at(self, page: [u8], bit: Int) -> Bool {
  @is_on(page)
    and if bit <= 8 * page.size { @bits_read() == bit } else { @bits_read() > 8 * page.size }
}

pub fn BitReader.new() -> BitReader {
  claim every page: List<u8> { result.is_on(page) }
  claim result.bits_read() == 0

  BitReader { at: 0, buffer: 0, count: 0 }
}

pub inline fn BitReader.starting_at(page: [u8], bit: Size) -> BitReader {
  claim result.is_at(page, bit)

  var reader = BitReader { at: bit >> 3, buffer: 0, count: 0 }
  reader.refill(page)
  reader.skip(bit & 7)
  reader
}

pub inline fn BitReader.refill(edit self, page: [u8]) {
  claim @count >= refill_bits and @bits_read() + @count <= 8 * (page.size + 8)
  claim if (old self).is_on(page) { @is_at(page, (old self).bits_read()) }

  spec word = if @at < page.size { page[@at..].load_le64_padded() } else { u64(0) }
  if @at + 8 <= page.size {
    @buffer |= page.load_le64(@at) <<% @count
    @at += (63 - @count) >> 3
  } else {
    if @at < page.size { @buffer |= page[@at..].load_le64_padded() <<% @count }

    // From here on the position is past the end whatever the count is, so it needn't grow.
    @at = min(@at + ((63 - @count) >> 3), page.size + 8)
  }

  @count |= refill_bits
  proof if (old self).is_on(page) { refill_is_on(old self, self, page, word) }
}

proof fn refill_is_on(before: BitReader, after: BitReader, page: [u8], word: u64) {
  require before.is_on(page), agrees(word, page, 8 * before.at, 64)
  require after.buffer == before.buffer | (word <<% before.count)
  require after.bits_read() == before.bits_read()
    or min(after.bits_read(), before.bits_read()) > 8 * page.size
  claim after.is_on(page)
}

pub inline fn BitReader.peek(self) -> u64 { @buffer }

pub inline fn BitReader.skip(edit self, count: Int) {
  require 0 <= count <= @count
  claim @count == old @count - count and @bits_read() == (old self).bits_read() + count
  claim every page: List<u8> {
    if (old self).is_on(page) { @is_on(page) }
  }

  @buffer >>= count
  @count -= count
}

pub inline fn BitReader.number(edit self, count: Int) -> u16 {
  require 0 <= count <= min(@count, 16)
  spec bit = (old self).bits_read()
  claim result < 1 << count and @count == old @count - count and @bits_read() == bit + count
  claim every page: List<u8> {
    if (old self).is_on(page) { @is_on(page) and result == bits.number_at(page, bit, count) }
  }

  number = u16.wrap(@buffer & ((u64(1) << count) - 1))
  prove every page: List<u8> {
    if @is_on(page) { number == bits.number_at(page, bit, count) }
  }

  @skip(count)
  number
}

pub fn BitReader.bits_read(self) -> Int { 8 * @at - @count }

pub fn BitReader.is_past_end(self, page: [u8]) -> Bool { @bits_read() > 8 * page.size }
