// Reads bits from a page, lowest first.
//
// The page is read as if zeros followed it, so that taking bits can't fail. A caller asks
// `is_past_end` before it trusts what it has read.

must not panic

// A refill leaves at least this many bits to take, which is enough for any one token.
pub const refill_bits = 56

pub type BitCount = Int where 0 <= it <= 63

// The buffer's low `count` bits come just before the byte `at`. Above them it may have some of the
// bits that follow, which the next refill writes again.
pub type BitReader { at: Size, buffer: u64, pub readonly count: BitCount } where count <= 8 * at

pub fn BitReader.new() -> BitReader { BitReader { at: 0, buffer: 0, count: 0 } }

pub inline fn BitReader.starting_at(page: [u8], bit: Size) -> BitReader {
  var reader = BitReader { at: bit >> 3, buffer: 0, count: 0 }
  reader.refill(page)
  reader.skip(bit & 7)
  reader
}

pub inline fn BitReader.refill(edit self, page: [u8]) {
  claim @count >= refill_bits

  if @at + 8 <= page.size {
    @buffer |= page.load_le64(@at) <<% @count
    @at += (63 - @count) >> 3
  } else {
    if @at < page.size { @buffer |= page[@at..].load_le64_padded() <<% @count }

    // From here on the position is past the end whatever the count is, so it needn't grow.
    @at = min(@at + ((63 - @count) >> 3), page.size + 8)
  }

  @count |= refill_bits
}

pub inline fn BitReader.peek(self) -> u64 { @buffer }

pub inline fn BitReader.skip(edit self, bits: Int) {
  require 0 <= bits <= @count

  @buffer >>= bits
  @count -= bits
}

pub inline fn BitReader.number(edit self, bits: Int) -> u16 {
  require 0 <= bits <= min(@count, 16)

  number = u16.wrap(@buffer & ((u64(1) << bits) - 1))
  @skip(bits)
  number
}

pub fn BitReader.bits_read(self) -> Int { 8 * @at - @count }

pub fn BitReader.is_past_end(self, page: [u8]) -> Bool { @bits_read() > 8 * page.size }
