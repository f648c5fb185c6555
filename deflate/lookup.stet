// Finds which symbol's code comes next in a stream of bits.

must not panic

import masks
import ./format { Length, max_length, symbol_slots }

// A kind of up to 13 is a number of extra bits, which are added to the value. These are the others.
pub const max_extra_bits = 13
pub const literal = 16
pub const end = 17
pub const invalid = 18

// What a symbol means, and the length of its code.
pub data Entry { value: u16 = 0, kind: u8 = invalid, length: Length = 0 }
  where kind > max_extra_bits or value >= 1  // No copy has a size or a distance of 0.

type SymbolCount = Int where 0 <= it <= symbol_slots

// Read with its first bit highest, and padded to the longest length, each code is above the last.
pub type Lookup {
  // In the order of their codes. The last takes those with none.
  sorted: [Entry; symbol_slots + 1],
  ends: [SymbolCount; max_length + 1],  // Where each length's entries end in `sorted`.
  limits: [u16; max_length + 1],        // The first padded code that's longer than each length.
}

pub fn Lookup.new() -> Lookup {
  Lookup {
    sorted: [Entry {}; symbol_slots + 1],
    ends: [0; max_length + 1],
    limits: [0; max_length + 1],
  }
}

const reversed_bytes: [u8; 256] = make_reversed_bytes()

fn make_reversed_bytes() -> [u8; 256] {
  var bytes = [u8(0); 256]
  for byte in 0..256 { bytes[byte] = u8(byte).reverse_bits() }
  bytes
}

inline fn reversed(bits: u16) -> u16 {
  (u16(reversed_bytes[bits & 0xff]) << 8) | u16(reversed_bytes[bits >> 8])
}

// Returns false if the lengths don't make a code. As in zlib, a code may have a gap only if it has
// one symbol of one bit, or no symbols.
pub simd fn Lookup.build<n>(edit self, lengths: [Length; n], meanings: [Entry]) -> Bool {
  require n % 32 == 0, n <= meanings.size <= symbol_slots

  var starts = [symbol_slots; max_length + 1], listed = 0, space = 0
  for length in 1..=max_length {
    var count = 0
    for row in 0..n by 32 {
      count += masks.bitmask_x32(k => lengths[row + k] == u8(length)).count_ones()
    }

    starts[length] = listed
    listed += count
    space += count << (max_length - length)
    if space > 1 << max_length { return false }
    @ends[length] = listed
    @limits[length] = u16(space)
  }

  if space != 1 << max_length and not (listed <= 1 and listed == @ends[1]) { return false }

  for symbol, length in lengths {
    @sorted[starts[length]] = Entry { ..meanings[symbol], length }
    starts[length] += Int(length != 0)
  }

  true
}

// The bits have to go on for as long as the longest code.
pub inline fn Lookup.find(self, bits: u64) -> Entry {
  code = reversed(u16.wrap(bits)) >> 1
  length = masks.bitmask_x16(k => code >= @limits[k]).count_ones()
  if length > max_length { return Entry { kind: invalid } }
  @sorted[@ends[length - 1] + Int((code - @limits[length - 1]) >> (max_length - length))]
}

// Visits each code of this length, with its first bit lowest, and its entry.
//
// To fill a table that's indexed by the next few bits, start with one item, and double it before
// each length's codes go in. That repeats the shorter ones wherever they belong.
pub inline fn Lookup.each_code(self, length: Int, visit: fn(Int, Entry)) {
  require 1 <= length <= max_length

  var code = @limits[length - 1] <<% 1
  for next in @ends[length - 1]..@ends[length] {
    visit(Int(reversed(code)) & ((1 << length) - 1), @sorted[next])
    code +%= u16(0x1_0000 >> length)
  }
}

// Repeats the items that a table has before the codes of this length go in.
pub inline fn double<T: Plain>(edit table: [T], length: Int) {
  require 1 <= length <= max_length, 1 << length <= table.size

  half = 1 << (length - 1)
  table.copy_items(0, half, half)
}
