// Finds which symbol's code comes next in a stream of bits.

must not panic

import masks
import ./format { Length, max_length, symbol_slots }

// A kind of up to 13 is a number of extra bits, which are added to the value. These are the others.
pub const max_extra_bits = 13
pub const literal = 16
pub const end = 17
pub const invalid = 18

// What a symbol means, and the length of its code.
pub data Entry { value: u16 = 0, kind: u8 = invalid, length: Length = 0 }
  where kind > max_extra_bits or value >= 1  // No copy has a size or a distance of 0.

type SymbolCount = Int where 0 <= it <= symbol_slots
type Offset = Int where -(1 << max_length) <= it <= symbol_slots + 1

// Read with its first bit highest, and padded to the longest length, each code is above the last.
pub type Lookup {
  // In the order of their codes. The last takes those with none.
  sorted: [Entry; symbol_slots + 1],

  // For each length: where its entries end in `sorted`, the first padded code that's longer, and
  // what to add to one of its codes to find that code's entry.
  ends: [SymbolCount; max_length + 1],
  limits: [u16; max_length + 1],
  offsets: [Offset; max_length + 2],
}

pub fn Lookup.new() -> Lookup {
  Lookup {
    sorted: [Entry {}; symbol_slots + 1],
    ends: [0; max_length + 1],
    limits: [0; max_length + 1],
    offsets: [symbol_slots + 1; max_length + 2],
  }
}

const reversed_bytes: [u8; 256] = make_reversed_bytes()

fn make_reversed_bytes() -> [u8; 256] {
  var bytes = [u8(0); 256]
  for byte in 0..256 { bytes[byte] = u8(byte).reverse_bits() }
  bytes
}

inline fn reversed(bits: u16) -> u16 {
  (u16(reversed_bytes[bits & 0xff]) << 8) | u16(reversed_bytes[bits >> 8])
}

// Returns false if the lengths don't make a code. As in zlib, a code may have a gap only if it has
// one symbol of one bit, or no symbols.
pub simd fn Lookup.build(edit self, lengths: [Length], meanings: [Entry]) -> Bool {
  require lengths.size <= meanings.size <= symbol_slots

  var counts = [0; max_length + 1]
  for symbol, length in lengths {
    invariant counts.sum() == symbol
    invariant every k in 0..=max_length { counts[k] == lengths[..symbol].count_of(u8(k)) }

    counts[length] += 1
  }

  var starts = [symbol_slots; max_length + 1], listed = 0, space = 0
  for length in 1..max_length + 1 {
    invariant listed == counts[1..length].sum() and starts[0] == symbol_slots

    starts[length] = listed
    @offsets[length] = listed - (space >> (max_length - length))
    listed += counts[length]
    space += counts[length] << (max_length - length)
    if space > 1 << max_length { return false }
    @ends[length] = listed
    @limits[length] = u16(space)
  }

  if space != 1 << max_length and not (listed <= 1 and listed == counts[1]) { return false }

  for symbol, length in lengths {
    invariant starts[0] == symbol_slots
    invariant every k in 1..=max_length {
      0 <= starts[k] and starts[k] + lengths[symbol..].count_of(u8(k)) <= symbol_slots
    }

    @sorted[starts[length]] = Entry { ..meanings[symbol], length }
    starts[length] += Int(length != 0)
  }

  true
}

// The bits have to go on for as long as the longest code.
pub inline fn Lookup.find(self, bits: u64) -> Entry {
  code = reversed(u16.wrap(bits))
  length = masks.bitmask_x16(k => code >> 1 >= @limits[k]).count_ones()

  // Bits that are past every limit start no code, and their offset leads past every entry.
  @sorted.get(@offsets[length] + (Int(code) >> (16 - length))) else Entry { kind: invalid }
}

// Visits each code of this length, with its first bit lowest, and its entry.
//
// To fill a table that's indexed by the next few bits, start with one item, and double it before
// each length's codes go in. That repeats the shorter ones wherever they belong.
pub inline fn Lookup.each_code(self, length: Int, visit: fn(Int, Entry)) {
  require 1 <= length <= max_length

  var code = @limits[length - 1] <<% 1
  for next in @ends[length - 1]..@ends[length] {
    visit(Int(reversed(code)) & ((1 << length) - 1), @sorted[next])
    code +%= u16(0x1_0000 >> length)
  }
}

// Repeats the items that a table has before the codes of this length go in.
pub inline fn double<T: Plain>(edit table: [T], length: Int) {
  require 1 <= length <= max_length, 1 << length <= table.size

  half = 1 << (length - 1)
  table.copy_items(0, half, half)
}
