// Finds which symbol's code comes next in a stream of bits.

must not panic

part proofs/lookup

import masks
import ./bits { low }
import ./code { code_space }
import ./format { Length, max_length, max_table_length, symbol_slots }

// A kind of up to 13 is a number of extra bits, which are added to the value. These are the others.
pub const max_extra_bits = 13
pub const literal = 16
pub const end = 17
pub const invalid = 18

// What a symbol means, and the length of its code.
pub data Entry { value: u16 = 0, kind: u8 = invalid, length: Length = 0 }
  where kind > max_extra_bits or value >= 1  // No copy has a size or a distance of 0.

type SymbolCount = Int where 0 <= it <= symbol_slots
type Offset = Int where -(1 << max_length) <= it <= symbol_slots + 1

// Read with its first bit highest, and padded to the longest length, each code is above the last.
pub type Lookup {
  // In the order of their codes. The last takes those with none.
  sorted: [Entry; symbol_slots + 1],

  // For each length: where its entries end in `sorted`, the first padded code that's longer, and
  // what to add to one of its codes to find that code's entry.
  ends: [SymbolCount; max_length + 1],
  limits: [u16; max_length + 1],
  offsets: [Offset; max_length + 2],
}
  claim @ends[0] == 0 and @limits[0] == 0

// What the code at the start of these bits stands for.
pub spec fn Lookup.entry_for(self, window: u16) -> Entry {
  opaque

  @find_code(window)
}

// Each symbol's code leads to its meaning, whatever bits follow it.
pub spec fn Lookup.reads(self, lengths: [Length], meanings: [Entry]) -> Bool {
  opaque

  require lengths.size <= meanings.size

  every symbol, length in lengths {
    length == 0 or @stands_for(code.code_of(lengths, symbol), Entry { ..meanings[symbol], length })
  }
}

pub spec fn Lookup.stands_for(self, index: Int, entry: Entry) -> Bool {
  every window: u16 {
    if low(window, entry.length) == index { @entry_for(window) == entry }
  }
}

pub fn Lookup.new() -> Lookup {
  Lookup {
    sorted: [Entry {}; symbol_slots + 1],
    ends: [0; max_length + 1],
    limits: [0; max_length + 1],
    offsets: [symbol_slots + 1; max_length + 2],
  }
}

const reversed_bytes: [u8; 256] = make_reversed_bytes()

fn make_reversed_bytes() -> [u8; 256] {
  var bytes = [u8(0); 256]
  for byte in 0..256 { bytes[byte] = u8(byte).reverse_bits() }
  bytes
}

inline fn reversed(word: u16) -> u16 {
  claim result == word.reverse_bits()

  (u16(reversed_bytes[word & 0xff]) << 8) | u16(reversed_bytes[word >> 8])
}

// Returns false if the lengths don't make a code. As in zlib, a code may have a gap only if it has
// one symbol of one bit, or no symbols.
pub simd fn Lookup.build(edit self, lengths: [Length], meanings: [Entry]) -> Bool {
  require lengths.size <= meanings.size <= symbol_slots
  claim if code.is_complete(lengths) { result }
  claim if result {
    @is_sound() and @reads(lengths, meanings) and @is_for(lengths)
  }

  var counts = [0; max_length + 1]
  for symbol, length in lengths {
    invariant counts.sum() == symbol
    invariant every k in 0..=max_length { counts[k] == lengths[..symbol].count_of(u8(k)) }

    counts[length] += 1
  }

  var starts = [symbol_slots; max_length + 1], listed = 0, space = 0
  for length in 1..max_length + 1 {
    invariant listed == counts[1..length].sum() and starts[0] == symbol_slots
    invariant listed == count_below(lengths, length) and space == code.space_below(lengths, length)
    invariant every k in 1..length {
      starts[k] == count_below(lengths, k) and @has_length(lengths, k)
    }

    proof next_length(lengths, u8(length))
    starts[length] = listed
    @offsets[length] = listed - (space >> (max_length - length))
    listed += counts[length]
    space += counts[length] << (max_length - length)
    if space > 1 << max_length { return false }
    @ends[length] = listed
    @limits[length] = u16(space)
  }

  if space != 1 << max_length and not (listed <= 1 and listed == counts[1]) {
    proof code.all_space(lengths, max_length + 1)
    return false
  }

  for symbol, length in lengths {
    invariant starts[0] == symbol_slots
    invariant every k in 1..=max_length {
      starts[k] == count_below(lengths, k) + lengths[..symbol].count_of(u8(k))
    }

    invariant every k in 1..=max_length {
      0 <= starts[k] and starts[k] + lengths[symbol..].count_of(u8(k)) <= symbol_slots
    }

    spec before = @sorted
    @sorted[starts[length]] = Entry { ..meanings[symbol], length }
    proof place_one(before, @sorted, lengths, meanings, symbol)
    starts[length] += Int(length != 0)
  }

  proof is_built(self, lengths, meanings)
  true
}

// The bits have to go on for as long as the longest code.
pub inline fn Lookup.find(self, next: u64) -> Entry {
  claim result == @entry_for(u16.wrap(next))

  @find_code(u16.wrap(next))
}

inline fn Lookup.find_code(self, window: u16) -> Entry {
  padded = reversed(window)
  length = masks.bitmask_x16(k => padded >> 1 >= @limits[k]).count_ones()

  // Bits that are past every limit start no code, and their offset leads past every entry.
  @sorted.get(@offsets[length] + (Int(padded) >> (16 - length))) else Entry { kind: invalid }
}

// The codes of one length have the places from where the last length's end to where their own do.
pub inline fn Lookup.end_of(self, length: Int) -> SymbolCount {
  require 0 <= length <= max_length

  @ends[length]
}

// Returns the code at this place, with its first bit lowest, and its entry.
//
// To fill a table that's indexed by the next few bits, start with one item, and double it before
// each length's codes go in. That repeats the shorter ones wherever they belong.
pub inline fn Lookup.code_at(self, length: Int, place: Int) -> (Int, Entry) {
  require 1 <= length <= max_length, 0 <= place < symbol_slots
  proved require @is_sound() and @end_of(length - 1) <= place < @end_of(length)
  claim 0 <= result.0 < 1 << length
    and result.1.length == length
    and @stands_for(result.0, result.1)
  claim every window: u16 {
    (low(window, length) == result.0)
      == (@start_at(length, place) <= padded_code(window) < @start_at(length, place + 1))
  }

  padded = u16.wrap(place - @offsets[length]) <<% (16 - length)
  proof code_is_at(self, u8(length), place, padded)
  (Int(reversed(padded)) & ((1 << length) - 1), @sorted[place])
}

// A table of what each of the next few bits starts with, for a code that has no longer ones.
pub inline fn Lookup.short_table(self) -> [Entry; 1 << max_table_length] {
  proved require @is_sound()
  claim if @is_short() {
    every window: u16 { result[low(window, max_table_length)] == @entry_for(window) }
  }

  var entries = [Entry {}; 1 << max_table_length]
  for length in 1..max_table_length + 1 {
    invariant @is_listed(entries, length - 1, @limits[length - 1])

    double(edit entries, length)
    for place in @end_of(length - 1)..@end_of(length) {
      invariant @is_listed(entries, length, @start_at(length, place))

      (index, entry) = @code_at(length, place)
      entries[index] = entry
    }
  }

  entries
}

// Repeats the items that a table has before the codes of this length go in.
pub inline fn double<T: Plain>(edit table: [T], length: Int) {
  require 1 <= length <= max_length, 1 << length <= table.size
  claim table.size == old table.size
    and every i in (1 << length)..table.size { identical(table[i], (old table)[i]) }
  claim every window: u16 {
    identical(table[low(window, length)], (old table)[low(window, length - 1)])
  }

  half = 1 << (length - 1)
  table.copy_items(0, half, half)
}
