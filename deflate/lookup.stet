// Finds which symbol's code comes next in a stream of bits.

must not panic

import ./format { Length, max_length, symbol_slots }

// A kind of up to 13 is a number of extra bits, which are added to the value. These are the others.
pub const max_extra_bits = 13
pub const literal = 16
pub const end = 17
pub const invalid = 18
const not_listed = 19

// What a symbol means, and the length of its code.
pub data Entry { value: u16 = 0, kind: u8 = invalid, length: Length = 0 }
  where kind > max_extra_bits or value >= 1  // No copy has a size or a distance of 0.

type SymbolCount = Int where 0 <= it <= symbol_slots

// A code that fits in an index of `short` is found there in one step. Longer ones are rare, and are
// searched for by length. A table for them would cost more to build than it saves in one page.
pub type Lookup<n> {
  short: [Entry; n],
  sorted: [Entry; symbol_slots],        // In the order of their codes.
  ends: [SymbolCount; max_length + 1],  // Where each length's entries end in `sorted`.
}

pub fn Lookup.new() -> Lookup<n> {
  Lookup { short: [Entry {}; n], sorted: [Entry {}; symbol_slots], ends: [0; max_length + 1] }
}

// Returns false if the lengths don't make a code. As in zlib, a code may have a gap only if it has
// one symbol of one bit, or no symbols.
pub fn Lookup.build(edit self, lengths: [Length], meanings: [Entry]) -> Bool {
  require lengths.size <= meanings.size <= symbol_slots

  var counts = [0; max_length + 1]
  for symbol, length in lengths {
    invariant counts.sum() == symbol
    invariant every k in 0..=max_length { counts[k] == lengths[..symbol].count_of(u8(k)) }

    counts[length] += 1
  }

  var starts = [0; max_length + 1], listed = 0, space = 0
  for length in 1..max_length + 1 {
    invariant listed == counts[1..length].sum()

    starts[length] = listed
    listed += counts[length]
    @ends[length] = listed
    space += counts[length] << (max_length - length)
  }

  if space != 1 << max_length and not (listed <= 1 and listed == counts[1]) { return false }

  for symbol, length in lengths {
    invariant every k in 1..=max_length {
      0 <= starts[k] and starts[k] + lengths[symbol..].count_of(u8(k)) <= symbol_slots
    }

    if length == 0 { continue }
    @sorted[starts[length]] = Entry { ..meanings[symbol], length }
    starts[length] += 1
  }

  // The table doubles for each length, which repeats the shorter codes wherever they belong.
  @short[0] = Entry { kind: not_listed }
  var size = 1, code = u16(0)
  for length in 1..=max_length {
    if 2 * size > n { break }
    @short.copy_items(0, size, size)
    size *= 2
    for next in @ends[length - 1]..@ends[length] {
      @short[Int(code.reverse_bits()) & (n - 1)] = @sorted[next]
      code +%= u16(0x1_0000 >> length)
    }
  }

  true
}

// The bits have to go on for as long as the longest code.
pub inline fn Lookup.find(self, bits: u64) -> Entry {
  entry = @short[Int(bits & u64(n - 1))]
  if entry.kind != not_listed { return entry }
  search(@sorted, @ends, bits)
}

fn search(sorted: [Entry; symbol_slots], ends: [SymbolCount; max_length + 1], bits: u64) -> Entry {
  code = Int(u16.wrap(bits).reverse_bits())

  // How far the bits so far are past the last code that's shorter.
  var rank = 0
  for length in 1..=max_length {
    rank = 2 * rank + ((code >> (16 - length)) & 1)
    index = ends[length - 1] + rank
    if index < ends[length] { return sorted[index] }
    rank = index - ends[length]
  }

  Entry { kind: invalid }
}
