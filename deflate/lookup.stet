// Finds which symbol's code comes next in a stream of bits.

must not panic

import hint
import ./huffman { Length, max_length, max_symbols }

// A kind of up to 13 is a number of extra bits, which are added to the value. These are the others.
pub const max_extra_bits = 13
pub const literal = 16
pub const end = 17
pub const invalid = 18
const not_listed = 19

// What a symbol means, and the length of its code.
pub data Entry { value: u16 = 0, kind: u8 = invalid, length: Length = 0 }

// A code that fits in an index of `short` is found there in one step. Longer ones are rare, and are
// searched for by length. A table for them would cost more to build than it saves in one page.
pub type Lookup<n> {
  short: [Entry; n],
  sorted: [Entry; max_symbols],  // In the order of their codes.
  counts: [u16; max_length + 1],
}

pub fn Lookup.new() -> Lookup<n> {
  Lookup {
    short: [Entry { kind: 0 }; n],
    sorted: [Entry { kind: 0 }; max_symbols],
    counts: [0; max_length + 1],
  }
}

// Returns false if the lengths don't make a code. As in zlib, a code may have a gap only if it has
// one symbol of one bit, or no symbols.
pub fn Lookup.build(edit self, lengths: [Length], meanings: [Entry]) -> Bool {
  require lengths.size <= meanings.size <= max_symbols

  @counts.fill(0)
  for length in lengths { @counts[length] += 1 }

  var starts = [0; max_length + 1], listed = 0, space = 0
  for length in 1..=max_length {
    starts[length] = listed
    listed += @counts[length]
    space += Int(@counts[length]) << (max_length - length)
  }

  if space != 1 << max_length and not (listed <= 1 and listed == @counts[1]) { return false }

  for symbol, length in lengths {
    if length == 0 { continue }
    @sorted[starts[length]] = Entry { ..meanings[symbol], length }
    starts[length] += 1
  }

  // The table doubles for each length, which repeats the shorter codes wherever they belong.
  @short[0] = Entry { kind: not_listed }
  var size = 1, next = 0, code = u16(0)
  for length in 1..=max_length {
    if 2 * size > n { break }
    @short.copy_items(0, size, size)
    size *= 2
    for _ in 0..@counts[length] {
      @short[Int(code.reverse_bits()) & (n - 1)] = @sorted[next]
      next += 1
      code +%= u16(0x1_0000 >> length)
    }
  }

  true
}

// The bits have to go on for as long as the longest code.
pub inline fn Lookup.find(self, bits: u64) -> Entry {
  entry = @short[Int(bits & u64(n - 1))]
  if entry.kind != not_listed { return entry }
  hint.cold_path()
  search(@sorted, @counts, bits)
}

fn search(sorted: [Entry; max_symbols], counts: [u16; max_length + 1], bits: u64) -> Entry {
  code = Int(u16.wrap(bits).reverse_bits())
  var first_code = 0, first_index = 0
  for length in 1..=max_length {
    rank = (code >> (16 - length)) - first_code
    if rank < counts[length] { return sorted[first_index + rank] }
    first_index += counts[length]
    first_code = 2 * (first_code + counts[length])
  }

  Entry { kind: invalid }
}
