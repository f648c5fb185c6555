// The literals and copies that a block is made of.

import ./format { distance_symbol_count, first_copy_symbol, max_copy, max_distance, min_copy }

pub type CopySize = Int where min_copy <= it <= max_copy
pub type Distance = Int where 1 <= it <= max_distance

type Symbol = u16 where it < format.symbol_count
type DistanceSymbol = u8 where it <= no_distance

// A literal has this in place of a distance symbol. It takes no bits, so tokens can be counted,
// priced and written without asking which kind each one is.
pub const no_distance = distance_symbol_count

// A token is kept as the symbols and extra bits that will be written for it.
pub data Token {
  size: u16,  // The bytes of input that it stands for.
  symbol: Symbol,
  distance_extra: u16,
  distance_symbol: DistanceSymbol,
  size_extra: u8,
}

// The position in `copy_bases` for each size of copy.
const copy_indexes: [u8; max_copy + 1] = make_copy_indexes()

fn make_copy_indexes() -> [u8; max_copy + 1] {
  var indexes = [u8(0); max_copy + 1]
  for index, base in format.copy_bases { indexes[base..].fill(u8(index)) }
  indexes
}

pub inline fn Token.literal(byte: u8) -> Token {
  Token { size: 1, symbol: byte, distance_extra: 0, distance_symbol: no_distance, size_extra: 0 }
}

pub inline fn Token.repeat(size: CopySize, distance: Distance) -> Token {
  // Each power of two has two distance symbols, and the bit below the top one chooses between them.
  offset = u32(distance - 1)
  extra_bits = u64(offset | 2).bit_width() - 2
  index = copy_indexes[size]
  Token {
    size: u16(size),
    symbol: first_copy_symbol + u16(index),
    distance_extra: u16(offset & ((u32(1) << extra_bits) - 1)),
    distance_symbol: u8(2 * extra_bits + Int(offset >> extra_bits)),
    size_extra: u8(size - Int(format.copy_bases[index])),
  }
}

// Returns a copy from the same distance, of fewer bytes.
pub fn Token.trimmed(self, size: CopySize) -> Token {
  require size < @size

  Token.repeat(size, Int(format.distance_bases[@distance_symbol]) + Int(@distance_extra))
}

// The number of extra bits that follow each symbol.
pub const symbol_extra_bits: [u8; format.symbol_slots] =
  spread(format.copy_extra_bits, first_copy_symbol)

pub const distance_extra_bits: [u8; format.distance_slots] = spread(format.distance_extra_bits, 0)

fn spread<n>(values: [u8], start: Size) -> [u8; n] {
  var slots = [u8(0); n]
  slots[start..start + values.size].copy_from(values)
  slots
}
