// The literals and copies that a block is made of.

import ./format { first_copy_symbol, max_copy, max_distance, min_copy }

pub type CopySize = Int where min_copy <= it <= max_copy
pub type Distance = Int where 1 <= it <= max_distance

// The two alphabets are numbered as one, so that tokens can be counted, priced and written without
// asking which kind each one is.
pub const first_distance_slot = format.symbol_slots
pub const slot_count = first_distance_slot + format.distance_slots

// Each alphabet has two slots at its end that no block may use, and so no token has.
pub type Slot = u16
  where it < first_distance_slot + format.distance_symbol_count,
    it < format.symbol_count or it >= first_distance_slot

// A literal is one token, and a copy is two: its size, and then its distance. The value is that
// size or distance, or 1 for a literal.
pub type Token { pub readonly slot: Slot, pub readonly value: u16 }
  // The slot's base and its extra bits can spell the value.
  claim 0 <= @value - bases[@slot] < 1 << extra_bits[@slot]
  claim @slot >= first_copy_symbol or @value == 1
  claim @slot >= first_distance_slot or @value <= max_copy

// The slot for each size of copy.
const size_slots: [Slot; max_copy + 1] = make_size_slots()

fn make_size_slots() -> [Slot; max_copy + 1] {
  var slots: [Slot; max_copy + 1] = [0; max_copy + 1]
  for index, base in format.copy_bases { slots[base..].fill(u16(first_copy_symbol + index)) }
  slots
}

pub inline fn Token.literal(byte: u8) -> Token {
  claim result.slot == byte and result.value == 1

  Token { slot: byte, value: 1 }
}

pub fn Token.end_of_block() -> Token { Token { slot: format.end_of_block, value: 1 } }

pub inline fn Token.copy_size(size: CopySize) -> Token {
  claim result.is_copy_size() and result.value == size

  // Symbol 284 could spell the largest size too, but the format gives that a symbol of its own.
  claim (result.slot == format.symbol_count - 1) == (size == max_copy)

  Token { slot: size_slots[size], value: u16(size) }
}

pub inline fn Token.distance(distance: Distance) -> Token {
  claim result.is_distance() and result.value == distance

  // Each power of two has two distance symbols, and the bit below the top one chooses between them.
  offset = u64(distance - 1)
  extra = (offset | 2).bit_width() - 2
  Token { slot: u16(first_distance_slot + 2 * extra + Int(offset >> extra)), value: u16(distance) }
}

pub spec fn Token.is_copy_size(self) -> Bool { first_copy_symbol <= @slot < first_distance_slot }

pub inline fn Token.is_distance(self) -> Bool { @slot >= first_distance_slot }

// The bytes of input that it stands for.
pub inline fn Token.size(self) -> u16 {
  if @is_distance() { 0 } else { @value }
}

// A token is written as its slot's code, and then what its value has above the slot's base.
pub const bases: [u16; slot_count] = by_slot(1, format.copy_bases, format.distance_bases)

pub const extra_bits: [u8; slot_count] =
  by_slot(0, format.copy_extra_bits, format.distance_extra_bits)

fn by_slot<T: Plain>(other: T, sizes: [T], distances: [T]) -> [T; slot_count] {
  require sizes.size <= format.symbol_count - first_copy_symbol,
    distances.size <= format.distance_slots

  var slots = [other; slot_count]
  slots[first_copy_symbol..][..sizes.size].copy_from(sizes)
  slots[first_distance_slot..][..distances.size].copy_from(distances)
  slots
}
