// The constants of DEFLATE (RFC 1951), which the writer and the reader share.

pub const min_copy = 3
pub const max_copy = 258
pub const max_distance = 32_768

// No block stands for more than this many times its size, since a copy of 258 bytes takes two bits.
pub const max_ratio = 1032

// The first alphabet has the 256 literal bytes, the end of the block, and then the sizes of copies.
pub const end_of_block = 256
pub const first_copy_symbol = 257
pub const symbol_count = 286

// The second has the distances of copies.
pub const distance_symbol_count = 30

// The fixed codes have two more symbols in each alphabet, which no block may use.
pub const symbol_slots = 288
pub const distance_slots = 32

// A block starts with a bit that's set if it's the last, and two that say which codes it uses.
pub const header_bits = 3
pub const last_fixed_block = 0b01_1
pub const last_dynamic_block = 0b10_1

// A symbol for a size or a distance stands for a base, to which some extra bits are added.
pub const copy_bases: [u16; 29] = [
  3, 4, 5, 6, 7, 8, 9, 10, 11, 13, 15, 17, 19, 23, 27, 31, 35, 43, 51, 59, 67, 83, 99, 115, 131,
  163, 195, 227, 258,
]

pub const copy_extra_bits: [u8; 29] = [
  0, 0, 0, 0, 0, 0, 0, 0, 1, 1, 1, 1, 2, 2, 2, 2, 3, 3, 3, 3, 4, 4, 4, 4, 5, 5, 5, 5, 0,
]

pub const distance_bases: [u16; distance_symbol_count] = [
  1, 2, 3, 4, 5, 7, 9, 13, 17, 25, 33, 49, 65, 97, 129, 193, 257, 385, 513, 769, 1025, 1537, 2049,
  3073, 4097, 6145, 8193, 12_289, 16_385, 24_577,
]

pub const distance_extra_bits: [u8; distance_symbol_count] = [
  0, 0, 0, 0, 1, 1, 2, 2, 3, 3, 4, 4, 5, 5, 6, 6, 7, 7, 8, 8, 9, 9, 10, 10, 11, 11, 12, 12, 13, 13,
]

// A dynamic block starts with a table of its codes' lengths, which has a third alphabet: the
// lengths 0 to 15, and three kinds of run.
pub const repeat_previous = 16  // 3 to 6 times
pub const few_zeros = 17        // 3 to 10
pub const many_zeros = 18       // 11 to 138
pub const table_symbol_count = 19
pub const max_table_length = 7

// The table starts by saying how many symbols of each alphabet it lists. Each count is written in
// so many bits, less the fewest that it can be. For the first alphabet, that's `first_copy_symbol`.
pub const symbol_count_bits = 5
pub const distance_count_bits = 5
pub const own_count_bits = 4
pub const min_distance_count = 1
pub const min_own_count = 4

// The third alphabet's own lengths come next, in this many bits each.
pub const own_length_bits = 3

// A run's extra bits say how much longer it is than the shortest of its kind.
pub const table_extra_bits: [u8; table_symbol_count] = [
  0, 0, 0, 0, 0, 0, 0, 0, 0, 0, 0, 0, 0, 0, 0, 0, 2, 3, 7,
]

pub const min_run = 3

pub inline fn shortest_run(symbol: Int) -> u8 {
  if symbol == many_zeros { 11 } else { min_run }
}

pub inline fn longest_run(symbol: Int) -> Int {
  require repeat_previous <= symbol <= many_zeros

  Int(shortest_run(symbol)) + (1 << Int(table_extra_bits[symbol])) - 1
}

// The order in which the third alphabet's own lengths are written.
pub const table_order: [u8; table_symbol_count] = [
  16, 17, 18, 0, 8, 7, 9, 6, 10, 5, 11, 4, 12, 3, 13, 2, 14, 1, 15,
]

pub const max_length = 15

// The number of bits in a symbol's code, or 0 if it has none.
pub type Length = u8 where it <= max_length

// The lengths of the codes for the first two alphabets.
pub data Lengths { symbols: [Length; symbol_slots], distances: [Length; distance_slots] }

pub const fixed_lengths: Lengths = make_fixed_lengths()

fn make_fixed_lengths() -> Lengths {
  var lengths = Lengths { symbols: [8; symbol_slots], distances: [5; distance_slots] }
  lengths.symbols[144..256].fill(9)
  lengths.symbols[256..280].fill(7)
  lengths
}
