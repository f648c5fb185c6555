// The table at the start of a dynamic block, which gives the lengths of the block's codes (RFC
// 1951, section 3.2.7).

import ./bit_writer { BitWriter }
import ./format { Length, Lengths, table_extra_bits, table_order, table_symbol_count }
import ./huffman

// How a table will be written, and exactly how many bits that takes.
pub type CodeTable {
  pub readonly bits: Int,
  own_lengths: [Length; table_symbol_count],
  own_count: Size,  // How many of its own lengths are written. The rest are 0.
}

// The sizes of the fields that say how many symbols of each alphabet are listed.
const count_bits = 5 + 5 + 4
const own_length_bits = 3

pub fn CodeTable.of(lengths: Lengths) -> CodeTable {
  var counts = [0; table_symbol_count], own_lengths: [Length; table_symbol_count] = [0; 19]
  each_table_symbol(lengths, (symbol, _) => counts[symbol] += 1)
  huffman.choose_lengths(counts, format.max_table_length, edit own_lengths)

  var own_count = table_symbol_count
  while own_count > 4 and own_lengths[table_order[own_count - 1]] == 0 { own_count -= 1 }

  var bits = count_bits + own_count * own_length_bits
  for symbol, count in counts {
    bits += count * Int(own_lengths[symbol] + table_extra_bits[symbol])
  }

  CodeTable { bits, own_lengths, own_count }
}

// The lengths have to be the ones that the table was made from.
pub fn CodeTable.write(self, lengths: Lengths, edit writer: BitWriter, edit page: [u8]) {
  (symbols, distances) = listed_counts(lengths)
  writer.put(edit page, u64(symbols - format.first_copy_symbol), 5)
  writer.put(edit page, u64(distances - 1), 5)
  writer.put(edit page, u64(@own_count - 4), 4)
  for symbol in table_order[..@own_count] {
    writer.put(edit page, @own_lengths[symbol], own_length_bits)
  }

  var codes = [u16(0); table_symbol_count]
  huffman.assign_codes(@own_lengths, edit codes)
  each_table_symbol(lengths, (symbol, extra) => {
    length = Int(@own_lengths[symbol])
    bits = u64(codes[symbol]) | (u64(extra) << length)
    writer.put(edit page, bits, length + Int(table_extra_bits[symbol]))
  })
}

// How many symbols of each alphabet are listed. Those at the end that have no code are left out.
fn listed_counts(lengths: Lengths) -> (Size, Size) {
  var symbols = format.symbol_count, distances = format.distance_symbol_count
  while symbols > format.first_copy_symbol and lengths.symbols[symbols - 1] == 0 { symbols -= 1 }
  while distances > 1 and lengths.distances[distances - 1] == 0 { distances -= 1 }
  (symbols, distances)
}

// Visits each symbol of the table, with the value of its extra bits. Pricing and writing both go
// through here, so they can't disagree about the runs.
inline fn each_table_symbol(lengths: Lengths, visit: fn(Int, Int)) {
  // The two alphabets are listed as one, so a run may cross from the first into the second.
  (symbols, distances) = listed_counts(lengths)
  size = symbols + distances
  var listed = [u8(0); format.symbol_count + format.distance_symbol_count]
  for i in 0..symbols { listed[i] = lengths.symbols[i] }
  for i in 0..distances { listed[symbols + i] = lengths.distances[i] }

  var at = 0
  while at < size {
    length = listed[at]
    start = at
    at += 1
    while at < size and listed[at] == length { at += 1 }

    var left = at - start
    if length == 0 {
      while left >= 3 {
        run = min(left, 138)
        if run >= 11 {
          visit(format.many_zeros, run - 11)
        } else {
          visit(format.few_zeros, run - 3)
        }

        left -= run
      }
    } else if left >= 4 {
      visit(length, 0)
      left -= 1
      while left >= 3 {
        run = min(left, 6)
        visit(format.repeat_previous, run - 3)
        left -= run
      }
    }

    for _ in 0..left { visit(length, 0) }
  }
}
