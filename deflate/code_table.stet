// The table at the start of a dynamic block, which gives the lengths of the block's codes (RFC
// 1951, section 3.2.7).

import masks
import ./bit_writer { BitWriter }
import ./format { Length, Lengths, table_extra_bits, table_order, table_symbol_count }
import ./huffman
import ./token { slot_count }

// How a table will be written, and exactly how many bits that takes.
pub type CodeTable {
  pub readonly bits: Int,
  own_lengths: [Length; table_symbol_count],
  own_count: Size,  // How many of its own lengths are written. The rest are 0.
}

// The sizes of the fields that say how many symbols of each alphabet are listed.
const count_bits = 5 + 5 + 4
const own_length_bits = 3

pub simd fn CodeTable.of(lengths: Lengths) -> CodeTable {
  listing = Listing.of(lengths)
  var counts = [0; table_symbol_count], own_lengths: [Length; table_symbol_count] = [0; 19]
  for length in 0..=format.max_length { counts[length] = listing.count(u8(length)) }
  listing.each_run((start, size, symbol, _) => {
    counts[listing.lengths[start]] -= size
    counts[symbol] += 1
  })

  huffman.choose_lengths(counts, format.max_table_length, edit own_lengths)

  var own_count = table_symbol_count
  while own_count > 4 and own_lengths[table_order[own_count - 1]] == 0 { own_count -= 1 }

  var bits = count_bits + own_count * own_length_bits
  for symbol, count in counts {
    bits += count * Int(own_lengths[symbol] + table_extra_bits[symbol])
  }

  CodeTable { bits, own_lengths, own_count }
}

// The lengths have to be the ones that the table was made from.
pub simd fn CodeTable.write(self, lengths: Lengths, edit writer: BitWriter, edit page: [u8]) {
  listing = Listing.of(lengths)
  writer.put(edit page, u64(listing.symbols - format.first_copy_symbol), 5)
  writer.put(edit page, u64(listing.size - listing.symbols - 1), 5)
  writer.put(edit page, u64(@own_count - 4), 4)
  for symbol in table_order[..@own_count] {
    writer.put(edit page, @own_lengths[symbol], own_length_bits)
  }

  var codes = [u16(0); table_symbol_count], local = writer, at = 0
  huffman.assign_codes(@own_lengths, edit codes)
  listing.each_run((start, size, symbol, extra) => {
    for each in listing.lengths[at..start] { local.put(edit page, codes[each], @own_lengths[each]) }
    length = Int(@own_lengths[symbol])
    bits = u64(codes[symbol]) | (u64(extra) << length)
    local.put(edit page, bits, length + Int(table_extra_bits[symbol]))
    at = start + size
  })

  for each in listing.lengths[at..listing.size] {
    local.put(edit page, codes[each], @own_lengths[each])
  }

  writer = local
}

// How many lengths are compared at once.
const row_size = 32
const max_listed = format.symbol_count + format.distance_symbol_count

// What a listing has after its end.
const unlisted = 16

type Listed = u8 where it <= unlisted
type ListedCount = Int where 0 <= it <= max_listed

// The two alphabets are listed as one, so a run may cross from the first into the second.
type Listing { lengths: [Listed; slot_count + row_size], symbols: ListedCount, size: ListedCount }

// Those at the end of each alphabet that have no code are left out.
inline fn Listing.of(lengths: Lengths) -> Listing {
  var symbols = format.symbol_count, distances = format.distance_symbol_count
  while symbols > format.first_copy_symbol and lengths.symbols[symbols - 1] == 0 { symbols -= 1 }
  while distances > 1 and lengths.distances[distances - 1] == 0 { distances -= 1 }

  var listed: [Listed; slot_count + row_size] = [unlisted; slot_count + row_size]
  for i, length in lengths.symbols { listed[i] = length }
  for i, length in lengths.distances { listed[symbols + i] = length }
  for i in 0..row_size { listed[symbols + distances + i] = unlisted }
  Listing { lengths: listed, symbols, size: symbols + distances }
}

inline fn Listing.count(self, length: u8) -> Int {
  var count = 0
  for at in 0..slot_count by row_size {
    count += masks.bitmask_x32(k => @lengths[at + k] == length).count_ones()
  }

  count
}

// Visits each run that's written as one symbol, with its start and size, that symbol and the value
// of its extra bits. Other lengths are written as they are. Pricing and writing both go through
// here, so they can't disagree about the runs.
inline fn Listing.each_run(self, visit: fn(Int, Int, Int, Int)) {
  var at = 0
  while at < @size {
    // It takes three zeros to make a run, or four of any other length.
    starts = masks.bitmask_x32(k => {
      first = @lengths[at + k]
      (first == @lengths[at + k + 1])
        & (first == @lengths[at + k + 2])
        & ((first == @lengths[at + k + 3]) | (first == 0))
    })

    at += starts.trailing_zeros()
    if starts == 0 or at >= @size { continue }

    length = @lengths[at]
    var end = at
    loop {
      others = masks.bitmask_x32(k => @lengths[end + k] != length)
      end += others.trailing_zeros()
      if others != 0 { break }
    }

    // Any length but zero is written once before it's repeated.
    at += Int(length != 0)
    while end - at >= 3 {
      size = min(end - at, if length == 0 { 138 } else { 6 })
      zeros = if size >= 11 { format.many_zeros } else { format.few_zeros }
      symbol = if length == 0 { zeros } else { format.repeat_previous }
      visit(at, size, symbol, size - if size >= 11 { 11 } else { 3 })
      at += size
    }

    at = end
  }
}
