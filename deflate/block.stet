// Works out exactly how many bits some tokens take as one DEFLATE block, and writes that block.
//
// The price depends only on how often each symbol comes up, so tokens can be added and taken back
// without writing anything.

import ./bit_writer { BitWriter }
import ./code_table { CodeTable }
import ./format { Lengths, distance_slots, distance_symbol_count, symbol_count, symbol_slots }
import ./huffman
import ./token { Token, distance_extra_bits, symbol_extra_bits }

// How many times each symbol comes up in a block.
pub type Counts { symbols: [Int; symbol_slots], distances: [Int; distance_slots] }

// The counts of a block with no tokens, which still has to end.
pub fn Counts.new() -> Counts {
  var counts = Counts { symbols: [0; symbol_slots], distances: [0; distance_slots] }
  counts.symbols[format.end_of_block] = 1
  counts
}

pub inline fn Counts.add(edit self, token: Token) {
  @symbols[token.symbol] += 1
  @distances[token.distance_symbol] += 1
}

pub inline fn Counts.remove(edit self, token: Token) {
  @symbols[token.symbol] -= 1
  @distances[token.distance_symbol] -= 1
}

// The codes that a block will use, and its exact size with them.
pub type Plan {
  pub readonly bits: Size,
  pub readonly lengths: Lengths,
  code_table: CodeTable?,  // A block that uses the fixed codes has no table.
}

// Chooses the fixed codes, or codes made for these counts if they save more than their table costs.
pub fn Plan.of(counts: Counts) -> Plan {
  var lengths = Lengths { symbols: [0; symbol_slots], distances: [0; distance_slots] }
  huffman.choose_lengths(counts.symbols, format.max_length, edit lengths.symbols)
  huffman.choose_lengths(
    counts.distances[..distance_symbol_count],
    format.max_length,
    edit lengths.distances[..distance_symbol_count],
  )

  code_table = CodeTable.of(lengths)
  dynamic_bits = format.header_bits + code_table.bits + counts.bits_with(lengths)
  fixed_bits = format.header_bits + counts.bits_with(format.fixed_lengths)
  if dynamic_bits < fixed_bits {
    Plan { bits: dynamic_bits, lengths, code_table }
  } else {
    Plan { bits: fixed_bits, lengths: format.fixed_lengths, code_table: none }
  }
}

fn Counts.bits_with(self, lengths: Lengths) -> Int {
  var bits = 0
  for symbol in 0..symbol_count {
    bits += @symbols[symbol] * Int(lengths.symbols[symbol] + symbol_extra_bits[symbol])
  }

  for symbol in 0..distance_symbol_count {
    bits += @distances[symbol] * Int(lengths.distances[symbol] + distance_extra_bits[symbol])
  }

  bits
}

// A symbol's code, and how many bits it takes without its extra bits and with them.
data Spelling { code: u16 = 0, length: format.Length = 0, total_length: u8 = 0 }

// Writes the tokens that the plan's counts came from, and pads the page with zeros. Returns the
// number of bytes before the padding.
pub fn Plan.write(self, tokens: [Token], edit page: [u8]) -> Size {
  require @bits <= 8 * page.size
  claim result <= page.size and every i in result..page.size { page[i] == 0 }

  var writer = BitWriter.new()
  if @code_table is some(code_table) {
    writer.put(edit page, format.last_dynamic_block, format.header_bits)
    code_table.write(@lengths, edit writer, edit page)
  } else {
    writer.put(edit page, format.last_fixed_block, format.header_bits)
  }

  symbols = spellings(@lengths.symbols, symbol_extra_bits)
  var distances = spellings(@lengths.distances, distance_extra_bits)
  distances[token.no_distance] = Spelling {}
  writer = write_tokens(tokens, symbols, distances, writer, edit page)
  end = symbols[format.end_of_block]
  writer.put(edit page, end.code, end.length)
  if writer.bits_written() != @bits { panic("a block's size wasn't what it was priced at") }

  used = @bits.ceil_div(8)
  page[used..].fill(0)
  used
}

fn spellings<n>(lengths: [format.Length; n], extra_bits: [u8; n]) -> [Spelling; n] {
  var codes = [u16(0); n], spelled = [Spelling {}; n]
  huffman.assign_codes(lengths, edit codes)
  for i, length in lengths {
    spelled[i] = Spelling { code: codes[i], length, total_length: length + extra_bits[i] }
  }

  spelled
}

// The writer is passed by value so that it stays in registers.
simd fn write_tokens(
  tokens: [Token],
  symbols: [Spelling; symbol_slots],
  distances: [Spelling; distance_slots],
  take writer: BitWriter,
  edit page: [u8],
) -> BitWriter {
  for each in tokens {
    first = symbols[each.symbol]
    second = distances[each.distance_symbol]
    first_bits = u64(first.code) | (u64(each.size_extra) << Int(first.length))
    second_bits = u64(second.code) | (u64(each.distance_extra) << Int(second.length))
    bits = first_bits | (second_bits <<% Int(first.total_length))
    writer.put(edit page, bits, Int(first.total_length) + Int(second.total_length))
  }

  writer
}
