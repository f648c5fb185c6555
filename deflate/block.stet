// Works out exactly how many bits some tokens take as one DEFLATE block, and writes that block.
//
// The price depends only on how often each symbol comes up, so tokens can be added and taken back
// without writing anything.

import ./bit_writer { BitWriter }
import ./code_table { CodeTable }
import ./format { Length, Lengths, distance_slots, symbol_slots }
import ./huffman
import ./token { Token, first_distance_slot, slot_count }

// How many times each slot comes up in a block.
pub type Counts { slots: [Int; slot_count] }

// The counts of a block with no tokens, which still has to end.
pub fn Counts.new() -> Counts {
  var counts = Counts { slots: [0; slot_count] }
  counts.slots[format.end_of_block] = 1
  counts
}

pub inline fn Counts.add(edit self, token: Token) { @slots[token.slot] += 1 }

pub inline fn Counts.remove(edit self, token: Token) { @slots[token.slot] -= 1 }

// The codes that a block will use, and its exact size with them.
pub type Plan {
  pub readonly bits: Size,
  pub readonly lengths: Lengths,
  code_table: CodeTable?,  // A block that uses the fixed codes has no table.
}

// Chooses the fixed codes, or codes made for these counts if they save more than their table costs.
pub fn Plan.of(counts: Counts) -> Plan {
  var lengths = Lengths { symbols: [0; symbol_slots], distances: [0; distance_slots] }
  huffman.choose_lengths(counts.slots[..symbol_slots], format.max_length, edit lengths.symbols)
  huffman.choose_lengths(counts.slots[symbol_slots..], format.max_length, edit lengths.distances)

  code_table = CodeTable.of(lengths)
  dynamic_bits = format.header_bits + code_table.bits + counts.bits_with(lengths)
  fixed_bits = format.header_bits + counts.bits_with(format.fixed_lengths)
  if dynamic_bits < fixed_bits {
    Plan { bits: dynamic_bits, lengths, code_table }
  } else {
    Plan { bits: fixed_bits, lengths: format.fixed_lengths, code_table: none }
  }
}

simd fn Counts.bits_with(self, lengths: Lengths) -> Int {
  var bits = 0
  for slot, length in by_slot(lengths) {
    bits += @slots[slot] * Int(length + token.extra_bits[slot])
  }

  bits
}

pub fn by_slot(lengths: Lengths) -> [Length; slot_count] {
  var slots: [Length; slot_count] = [0; slot_count]
  slots[..first_distance_slot].copy_from(lengths.symbols)
  slots[first_distance_slot..].copy_from(lengths.distances)
  slots
}

// Writes the tokens that the plan's counts came from, in two parts, and pads the page with zeros.
// Returns the number of bytes before the padding.
pub fn Plan.write(self, tokens: [Token], tail: [Token], edit page: [u8]) -> Size {
  require @bits <= 8 * page.size
  claim result <= page.size and every i in result..page.size { page[i] == 0 }

  var writer = BitWriter.new()
  if @code_table is some(code_table) {
    writer.put(edit page, format.last_dynamic_block, format.header_bits)
    code_table.write(edit writer, edit page)
  } else {
    writer.put(edit page, format.last_fixed_block, format.header_bits)
  }

  spellings = Spellings.of(@lengths)
  writer = write_tokens(tokens, spellings, writer, edit page)
  writer = write_tokens(tail, spellings, writer, edit page)
  writer = write_tokens([Token.end_of_block()], spellings, writer, edit page)
  if writer.bits_written() != @bits { panic("a block's size wasn't what it was priced at") }

  used = @bits.ceil_div(8)
  page[used..].fill(0)
  used
}

type Width = Int where 0 <= it <= 2 * format.max_length

// A token is written as `value * scale + offset`, in `width` bits. That's its code and then its
// extra bits, since the offset has the code less the scaled base, which may wrap below zero.
type Spellings {
  scales: [u64; slot_count],
  offsets: [u64; slot_count],
  widths: [Width; slot_count],
}

simd fn Spellings.of(lengths: Lengths) -> Spellings {
  var codes = [u16(0); slot_count]
  huffman.assign_codes(lengths.symbols, edit codes[..first_distance_slot])
  huffman.assign_codes(lengths.distances, edit codes[first_distance_slot..])

  var spellings = Spellings {
    scales: [0; slot_count],
    offsets: [0; slot_count],
    widths: [0; slot_count],
  }

  for slot, length in by_slot(lengths) {
    spellings.scales[slot] = u64(1) << Int(length)
    spellings.offsets[slot] = u64(codes[slot]) -% (u64(token.bases[slot]) << Int(length))
    spellings.widths[slot] = Int(length) + Int(token.extra_bits[slot])
  }

  spellings
}

inline fn Spellings.bits(self, each: Token) -> u64 {
  u64(each.value) *% @scales[each.slot] +% @offsets[each.slot]
}

// This many tokens nearly always fit in one write.
const group_size = 4

// The writer is passed by value so that it stays in registers.
simd fn write_tokens(
  tokens: [Token],
  spellings: Spellings,
  take writer: BitWriter,
  edit page: [u8],
) -> BitWriter {
  var next = 0
  while next < tokens.size {
    while next + group_size <= tokens.size and writer.has_room_for_word(page) {
      var bits = u64(0), width = 0
      for k in reverse 0..group_size {
        each = tokens[next + k]
        bits = (bits <<% spellings.widths[each.slot]) | spellings.bits(each)
        width += spellings.widths[each.slot]
      }

      if width > bit_writer.max_bits { break }
      writer.put(edit page, bits, width)
      next += group_size
    }

    if next < tokens.size {
      writer.put(edit page, spellings.bits(tokens[next]), spellings.widths[tokens[next].slot])
      next += 1
    }
  }

  writer
}
