// Works out exactly how many bits some tokens take as one DEFLATE block, and writes that block.
//
// The price depends only on how often each symbol comes up, so tokens can be added and taken back
// without writing anything.

must not panic

part proofs/block

import ./bit_writer { BitWriter }
import ./bits { low_bits }
import ./code
import ./code_table { CodeTable }
import ./format { Length, Lengths, distance_slots, symbol_slots }
import ./huffman
import ./rfc { tokens_bits }
import ./token { Slot, Token, first_distance_slot, slot_count }

// How many times each slot comes up in a block.
pub type Counts { slots: [Int; slot_count] }

// They're the counts of a block with these tokens.
pub spec fn Counts.are_of(self, tokens: [Token]) -> Bool {
  opaque

  claim if result { @is_in_range() }

  tokens.size < huffman.max_count and every slot, count in @slots {
    count == count_in(tokens, slot) + Int(slot == format.end_of_block)
  }
}

pub spec fn Counts.is_in_range(self) -> Bool {
  every count in @slots { 0 <= count <= huffman.max_count }
}

pub spec fn Counts.changes_to(self, after: Counts, token: Token, change: Int) -> Bool {
  every slot, count in @slots {
    after.slots[slot] == count + if slot == token.slot { change } else { 0 }
  }
}

spec fn count_in(tokens: [Token], slot: Int) -> Int { tokens.count(each => each.slot == slot) }

// The counts of a block with no tokens, which still has to end.
pub fn Counts.new() -> Counts {
  claim result.are_of([])

  var counts = Counts { slots: [0; slot_count] }
  counts.slots[format.end_of_block] = 1
  counts
}

pub inline fn Counts.add(edit self, token: Token) {
  proved require @is_in_range()
  claim (old self).changes_to(self, token, 1)

  @slots[token.slot] += 1
}

pub inline fn Counts.remove(edit self, token: Token) {
  proved require @is_in_range()
  claim (old self).changes_to(self, token, -1)

  @slots[token.slot] -= 1
}

// The codes that a block will use, and its exact size with them.
pub type Plan {
  pub readonly bits: Size,
  pub readonly lengths: Lengths,
  code_table: CodeTable?,  // A block that uses the fixed codes has no table.
}

pub spec fn Plan.header(self) -> rfc.Header {
  rfc.Header { lengths: @lengths, table: if @code_table is some(own) { own.table() } else { none } }
}

// It has a code for each of these tokens, and `bits` is exactly the size of their block.
pub spec fn Plan.is_for(self, tokens: [Token]) -> Bool {
  opaque

  @is_sound()
    and rfc.have_codes(@lengths, tokens + [Token.end_of_block()])
    and @bits == rfc.block_bits(@header(), tokens).size
}

spec fn Plan.is_sound(self) -> Bool {
  @header().is_valid() and if @code_table is some(own) { own.is_for(@lengths) }
}

// Chooses the fixed codes, or codes made for these counts if they save more than their table costs.
pub fn Plan.of(counts: Counts) -> Plan {
  proved require counts.are_possible()
  claim result.suits(counts)
  claim never panics
  claim terminates

  var lengths = Lengths { symbols: [0; symbol_slots], distances: [0; distance_slots] }
  huffman.choose_lengths(counts.slots[..symbol_slots], format.max_length, edit lengths.symbols)
  huffman.choose_lengths(counts.slots[symbol_slots..], format.max_length, edit lengths.distances)

  code_table = CodeTable.of(lengths)
  proof fixed_codes_are_complete()
  dynamic_bits = format.header_bits + code_table.bits + counts.bits_with(lengths)
  fixed_bits = format.header_bits + counts.bits_with(format.fixed_lengths)
  if dynamic_bits < fixed_bits {
    Plan { bits: dynamic_bits, lengths, code_table }
  } else {
    Plan { bits: fixed_bits, lengths: format.fixed_lengths, code_table: none }
  }
}

simd fn Counts.bits_with(self, lengths: Lengths) -> Int {
  proved require @are_possible()
  claim result == bits_below(self, lengths, slot_count) and 0 <= result <= 32 * huffman.max_count

  var total = 0
  for slot, length in by_slot(lengths) {
    invariant total == bits_below(self, lengths, slot) and 0 <= total <= 32 * @slots[..slot].sum()

    total += @slots[slot] * Int(length + token.extra_bits[slot])
  }

  total
}

pub fn by_slot(lengths: Lengths) -> [Length; slot_count] {
  claim every slot, length in result { length == rfc.length_of(lengths, slot) }

  var slots: [Length; slot_count] = [0; slot_count]
  slots[..first_distance_slot].copy_from(lengths.symbols)
  slots[first_distance_slot..].copy_from(lengths.distances)
  slots
}

// Writes the tokens that the plan's counts came from, in two parts, and pads the page with zeros.
// Returns the number of bytes before the padding.
pub fn Plan.write(self, tokens: [Token], tail: [Token], edit page: [u8]) -> Size {
  require @bits <= 8 * page.size
  proved require @is_for(tokens + tail)
  claim result <= page.size and every i in result..page.size { page[i] == 0 }
  claim result == @bits.ceil_div(8) and rfc.has_block(page, @header(), tokens + tail)

  proof parts_of(self, tokens, tail)
  var writer = BitWriter.new()
  if @code_table is some(code_table) {
    writer.put(edit page, format.last_dynamic_block, format.header_bits)
    code_table.write(edit writer, edit page)
  } else {
    writer.put(edit page, format.last_fixed_block, format.header_bits)
  }

  prove writer.is_on(page) and writer.written(page) == @header().bits()
  spellings = Spellings.of(@lengths)
  writer = write_tokens(tokens, spellings, writer, edit page)
  writer = write_tokens(tail, spellings, writer, edit page)
  writer = write_tokens([Token.end_of_block()], spellings, writer, edit page)

  spec unpadded = page
  used = @bits.ceil_div(8)
  page[used..].fill(0)
  proof bits.same_bytes(page, unpadded, used)
  used
}

type Width = Int where 0 <= it <= 2 * format.max_length

// A token is written as `value * scale + offset`, in `width` bits. That's its code and then its
// extra bits, since the offset has the code less the scaled base, which may wrap below zero.
type Spellings {
  scales: [u64; slot_count],
  offsets: [u64; slot_count],
  widths: [Width; slot_count],
  lengths: ProofOnly<Lengths>,
}

simd fn Spellings.of(lengths: Lengths) -> Spellings {
  claim result.lengths == lengths and result.are_right()

  var codes = [u16(0); slot_count]
  huffman.assign_codes(lengths.symbols, edit codes[..first_distance_slot])
  huffman.assign_codes(lengths.distances, edit codes[first_distance_slot..])

  var spellings = Spellings {
    scales: [0; slot_count],
    offsets: [0; slot_count],
    widths: [0; slot_count],
    lengths: proof_only(lengths),
  }

  for slot, length in by_slot(lengths) {
    spellings.scales[slot] = u64(1) << Int(length)
    spellings.offsets[slot] = u64(codes[slot]) -% (u64(token.bases[slot]) << Int(length))
    spellings.widths[slot] = Int(length) + Int(token.extra_bits[slot])
  }

  spellings
}

inline fn Spellings.bits(self, each: Token) -> u64 {
  proved require @are_right() and rfc.length_of(@lengths, each.slot) > 0
  claim result < 1 << @widths[each.slot]
  claim low_bits(result, @widths[each.slot]) == rfc.token_bits(@lengths, each)

  proof spelling_is_right(self, each)
  u64(each.value) *% @scales[each.slot] +% @offsets[each.slot]
}

// This many tokens nearly always fit in one write.
const group_size = 4

// The bits of the group that starts here, unless they're too many for one write, and how many.
inline fn Spellings.group(self, tokens: [Token], first: Int) -> (u64, Int) {
  proved require 0 <= first <= tokens.size - group_size
  proved require @are_right() and rfc.have_codes(@lengths, tokens)
  claim result.1 >= 0
    and is_spelling(result.0, result.1, tokens_bits(@lengths, tokens[first..first + group_size]))

  var group = u64(0), width = 0
  for k in reverse 0..group_size {
    invariant is_spelling(
      group,
      width,
      tokens_bits(@lengths, tokens[first + k..first + group_size]),
    )

    each = tokens[first + k]
    own = @bits(each)
    prove tokens[first + k..first + group_size]
      == [each] + tokens[first + k + 1..first + group_size]
    proof if @widths[each.slot] + width <= bit_writer.max_bits {
      bits.joined(own, @widths[each.slot], group, width)
    }

    group = own | (group <<% @widths[each.slot])
    width += @widths[each.slot]
  }

  (group, width)
}

// The writer is passed by value so that it stays in registers.
simd fn write_tokens(
  tokens: [Token],
  spellings: Spellings,
  take writer: BitWriter,
  edit page: [u8],
) -> BitWriter {
  spec lengths = spellings.lengths
  spec before = (old writer).written(old page)
  proved require spellings.are_right() and rfc.have_codes(lengths, tokens) and writer.is_on(page)
  proved require before.size + tokens_bits(lengths, tokens).size <= 8 * page.size
  claim result.is_on(page) and result.written(page) == before + tokens_bits(lengths, tokens)

  var next = 0
  while next < tokens.size {
    invariant writer.written(page) == before + tokens_bits(lengths, tokens[..next])
    decreases tokens.size - next

    while next + group_size <= tokens.size and writer.has_room_for_word(page) {
      invariant writer.written(page) == before + tokens_bits(lengths, tokens[..next])

      (group, width) = spellings.group(tokens, next)
      if width > bit_writer.max_bits { break }
      writer.put(edit page, group, width)
      next += group_size
    }

    if next < tokens.size {
      proof next_tokens(lengths, tokens, next, next + 1)
      writer.put(edit page, spellings.bits(tokens[next]), spellings.widths[tokens[next].slot])
      next += 1
    }
  }

  writer
}
