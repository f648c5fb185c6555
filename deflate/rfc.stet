// Says, for claims, what a block of DEFLATE is (RFC 1951). The writer is proved to write one, and
// the reader to read any.
//
// It leaves out what no page has: a second block, a stored one, and codes that have gaps.

part proofs/rfc

import ./bits { bits_of, low_bits }
import ./code
import ./format { Length, Lengths, table_order, table_symbol_count }
import ./token { Token, first_distance_slot }

pub spec fn code_bits(lengths: [Length], symbol: Int) -> [Bool] {
  require 0 <= symbol < lengths.size

  low_bits(code.code_of(lengths, symbol), lengths[symbol])
}

pub type TableSymbol = u8 where it < table_symbol_count

// One symbol of a code table, and which of the listed lengths it stands for.
pub data Word { start: u16, size: u8, symbol: TableSymbol }

pub spec fn Word.end(self) -> Int { @start + @size }

pub spec fn Word.spells(self, listed: [u8]) -> Bool {
  @end() <= listed.size
    and if @symbol <= format.max_length {
      @size == 1 and listed[@start] == @symbol
    } else if @symbol == format.repeat_previous {
      3 <= @size <= 6
        and @start >= 1
        and every i in @start..@end() { listed[i] == listed[@start - 1] }
    } else {
      (if @symbol == format.few_zeros { 3 <= @size <= 10 } else { 11 <= @size <= 138 })
        and every i in @start..@end() { listed[i] == 0 }
    }
}

pub spec fn Word.extra(self) -> u8 {
  if @symbol <= format.max_length {
    0
  } else {
    @size -% if @symbol == format.many_zeros { 11 } else { 3 }
  }
}

pub spec fn Word.bits(self, own_lengths: [Length; table_symbol_count]) -> [Bool] {
  code_bits(own_lengths, @symbol) + low_bits(@extra(), format.table_extra_bits[@symbol])
}

pub spec fn words_bits(words: [Word], own_lengths: [Length; table_symbol_count]) -> [Bool] {
  words.flat_map(word => word.bits(own_lengths))
}

pub spec fn end_of(words: [Word]) -> Int { words.last()?.end() else 0 }

// The words stand for the first of the listed lengths, one after another.
pub spec fn words_spell(words: [Word], listed: [u8]) -> Bool {
  every i, word in words { word.spells(listed) and word.start == end_of(words[..i]) }
}

pub type SymbolCount = Int where format.first_copy_symbol <= it <= format.symbol_count
pub type DistanceCount = Int where 1 <= it <= format.distance_symbol_count
pub type OwnCount = Int where 4 <= it <= table_symbol_count

// The table of a dynamic block lists the first few lengths of each alphabet, in a code of its own.
pub spec data Table {
  symbols: SymbolCount,
  distances: DistanceCount,
  own_count: OwnCount,
  own_lengths: [Length; table_symbol_count],
  words: List<Word>,
}

pub spec fn listed(lengths: Lengths, symbols: SymbolCount, distances: DistanceCount) -> [u8] {
  lengths.symbols[..symbols] + lengths.distances[..distances]
}

pub spec fn Table.gives(self, lengths: Lengths) -> Bool {
  words_spell(@words, listed(lengths, @symbols, @distances))
    and end_of(@words) == @symbols + @distances
    and (every i in @symbols..format.symbol_slots { lengths.symbols[i] == 0 })
    and (every i in @distances..format.distance_slots { lengths.distances[i] == 0 })
    and code.is_complete(@own_lengths)
    and (every length in @own_lengths { length <= format.max_table_length })
    and (every i in @own_count..table_symbol_count { @own_lengths[table_order[i]] == 0 })
    and every word in @words { @own_lengths[word.symbol] > 0 }
}

pub spec fn own_bits(own_lengths: [Length; table_symbol_count], count: Int) -> [Bool] {
  require 0 <= count <= table_symbol_count
  claim result.size == 3 * count

  if count == 0 { return [] }
  own_bits(own_lengths, count - 1) + low_bits(own_lengths[table_order[count - 1]], 3)
}

pub spec fn Table.bits(self) -> [Bool] {
  low_bits(u64(@symbols - format.first_copy_symbol), 5)
    + low_bits(u64(@distances - 1), 5)
    + low_bits(u64(@own_count - 4), 4)
    + own_bits(@own_lengths, @own_count)
    + words_bits(@words, @own_lengths)
}

// The start of a block, which says what its codes are. The fixed codes need no table.
pub spec data Header { lengths: Lengths, table: Table? }

pub spec fn Header.is_valid(self) -> Bool {
  opaque

  claim if result {
    code.is_complete(@lengths.symbols) and code.is_complete(@lengths.distances)
  }

  code.is_complete(@lengths.symbols)
    and code.is_complete(@lengths.distances)
    and if @table is some(table) { table.gives(@lengths) } else { @lengths == format.fixed_lengths }
}

pub spec fn Header.bits(self) -> [Bool] {
  table = @table else return low_bits(format.last_fixed_block, format.header_bits)
  low_bits(format.last_dynamic_block, format.header_bits) + table.bits()
}

pub spec fn length_of(lengths: Lengths, slot: Int) -> Length {
  require 0 <= slot < token.slot_count

  if slot < first_distance_slot {
    lengths.symbols[slot]
  } else {
    lengths.distances[slot - first_distance_slot]
  }
}

pub spec fn code_of(lengths: Lengths, slot: Int) -> u16 {
  require 0 <= slot < token.slot_count

  if slot < first_distance_slot {
    code.code_of(lengths.symbols, slot)
  } else {
    code.code_of(lengths.distances, slot - first_distance_slot)
  }
}

// A token is its symbol's code, and then its extra bits.
pub spec fn token_bits(lengths: Lengths, each: Token) -> [Bool] {
  opaque

  claim result.size == length_of(lengths, each.slot) + token.extra_bits[each.slot]

  low_bits(code_of(lengths, each.slot), length_of(lengths, each.slot))
    + low_bits(u64(each.value - token.bases[each.slot]), token.extra_bits[each.slot])
}

pub spec fn tokens_bits(lengths: Lengths, tokens: [Token]) -> [Bool] {
  tokens.flat_map(each => token_bits(lengths, each))
}

pub spec fn have_codes(lengths: Lengths, tokens: [Token]) -> Bool {
  every each in tokens { length_of(lengths, each.slot) > 0 }
}

pub spec fn block_bits(header: Header, tokens: [Token]) -> [Bool] {
  header.bits() + tokens_bits(header.lengths, tokens + [Token.end_of_block()])
}

// The page starts with a block that has this header and these tokens.
pub spec fn has_block(page: [u8], header: Header, tokens: [Token]) -> Bool {
  header.is_valid()
    and have_codes(header.lengths, tokens + [Token.end_of_block()])
    and block_bits(header, tokens).is_prefix_of(bits_of(page))
}

// The bytes of data that some tokens stand for.
pub spec fn size_of(tokens: [Token]) -> Int {
  claim result >= 0

  tokens.sum(each => each.size())
}

pub spec fn is_copy(data: [u8], at: Int, size: Int, distance: Int) -> Bool {
  1 <= distance <= at
    and at + size <= data.size
    and every i in at..at + size { data[i] == data[i - distance] }
}

// This token is true of the data at `at`. A copy's size is followed by its distance.
pub spec fn is_true(tokens: [Token], number: Int, data: [u8], at: Int) -> Bool {
  require 0 <= number < tokens.size

  each = tokens[number]
  if each.is_distance() { return number > 0 and tokens[number - 1].is_copy_size() }
  if not each.is_copy_size() { return 0 <= at < data.size and data[at] == each.slot }
  number + 1 < tokens.size
    and tokens[number + 1].is_distance()
    and is_copy(data, at, each.value, tokens[number + 1].value)
}

// The tokens stand for the first bytes of the data.
pub spec fn spell(tokens: [Token], data: [u8]) -> Bool {
  opaque

  claim tokens.size > 0 or result

  every number in 0..tokens.size { is_true(tokens, number, data, size_of(tokens[..number])) }
}

pub spec data Block { header: Header, tokens: List<Token> }

pub spec fn Block.is_in(self, page: [u8], data: [u8]) -> Bool {
  has_block(page, @header, @tokens) and spell(@tokens, data) and size_of(@tokens) == data.size
}

// The page starts with a block whose tokens stand for exactly this data.
pub spec fn holds(page: [u8], data: [u8]) -> Bool {
  opaque

  any block: Block { block.is_in(page, data) }
}
