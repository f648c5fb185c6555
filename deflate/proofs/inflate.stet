part of inflate

spec fn are_for(codes: Codes, lengths: Lengths) -> Bool {
  codes.symbols.reads(lengths.symbols, symbol_meanings)
    and codes.distances.reads(lengths.distances, distance_meanings)
}

// A code that's in the page is found.
proof fn code_is_found(
  found: Lookup,
  lengths: [Length],
  meanings: [Entry],
  symbol: Int,
  page: [u8],
  bit: Int,
) {
  require 0 <= symbol < lengths.size <= meanings.size,
    lengths[symbol] > 0,
    found.reads(lengths, meanings)
  require has_bits(page, bit, rfc.code_bits(lengths, symbol))
  claim found.entry_for(window(page, bit)) == Entry { ..meanings[symbol], length: lengths[symbol] }

  code.code_fits(lengths, symbol)
  bits.number_reads_back(page, bit, code.code_of(lengths, symbol), lengths[symbol])
  unfold found.reads(lengths, meanings)
}

proof fn symbol_meaning(slot: Int) {
  require 0 <= slot < format.symbol_count

  spec meaning = symbol_meanings[slot]
  claim if slot < format.end_of_block {
    meaning.kind == lookup.literal and meaning.value == slot and token.extra_bits[slot] == 0
  } else if slot == format.end_of_block {
    meaning.kind == lookup.end and token.extra_bits[slot] == 0
  } else {
    meaning.kind == token.extra_bits[slot]
      and meaning.value == token.bases[slot]
      and meaning.kind <= lookup.max_extra_bits
  }
}

// A token that's in the page is read as itself.
proof fn token_is_read(source: Source, lengths: Lengths, each: Token, bit: Int) {
  spec entry = if each.is_distance() { source.distance_at(bit) } else { source.symbol_at(bit) }
  spec width = rfc.token_bits(lengths, each).size

  require are_for(source.codes, lengths), rfc.length_of(lengths, each.slot) > 0
  require has_bits(source.page, bit, rfc.token_bits(lengths, each))

  claim if each.slot < format.end_of_block {
    entry.kind == lookup.literal and entry.value == each.slot and entry.length == width
  } else if each.slot == format.end_of_block {
    entry.kind == lookup.end and entry.length == width
  } else {
    entry.kind <= lookup.max_extra_bits
      and entry.length + entry.kind == width
      and source.value_at(bit, entry) == each.value
      and 1 <= each.value <= format.max_distance
  }

  length = rfc.length_of(lengths, each.slot)
  extra = u64(each.value - token.bases[each.slot])
  bits.split(
    source.page,
    bit,
    low_bits(rfc.code_of(lengths, each.slot), length),
    low_bits(extra, token.extra_bits[each.slot]),
  )
  bits.number_reads_back(source.page, bit + length, extra, token.extra_bits[each.slot])
  if each.is_distance() {
    symbol = each.slot - token.first_distance_slot
    code_is_found(
      source.codes.distances, lengths.distances, distance_meanings, symbol, source.page, bit,
    )
  } else {
    symbol_meaning(each.slot)
    code_is_found(
      source.codes.symbols, lengths.symbols, symbol_meanings, each.slot, source.page, bit,
    )
  }
}

// The bit where this token of a block starts.
spec fn start_of(header: rfc.Header, tokens: [Token], number: Int) -> Int {
  opaque

  require 0 <= number <= tokens.size

  header.bits().size + rfc.tokens_bits(header.lengths, tokens[..number]).size
}

proof fn token_is_there(page: [u8], header: rfc.Header, tokens: [Token], number: Int) {
  spec each = (tokens + [Token.end_of_block()])[number]
  spec own = rfc.token_bits(header.lengths, each)

  require rfc.has_block(page, header, tokens), 0 <= number <= tokens.size

  claim has_bits(page, start_of(header, tokens, number), own)
    and rfc.length_of(header.lengths, each.slot) > 0
  claim number == tokens.size
    or start_of(header, tokens, number + 1) == start_of(header, tokens, number) + own.size

  all = tokens + [Token.end_of_block()]
  before = header.bits() + rfc.tokens_bits(header.lengths, tokens[..number])
  after = rfc.tokens_bits(header.lengths, all[number + 1..])
  prove all == tokens[..number] + [each] + all[number + 1..]
  prove rfc.block_bits(header, tokens) == before + own + after
  bits.starts_with(page, before + own + after)
  bits.split(page, 0, before + own, after)
  bits.split(page, 0, before, own)
  unfold start_of(header, tokens, number)
  if number < tokens.size {
    prove tokens[..number + 1] == tokens[..number] + [each]
    unfold start_of(header, tokens, number + 1)
  }
}

// From any literal or copy on, a block goes on to spell its data.
proof fn block_goes_on(source: Source, block: rfc.Block, data: [u8], number: Int) {
  spec tokens = block.tokens
  spec bit = start_of(block.header, tokens, number)
  spec at = rfc.size_of(tokens[..number])

  require block.is_in(source.page, data), are_for(source.codes, block.header.lengths)
  require 0 <= number <= tokens.size, number == tokens.size or not tokens[number].is_distance()
  decreases tokens.size - number

  claim source.goes_on(bit, data, at)

  lengths = block.header.lengths
  token_is_there(source.page, block.header, tokens, number)
  if number == tokens.size { return }

  rfc.token_is_true(tokens, number, data)
  next = number + if tokens[number].is_copy_size() { 2 } else { 1 }
  if tokens[number].is_copy_size() {
    token_is_there(source.page, block.header, tokens, number + 1)
    token_is_read(source, lengths, tokens[number + 1], start_of(block.header, tokens, number + 1))
  }

  if next < tokens.size { rfc.token_is_true(tokens, next, data) }
  block_goes_on(source, block, data, next)
}

// Reading this page's header has to give these codes, and end at this bit.
spec fn is_header(page: [u8], header: rfc.Header) -> Bool {
  header.is_valid() and has_bits(page, 0, header.bits())
}

spec fn has_header(page: [u8]) -> Bool {
  any header: rfc.Header { is_header(page, header) }
}

spec fn is_past_header(source: Source, bit: Int) -> Bool {
  opaque

  every header: rfc.Header {
    if is_header(source.page, header) {
      bit == header.bits().size and are_for(source.codes, header.lengths)
    }
  }
}

proof fn header_is_there(page: [u8], block: rfc.Block, data: [u8]) {
  require block.is_in(page, data)
  claim is_header(page, block.header)

  bits.starts_with(page, block.header.bits())
}

proof fn holds_goes_on(source: Source, bit: Int, data: [u8]) {
  require rfc.holds(source.page, data), is_past_header(source, bit)
  claim source.goes_on(bit, data, 0)

  prove every block: rfc.Block {
    if block.is_in(source.page, data) { source.goes_on(bit, data, 0) }
  } by {
    header_is_there(source.page, block, data)
    block_goes_on(source, block, data, 0)
  }
}

// The first three bits say which kind of header it is, and a table follows them.
spec fn starts_as(page: [u8], header: rfc.Header) -> Bool {
  kind = number_at(page, 0, format.header_bits)
  table = header.table
    else return kind == format.last_fixed_block and header.lengths == format.fixed_lengths

  kind == format.last_dynamic_block and is_table(page, format.header_bits, table, header.lengths)
}

spec fn is_table(page: [u8], bit: Int, table: rfc.Table, lengths: Lengths) -> Bool {
  opaque

  table.gives(lengths) and has_bits(page, bit, table.bits())
}

proof fn header_starts(page: [u8], header: rfc.Header) {
  require is_header(page, header)
  claim starts_as(page, header)

  if header.table is some(table) {
    bits.split(page, 0, low_bits(format.last_dynamic_block, format.header_bits), table.bits())
  } else {
    bits.number_reads_back(page, 0, format.last_fixed_block, format.header_bits)
  }
}

// These are a table's own lengths, if it lists this many of them from this bit on.
spec fn are_own_lengths(
  own: [Length; table_symbol_count],
  page: [u8],
  bit: Int,
  count: Int,
) -> Bool {
  every i in 0..table_symbol_count {
    own[format.table_order[i]] == if i < count { number_at(page, bit + 3 * i, 3) } else { 0 }
  }
}

proof fn own_lengths_read_back(
  page: [u8],
  bit: Int,
  own: [Length; table_symbol_count],
  count: Int,
) {
  require 0 <= count <= table_symbol_count, has_bits(page, bit, rfc.own_bits(own, count))
  require every length in own { length <= format.max_table_length }
  claim every i in 0..count {
    own[format.table_order[i]] == number_at(page, bit + 3 * i, 3)
  }

  if count > 0 {
    last = own[format.table_order[count - 1]]
    bits.number_reads_back(page, bit + 3 * (count - 1), last, 3)
    own_lengths_read_back(page, bit, own, count - 1)
  }
}

// The order has every symbol, so it decides them all.
proof fn own_lengths_are_one(a: [Length; table_symbol_count], b: [Length; table_symbol_count]) {
  require every i in 0..table_symbol_count { a[format.table_order[i]] == b[format.table_order[i]] }
  claim a == b
}

const order_places: [u8; table_symbol_count] = [
  3, 17, 15, 13, 11, 9, 7, 5, 4, 6, 8, 10, 12, 14, 16, 18, 0, 1, 2,
]

// What a table has before its words.
spec fn has_fields(page: [u8], bit: Int, table: rfc.Table) -> Bool {
  words_bit = bit + 14 + 3 * table.own_count
  number_at(page, bit, 5) == table.symbols - format.first_copy_symbol
    and number_at(page, bit + 5, 5) == table.distances - 1
    and number_at(page, bit + 10, 4) == table.own_count - 4
    and are_own_lengths(table.own_lengths, page, bit + 14, table.own_count)
    and has_bits(page, words_bit, rfc.words_bits(table.words, table.own_lengths))
    and bit + table.bits().size == words_bit + rfc.words_bits(table.words, table.own_lengths).size
}

proof fn fields_are_there(page: [u8], bit: Int, table: rfc.Table, lengths: Lengths) {
  require is_table(page, bit, table, lengths)
  claim has_fields(page, bit, table) and table.gives(lengths)

  unfold is_table(page, bit, table, lengths)
  symbols = low_bits(u64(table.symbols - format.first_copy_symbol), 5)
  distances = low_bits(u64(table.distances - 1), 5)
  bits.split(page, bit, symbols, distances)
  bits.number_reads_back(page, bit + 5, u64(table.distances - 1), 5)
  bits.number_reads_back(page, bit + 10, u64(table.own_count - 4), 4)
  own_lengths_read_back(page, bit + 14, table.own_lengths, table.own_count)
}

// A table's words, and the lengths that they list.
spec data Listing { own_lengths: [Length; table_symbol_count], words: List<Word>, listed: List<u8> }

spec fn listing_of(table: rfc.Table, lengths: Lengths) -> Listing {
  Listing {
    own_lengths: table.own_lengths,
    words: table.words,
    listed: rfc.listed(lengths, table.symbols, table.distances),
  }
}

// It's in the page from this bit on, and this lookup reads its words.
spec fn Listing.is_at(self, page: [u8], bit: Int, own_code: Lookup, size: Int) -> Bool {
  opaque

  claim if result { own_code.is_short() and @listed.size == size }

  has_bits(page, bit, rfc.words_bits(@words, @own_lengths))
    and rfc.words_spell(@words, @listed)
    and rfc.end_of(@words) == size
    and @listed.size == size
    and (every word in @words { @own_lengths[word.symbol] > 0 })
    and own_code.reads(@own_lengths, symbol_meanings)
    and own_code.is_short()
}

spec fn Listing.bits_to(self, count: Int) -> Int {
  opaque

  claim count > 0 or result == 0

  rfc.words_bits(@words[..count.clamp(0, @words.size)], @own_lengths).size
}

// Its first few words take this many bits, and list these lengths.
spec fn Listing.is_read(self, count: Int, width: Int, listed: [Length], at: Int) -> Bool {
  0 <= count <= @words.size
    and width == @bits_to(count)
    and at == rfc.end_of(@words[..count])
    and at <= min(listed.size, @listed.size)
    and every i in 0..at { listed[i] == @listed[i] }
}

// This is its next word, whose code is at this bit and has this entry.
spec fn Listing.goes_on(self, count: Int, page: [u8], bit: Int, entry: Entry, at: Int) -> Bool {
  if not (0 <= count < @words.size) { return false }
  word = @words[count]
  extra_bits = format.table_extra_bits[word.symbol]
  word.start == at
    and word.spells(@listed)
    and entry.kind == lookup.literal
    and entry.value == word.symbol
    and number_at(page, bit + entry.length, extra_bits) == word.extra()
    and @bits_to(count + 1) == @bits_to(count) + entry.length + extra_bits
    and bit + entry.length + extra_bits <= 8 * page.size
    and rfc.end_of(@words[..count + 1]) == word.end()
}

proof fn next_word(
  listing: Listing,
  page: [u8],
  start: Int,
  own_code: Lookup,
  size: Int,
  count: Int,
) {
  spec bit = start + listing.bits_to(count)
  spec at = rfc.end_of(listing.words[..count])

  require listing.is_at(page, start, own_code, size), 0 <= count <= listing.words.size, at < size

  claim listing.goes_on(count, page, bit, own_code.entry_for(window(page, bit)), at)

  (words, own) = (listing.words, listing.own_lengths)
  word = words[count]
  before = rfc.words_bits(words[..count], own)
  after = rfc.words_bits(words[count + 1..], own)
  prove rfc.words_bits(words, own) == before + word.bits(own) + after
  bits.split(page, start, before, word.bits(own))
  extra_bits = format.table_extra_bits[word.symbol]
  bits.split(page, bit, rfc.code_bits(own, word.symbol), low_bits(word.extra(), extra_bits))
  bits.number_reads_back(page, bit + own[word.symbol], word.extra(), extra_bits)
  code_is_found(own_code, own, symbol_meanings, word.symbol, page, bit)
}

// There's some data that the block goes on to spell from here.
spec fn can_go_on(source: Source, spot: Spot) -> Bool {
  any data: List<u8> { source.is_on_track(spot, data) }
}

// What the careful reader tests before it takes the next literal, copy or end.
spec fn is_acceptable(source: Source, spot: Spot) -> Bool {
  entry = source.symbol_at(spot.bit)
  if spot.bit > 8 * source.page.size { return false }
  if entry.kind == lookup.literal { return spot.at < spot.output.size }
  if entry.kind == lookup.end {
    return spot.at == spot.output.size and spot.bit + entry.length <= 8 * source.page.size
  }

  source.repeat_at(spot.bit) is some(repeat)
    and repeat.distance <= spot.at
    and spot.at + repeat.size <= spot.output.size
}

proof fn next_is_acceptable(source: Source, from: Spot, spot: Spot) {
  require source.leads(from, spot)
  claim if can_go_on(source, from) { is_acceptable(source, spot) }

  unfold source.leads(from, spot)
}

// The careful reader has taken the next literal or copy, unless it was already past the end.
spec fn is_taken(source: Source, from: Spot, to: Spot) -> Bool {
  entry = source.symbol_at(from.bit)
  if from.bit > 8 * source.page.size { return true }
  if not start_alike(from.output, to.output, from.at) { return false }
  if entry.kind == lookup.literal {
    return is_or_is_past(to.bit, from.bit + entry.length, source.page)
      and to.at == from.at + 1
      and to.output.get(from.at) == u8.wrap(entry.value)
  }

  source.repeat_at(from.bit) is some(repeat)
    and is_or_is_past(to.bit, from.bit + repeat.width, source.page)
    and to.at == from.at + repeat.size
    and rfc.is_copy(to.output, from.at, repeat.size, repeat.distance)
}

spec fn is_or_is_past(bit: Int, expected: Int, page: [u8]) -> Bool {
  bit == expected or expected > 8 * page.size
}

proof fn taking_leads(source: Source, first: Spot, from: Spot, to: Spot) {
  require source.leads(first, from), is_taken(source, from, to)
  claim source.leads(first, to)

  prove every data: List<u8> {
    if source.is_on_track(from, data) { source.is_on_track(to, data) }
  } by {
    if source.repeat_at(from.bit) is some(repeat) {
      track.copies_alike(to.output, data, from.at, repeat.size, repeat.distance)
    }
  }
}
