part of code_table

spec fn Listing.is_padded(self) -> Bool {
  every i, length in @lengths { (length == unlisted) == (i >= @size()) }
}

spec fn Listing.listed(self) -> [u8] { @lengths[..@size()] }

spec fn Listing.is_of(self, lengths: Lengths) -> Bool {
  @is_padded()
    and @listed() == rfc.listed(lengths, @symbols, @distances)
    and (every i in @symbols..format.symbol_slots { lengths.symbols[i] == 0 })
    and every i in @distances..format.distance_slots { lengths.distances[i] == 0 }
}

// They're true runs, in order, and the last is over by `end`.
spec fn are_runs(listing: Listing, runs: [Word], end: Int) -> Bool {
  rfc.end_of(runs) <= end and are_in_order(listing, runs)
}

spec fn are_in_order(listing: Listing, runs: [Word]) -> Bool {
  every i, run in runs {
    run.symbol > format.max_length
      and run.spells(listing.listed())
      and rfc.end_of(runs[..i]) <= run.start
  }
}

// A word for each of these lengths.
spec fn singles(listing: Listing, start: Int, end: Int) -> [Word] {
  claim result.size <= max(end - start, 0)
  decreases end

  if not (0 <= start < end <= max_listed) { return [] }
  singles(listing, start, end - 1) + [single(listing, end - 1)]
}

spec fn single(listing: Listing, at: Int) -> Word {
  require 0 <= at < max_listed

  Word { start: u16(at), size: 1, symbol: listing.lengths[at] }
}

// The words for the lengths before `end`: these runs, and single lengths around them.
spec fn words_to(listing: Listing, runs: [Word], end: Int) -> [Word] {
  last = runs.last() else return singles(listing, 0, end)
  words_to(listing, runs[..runs.size - 1], last.start) + [last] + singles(listing, last.end(), end)
}

spec fn words_for(words: [Word], symbol: Int) -> Int { words.count(word => word.symbol == symbol) }

proof fn one_more_single(listing: Listing, runs: [Word], at: Int) {
  require rfc.end_of(runs) <= at < max_listed
  claim words_to(listing, runs, at + 1) == words_to(listing, runs, at) + [single(listing, at)]
}

proof fn words_are_sound(listing: Listing, runs: [Word], end: Int) {
  require listing.is_padded(), are_runs(listing, runs, end), end <= listing.size()
  decreases end

  spec words = words_to(listing, runs, end)
  claim rfc.words_spell(words, listing.listed()) and rfc.end_of(words) == end and words.size <= end

  if rfc.end_of(runs) < end {
    words_are_sound(listing, runs, end - 1)
  } else if runs.last() is some(last) {
    earlier = runs[..runs.size - 1]
    words_are_sound(listing, earlier, last.start)
  }
}

proof fn first_runs(listing: Listing, runs: [Word], count: Int) {
  require are_in_order(listing, runs), 0 <= count < runs.size
  claim are_runs(listing, runs[..count], runs[count].start)
  claim runs[count].symbol > format.max_length and runs[count].spells(listing.listed())
}

proof fn singles_are_counted(listing: Listing, start: Int, end: Int, symbol: Int) {
  require listing.is_padded(), 0 <= start <= end <= listing.size(), 0 <= symbol < table_symbol_count
  decreases end
  claim words_for(singles(listing, start, end), symbol)
    == if symbol < unlisted { listing.lengths[start..end].count_of(u8(symbol)) } else { 0 }

  if start < end { singles_are_counted(listing, start, end - 1, symbol) }
}

proof fn singles_join(listing: Listing, start: Int, middle: Int, end: Int) {
  require 0 <= start <= middle <= end <= max_listed
  decreases end
  claim singles(listing, start, end)
    == singles(listing, start, middle) + singles(listing, middle, end)

  if middle < end { singles_join(listing, start, middle, end - 1) }
}

proof fn words_go_on(listing: Listing, runs: [Word], middle: Int, end: Int) {
  require rfc.end_of(runs) <= middle <= end <= max_listed
  claim words_to(listing, runs, end)
    == words_to(listing, runs, middle) + singles(listing, middle, end)
}

proof fn run_is_counted(listing: Listing, runs: [Word], at: Int) {
  require listing.is_padded(), are_in_order(listing, runs), 0 <= at < runs.size

  spec run = runs[at]
  spec before = words_to(listing, runs[..at], listing.size())
  spec after = words_to(listing, runs[..at + 1], listing.size())
  claim run.start < listing.size() and before.size <= max_listed
  claim every symbol in 0..table_symbol_count {
    words_for(after, symbol)
      == words_for(before, symbol)
        + Int(symbol == run.symbol)
        - if symbol == listing.lengths[run.start] { Int(run.size) } else { 0 }
  } by {
    singles_are_counted(listing, run.start, run.end(), symbol)
    prove listing.lengths[run.start..run.end()].count_of(u8(symbol))
      == if symbol == listing.lengths[run.start] { Int(run.size) } else { 0 }
  }

  first_runs(listing, runs, at)
  words_are_sound(listing, runs[..at], listing.size())
  words_go_on(listing, runs[..at], run.start, listing.size())
  singles_join(listing, run.start, run.end(), listing.size())
  prove after
    == words_to(listing, runs[..at], run.start)
      + [run]
      + singles(listing, run.end(), listing.size())
}

// The bits that the words with a symbol below this one take.
spec fn bits_below(words: [Word], own_lengths: [Length; table_symbol_count], symbol: Int) -> Int {
  words.sum(word => {
    if word.symbol < symbol { own_lengths[word.symbol] + table_extra_bits[word.symbol] } else { 0 }
  })
}

proof fn one_more_symbol(words: [Word], own_lengths: [Length; table_symbol_count], symbol: Int) {
  require 0 <= symbol < table_symbol_count
  claim bits_below(words, own_lengths, symbol + 1)
    == bits_below(words, own_lengths, symbol)
      + words_for(words, symbol) * (own_lengths[symbol] + table_extra_bits[symbol])

  if words.size > 0 {
    one_more_symbol(words[..words.size - 1], own_lengths, symbol)
  }
}

proof fn all_symbols(words: [Word], own_lengths: [Length; table_symbol_count]) {
  claim bits_below(words, own_lengths, table_symbol_count)
    == rfc.words_bits(words, own_lengths).size

  if words.size > 0 { all_symbols(words[..words.size - 1], own_lengths) }
}

// Counts the bits of a mask one at a time.
spec fn ones_below(mask: u32, count: Int) -> Int {
  if count <= 0 { 0 } else { ones_below(mask, count - 1) + Int(has_bit(mask, count - 1)) }
}

proof fn mask_counts(mask: u32, row: [Listed], length: Listed) {
  require row.size == row_size, every k in 0..row_size { has_bit(mask, k) == (row[k] == length) }
  claim mask.count_ones() == row.count_of(length)

  prove every k in 0..=row_size { ones_below(mask, k) == row[..k].count_of(length) }
  prove mask.count_ones() == ones_below(mask, 32)
}

// What writing needs of a table, whichever lengths it's for.
spec fn CodeTable.is_writable(self) -> Bool {
  @listing.is_padded()
    and are_runs(@listing, @runs.list(), @listing.size())
    and @bits == @table().bits().size
    and (every length in @own_lengths { length <= format.max_table_length })
    and every word in @table().words { @own_lengths[word.symbol] > 0 }
}

// The words up to any point are the first of them all.
proof fn words_start_with(listing: Listing, runs: [Word], count: Int, at: Int, end: Int) {
  require are_runs(listing, runs, end), end <= max_listed, 0 <= count <= runs.size
  require rfc.end_of(runs[..count])
    <= at
    <= if count < runs.size { Int(runs[count].start) } else { end }
  decreases runs.size
  claim words_to(listing, runs[..count], at).is_prefix_of(words_to(listing, runs, end))

  if count == runs.size {
    words_go_on(listing, runs, at, end)
  } else {
    words_start_with(listing, runs[..runs.size - 1], count, at, runs[runs.size - 1].start)
  }
}

proof fn next_word(words: [Word], word: Word, all: [Word], own: [Length; table_symbol_count]) {
  require (words + [word]).is_prefix_of(all), every each in all { own[each.symbol] > 0 }
  claim own[word.symbol] > 0 and code.code_of(own, word.symbol) < 1 << own[word.symbol]
  claim rfc.words_bits(words + [word], own) == rfc.words_bits(words, own) + word.bits(own)
  claim rfc.words_bits(words + [word], own).size <= rfc.words_bits(all, own).size

  code.code_fits(own, word.symbol)
  prove all == (words + [word]) + all[words.size + 1..]
}

proof fn next_single(table: CodeTable, count: Int, at: Int) {
  spec runs = table.runs.list()
  spec own = table.own_lengths
  spec length = table.listing.lengths[at]
  spec after = rfc.words_bits(words_to(table.listing, runs[..count], at + 1), own)

  require table.is_writable(), 0 <= count <= runs.size
  require rfc.end_of(runs[..count])
    <= at
    < if count < runs.size { Int(runs[count].start) } else { table.listing.size() }

  claim at < table.listing.size()
  claim own[length] > 0 and code.code_of(own, length) < 1 << own[length]
  claim after
    == rfc.words_bits(words_to(table.listing, runs[..count], at), own) + rfc.code_bits(own, length)
  claim after.size <= rfc.words_bits(table.table().words, own).size

  words_start_with(table.listing, runs, count, at + 1, table.listing.size())
  one_more_single(table.listing, runs[..count], at)
  next_word(
    words_to(table.listing, runs[..count], at),
    single(table.listing, at),
    table.table().words,
    own,
  )
}

proof fn next_run(table: CodeTable, count: Int) {
  spec runs = table.runs.list()
  spec own = table.own_lengths
  spec run = runs[count]
  spec number = u64(code.code_of(own, run.symbol)) | (u64(run.extra()) <<% own[run.symbol])
  spec width = own[run.symbol] + table_extra_bits[run.symbol]
  spec after = rfc.words_bits(words_to(table.listing, runs[..count + 1], run.end()), own)

  require table.is_writable(), 0 <= count < runs.size

  claim run.symbol > format.max_length and run.spells(table.listing.listed())
  claim own[run.symbol] > 0 and number < 1 << width
  claim after
    == rfc.words_bits(words_to(table.listing, runs[..count], run.start), own)
      + bits.low_bits(number, width)
  claim after.size <= rfc.words_bits(table.table().words, own).size

  words_start_with(table.listing, runs, count + 1, run.end(), table.listing.size())
  before = words_to(table.listing, runs[..count], run.start)
  next_word(before, run, table.table().words, own)
  bits.joined(
    code.code_of(own, run.symbol),
    own[run.symbol],
    run.extra(),
    table_extra_bits[run.symbol],
  )
}
