part of lookup

// The code that these bits start with, and the bits after it, with the first bit highest.
pub spec fn padded_code(window: u16) -> Int { Int(window.reverse_bits() >> 1) }

// How many symbols have a code that's shorter than this.
spec fn count_below(lengths: [Length], length: Int) -> Int {
  require length <= max_length + 1
  claim result >= 0

  if length <= 1 {
    0
  } else {
    count_below(lengths, length - 1) + lengths.count_of(u8(length - 1))
  }
}

spec fn Lookup.has_length(self, lengths: [Length], length: Int) -> Bool {
  require 1 <= length <= max_length

  @ends[length] == count_below(lengths, length + 1)
    and @limits[length] == code.space_below(lengths, length + 1)
    and @limits[length] <= code_space
    and @offsets[length]
      == count_below(lengths, length) - (code.space_below(lengths, length) >> (max_length - length))
}

// Its numbers are those of these lengths.
pub spec fn Lookup.is_for(self, lengths: [Length]) -> Bool {
  every length in 1..=max_length { @has_length(lengths, length) }
}

// Where the range of the code at this place starts.
pub spec fn Lookup.start_at(self, length: Int, place: Int) -> Int {
  require 1 <= length <= max_length

  (place - @offsets[length]) * code.span(length)
}

spec fn Lookup.is_sound_at(self, length: Int) -> Bool {
  require 1 <= length <= max_length

  @ends[length - 1] <= @ends[length]
    and @limits[length - 1] == @start_at(length, @ends[length - 1])
    and @limits[length] == @start_at(length, @ends[length])
    and @limits[length - 1] <= @limits[length] <= code_space
    and every place in @ends[length - 1]..@ends[length] { @sorted[place].length == length }
}

// It has been built from some lengths.
pub spec fn Lookup.is_sound(self) -> Bool {
  opaque

  every length in 1..=max_length { @is_sound_at(length) }
}

// Any bits start a code that's short enough for a code table's own alphabet.
pub spec fn Lookup.is_short(self) -> Bool { @limits[max_table_length] == code_space }

pub proof fn short_code(lookup: Lookup, lengths: [Length]) {
  require lookup.is_for(lengths),
    code.is_complete(lengths),
    every length in lengths { length <= max_table_length }
  claim lookup.is_short()

  code.all_space(lengths, max_table_length + 1)
}

proof fn next_length(lengths: [Length], length: Length) {
  require length >= 1

  spec space = code.space_below(lengths, length + 1)
  claim space
    == code.space_below(lengths, length) + (lengths.count_of(length) << (max_length - length))
  claim space <= code.space_of(lengths)

  code.space_is_counted(lengths, length)
  code.all_space(lengths, length + 1)
}

// Where a symbol's entry goes.
spec fn place_of(lengths: [Length], symbol: Int) -> Int {
  require 0 <= symbol < lengths.size

  count_below(lengths, lengths[symbol]) + lengths[..symbol].count_of(lengths[symbol])
}

// The first few symbols have their entries, which leave no gap among those of a length.
spec fn are_placed(sorted: [Entry], lengths: [Length], meanings: [Entry], count: Int) -> Bool {
  opaque

  require 0 <= count <= lengths.size <= meanings.size
  claim count > 0 or result

  (every symbol in 0..count {
    lengths[symbol] == 0
      or sorted.get(place_of(lengths, symbol))
        == Entry { ..meanings[symbol], length: lengths[symbol] }
  })
    and every length in 1..=max_length {
      every place in count_below(lengths, length)
          ..count_below(lengths, length) + lengths[..count].count_of(u8(length)) {
        place < sorted.size and sorted[place].length == length
      }
    }
}

proof fn counts_grow(lengths: [Length], shorter: Int, longer: Int) {
  require 1 <= shorter <= longer <= max_length + 1
  decreases longer
  claim count_below(lengths, shorter) <= count_below(lengths, longer)

  if shorter < longer { counts_grow(lengths, shorter, longer - 1) }
}

proof fn counts_fit(lengths: [Length], bound: Int) {
  require 1 <= bound <= max_length + 1
  claim count_below(lengths, bound) == lengths.count(length => 1 <= length < bound)

  if bound > 1 { counts_fit(lengths, bound - 1) }
}

// The first few symbols of one length have places of their own.
proof fn places_are_apart(lengths: [Length], count: Int, length: Length, symbol: Int) {
  require 0 <= count <= symbol < lengths.size, length >= 1

  spec first = count_below(lengths, length)
  spec bound = first + lengths[..count].count_of(length)
  claim bound <= count_below(lengths, length + 1) <= lengths.size
  claim lengths[symbol] == 0 or not (first <= place_of(lengths, symbol) < bound)

  own = lengths[symbol]
  counts_fit(lengths, length + 1)
  prove lengths[..count].count_of(length)
    <= lengths[..symbol].count_of(length)
    <= lengths.count_of(length)
  if 0 < own < length { counts_grow(lengths, own + 1, length) }
}

proof fn place_one(
  before: [Entry],
  after: [Entry],
  lengths: [Length],
  meanings: [Entry],
  symbol: Int,
) {
  spec own = lengths[symbol]
  spec target = if own == 0 { symbol_slots } else { place_of(lengths, symbol) }

  require 0 <= symbol < lengths.size <= meanings.size <= symbol_slots, target < before.size
  require are_placed(before, lengths, meanings, symbol)
  require after == before.with_item_at(target, Entry { ..meanings[symbol], length: own })

  claim are_placed(after, lengths, meanings, symbol + 1)

  prove every other in 0..symbol { lengths[other] == 0 or place_of(lengths, other) != target } by {
    places_are_apart(lengths, other + 1, lengths[other], symbol)
  }

  prove every length in 1..=max_length {
    every place in count_below(lengths, length)
        ..count_below(lengths, length) + lengths[..symbol + 1].count_of(u8(length)) {
      place < after.size and after[place].length == length
    }
  } by {
    places_are_apart(lengths, symbol, u8(length), symbol)
  }
}

proof fn length_is_sound(lookup: Lookup, lengths: [Length], meanings: [Entry], length: Length) {
  require lengths.size <= meanings.size, length >= 1, lookup.is_for(lengths)
  require are_placed(lookup.sorted, lengths, meanings, lengths.size)
  claim lookup.is_sound_at(length)
  claim lookup.ends[length - 1] == count_below(lengths, length)
  claim lookup.limits[length - 1] == code.space_below(lengths, length)

  prove lookup.has_length(lengths, length)
  prove length == 1 or lookup.has_length(lengths, length - 1)

  code.is_aligned(lengths, length)
  code.space_is_counted(lengths, length)
  prove lookup.start_at(length, count_below(lengths, length)) == code.space_below(lengths, length)
}

proof fn is_built(lookup: Lookup, lengths: [Length], meanings: [Entry]) {
  require lengths.size <= meanings.size, lookup.is_for(lengths)
  require are_placed(lookup.sorted, lengths, meanings, lengths.size)
  claim lookup.is_sound() and lookup.reads(lengths, meanings)

  prove every length in 1..=max_length { lookup.is_sound_at(length) } by {
    length_is_sound(lookup, lengths, meanings, u8(length))
  }

  prove every symbol, length in lengths {
    length == 0
      or lookup.stands_for(code.code_of(lengths, symbol), Entry { ..meanings[symbol], length })
  } by {
    symbol_is_read(lookup, lengths, meanings, symbol)
  }
}

proof fn symbol_is_read(lookup: Lookup, lengths: [Length], meanings: [Entry], symbol: Int) {
  require 0 <= symbol < lengths.size <= meanings.size, lengths[symbol] > 0
  require lookup.is_for(lengths),
    lookup.is_sound(),
    are_placed(lookup.sorted, lengths, meanings, lengths.size)
  claim lookup.stands_for(code.code_of(lengths, symbol), Entry {
    ..meanings[symbol],
    length: lengths[symbol],
  })

  length = lengths[symbol]
  place = place_of(lengths, symbol)
  length_is_sound(lookup, lengths, meanings, length)
  prove lookup.has_length(lengths, length)
  prove lengths[..symbol].count_of(length) < lengths.count_of(length)

  code.space_is_counted(lengths[..symbol], length)
  prove lookup.start_at(length, place) == code.start_of(lengths, symbol)
  padded = u16.wrap(place - lookup.offsets[length]) <<% (16 - length)
  code_is_at(lookup, length, place, padded)
  prove code.code_of(lengths, symbol) == padded.reverse_bits()
}

proof fn starts_of(lookup: Lookup, length: Length) {
  require lookup.is_sound(), length >= 1
  claim lookup.is_sound_at(length)
}

// Bits start with a code just if, read with the first one highest, they're within its range.
proof fn range_of_code(padded: u16, length: Length, window: u16) {
  require length >= 1, padded % (2 * code.span(length)) == 0
  claim padded.reverse_bits() < 1 << length
  claim (low(window, length) == padded.reverse_bits())
    == (padded / 2 <= padded_code(window) < padded / 2 + code.span(length))

  mask = u16((1 << length) - 1)
  prove (window & mask).reverse_bits() == window.reverse_bits() & mask.reverse_bits() by bits
  prove ((window & mask) == padded.reverse_bits()) == ((window & mask).reverse_bits() == padded)
  range_of_mask(padded, length, window.reverse_bits())
}

proof fn range_of_mask(padded: u16, length: Length, word: u16) {
  require length >= 1, padded % (2 * code.span(length)) == 0
  claim padded.reverse_bits() < 1 << length
  claim (word & u16((1 << length) - 1).reverse_bits() == padded)
    == (padded / 2 <= word >> 1 < padded / 2 + code.span(length))
}

proof fn code_is_at(lookup: Lookup, length: Length, place: Int, padded: u16) {
  require lookup.is_sound(), length >= 1, lookup.ends[length - 1] <= place < lookup.ends[length]
  require padded == u16.wrap(place - lookup.offsets[length]) <<% (16 - length)

  spec index = padded.reverse_bits()
  spec start = lookup.start_at(length, place)
  claim padded == 2 * start and index < 1 << length and Int(index) & ((1 << length) - 1) == index
  claim lookup.sorted[place].length == length and lookup.stands_for(index, lookup.sorted[place])
  claim every window: u16 {
    (low(window, length) == index)
      == (start <= padded_code(window) < lookup.start_at(length, place + 1))
  }

  starts_of(lookup, length)

  prove padded == 2 * start and padded % (2 * code.span(length)) == 0
  range_of_code(padded, length, 0)
  prove every window: u16 {
    (low(window, length) == index) == (start <= padded_code(window) < start + code.span(length))
  } by {
    range_of_code(padded, length, window)
  }

  prove every window: u16 {
    if low(window, length) == index { lookup.entry_for(window) == lookup.sorted[place] }
  } by {
    entry_is_found(lookup, length, place, window)
  }
}

proof fn entry_is_found(lookup: Lookup, length: Length, place: Int, window: u16) {
  spec start = lookup.start_at(length, place)

  require lookup.is_sound(), length >= 1, 0 <= place < symbol_slots
  require lookup.limits[length - 1]
    <= start
    <= padded_code(window)
    < start + code.span(length)
    <= lookup.limits[length]

  claim lookup.entry_for(window) == lookup.sorted[place]

  padded = window.reverse_bits()
  prove every k in 0..16 { (padded >> 1 >= lookup.limits[k]) == (k < length) }

  prove lookup.offsets[length] + (Int(padded) >> (16 - length)) == place
}

// The table has the entries for all bits that are below this padded code.
spec fn Lookup.is_listed(self, entries: [Entry], length: Int, bound: Int) -> Bool {
  require 0 <= length <= max_table_length, entries.size == 1 << max_table_length

  every window: u16 {
    if padded_code(window) < bound { entries[low(window, length)] == @entry_for(window) }
  }
}
