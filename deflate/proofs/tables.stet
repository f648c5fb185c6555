part of step

// The entry for a literal that follows this many others in its step.
spec fn literal_part(entry: Entry, place: Int) -> u64 {
  opaque

  require 0 <= place <= 2
  claim result & 63 == entry.length
    and result & one_literal != 0
    and (place == 2 or result < 1 << 32)
  claim result
    == entry.length + one_literal + (Int(entry.value & 0xff) << (literals_shift + 8 * place))

  u64(entry.length) | one_literal | (u64(entry.value & 0xff) <<% (literals_shift + 8 * place))
}

spec fn width_for(entry: Entry) -> Int { entry.length + entry.kind }

// One item from each of the three tables, which are right for the entry that these bits start with.
spec fn is_symbol_row(entry: Entry, next: u16, first: u32, second: u32, third: u64) -> Bool {
  if first != 0 {
    return entry.kind == lookup.literal
      and entry.length <= max_index_bits
      and first == literal_part(entry, 0)
      and second == literal_part(entry, 1)
      and third == literal_part(entry, 2)
  }

  second == 0
    and (third == unlisted
      or (width_for(entry) <= max_index_bits
        and third == u64(width_for(entry)) | size_part(value_of(entry, next))))
}

spec fn is_distance_row(entry: Entry, base: u64, scale: u64, mask: u64) -> Bool {
  base == unlisted
    or (entry.kind <= lookup.max_extra_bits
      and entry.length <= max_distance_index_bits
      and base == u64(width_for(entry)) | (u64(entry.value) <<% distance_shift)
      and scale == u64(1) <<% (distance_shift - Int(entry.length))
      and mask == ((u64(1) <<% Int(entry.kind)) - 1) <<% distance_shift)
}

// The tables are right for any bits, when they're indexed by this many of them.
spec fn are_symbol_rows(
  code: Lookup,
  first: [u32],
  second: [u32],
  third: [u64],
  count: Int,
) -> Bool {
  opaque

  require 0 <= count <= max_index_bits, 1 << count <= min(first.size, min(second.size, third.size))

  every next: u16 {
    is_symbol_row(
      code.entry_for(next),
      next,
      first[low(next, count)],
      second[low(next, count)],
      third[low(next, count)],
    )
  }
}

spec fn are_distance_rows(
  code: Lookup,
  bases: [u64],
  scales: [u64],
  masks: [u64],
  count: Int,
) -> Bool {
  opaque

  require 0 <= count <= max_index_bits, 1 << count <= min(bases.size, min(scales.size, masks.size))

  every next: u16 {
    is_distance_row(
      code.entry_for(next),
      bases[low(next, count)],
      scales[low(next, count)],
      masks[low(next, count)],
    )
  }
}

spec fn Tables.has_symbols(self, code: Lookup, count: Int) -> Bool {
  0 <= count <= max_index_bits
    and 1 << count <= n
    and are_symbol_rows(code, @first, @second, @third, count)
}

spec fn Tables.has_distances(self, code: Lookup, count: Int) -> Bool {
  0 <= count <= max_distance_index_bits
    and 1 << count <= m
    and are_distance_rows(code, @distances, @extra_scales, @extra_masks, count)
}

// They've been built from these codes.
pub spec fn Tables.are_for(self, codes: Codes) -> Bool {
  n.is_power_of_two()
    and m.is_power_of_two()
    and @has_symbols(codes.symbols, u64(n).trailing_zeros())
    and @has_distances(codes.distances, u64(m).trailing_zeros())
    and @distances[m] == no_copy
    and @extra_masks[m] == 0
}

// An index has all of a short code's bits, and of the extra bits that fit in it.
proof fn index_decides(entry: Entry, next: u16, count: Int) {
  require entry.length <= count <= max_index_bits
  claim low(u64(low(next, count)), entry.length) == low(next, entry.length)
  claim width_for(entry) > count or value_of(entry, u64(low(next, count))) == value_of(entry, next)
}

// A code can be put at an index that starts with it.
proof fn code_is_repeated(code: Lookup, first_index: Int, entry: Entry, index: Int, count: Int) {
  require code.stands_for(first_index, entry), 0 <= first_index < 1 << entry.length
  require width_for(entry) <= count <= max_index_bits, 0 <= index < 1 << count
  require (index - first_index) % (1 << entry.length) == 0
  claim low(u64(index), count) == index
  claim every next: u16 {
    if low(next, count) == index {
      code.entry_for(next) == entry and value_of(entry, next) == value_of(entry, u64(index))
    }
  } by {
    index_decides(entry, next, count)
  }

  bits.low_is_remainder(u64(index), entry.length)
}

proof fn symbol_row_is_found(
  source: Source,
  first: [u32],
  second: [u32],
  third: [u64],
  count: Int,
  word: u64,
  bit: Int,
  valid: Int,
) {
  spec index = Int(word % u64(first.size))

  require 0 <= count <= max_index_bits,
    first.size == 1 << count,
    second.size == first.size,
    third.size == first.size
  require are_symbol_rows(source.codes.symbols, first, second, third, count)
  require agrees(word, source.page, bit, valid), valid >= 16

  claim is_symbol_row(
    source.symbol_at(bit),
    window(source.page, bit),
    first[index],
    second[index],
    third[index],
  )

  index_is_read(word, source.page, bit, valid, count)
}

proof fn distance_row_is_found(
  source: Source,
  bases: [u64],
  scales: [u64],
  masks: [u64],
  count: Int,
  word: u64,
  bit: Int,
  valid: Int,
) {
  spec index = Int(word % u64(bases.size - 1))

  require 0 <= count <= max_index_bits,
    bases.size == (1 << count) + 1,
    scales.size == bases.size,
    masks.size == bases.size
  require are_distance_rows(source.codes.distances, bases, scales, masks, count)
  require agrees(word, source.page, bit, valid), valid >= 16

  claim is_distance_row(source.distance_at(bit), bases[index], scales[index], masks[index])

  index_is_read(word, source.page, bit, valid, count)
}

proof fn index_is_read(word: u64, page: [u8], bit: Int, valid: Int, count: Int) {
  require agrees(word, page, bit, valid), 0 <= count <= min(valid, 16)
  claim word % (1 << count) == low(window(page, bit), count)

  bits.number_is_read(word, page, bit, valid, count)
}

proof fn value_is_read(source: Source, entry: Entry, word: u64, bit: Int, valid: Int) {
  require agrees(word, source.page, bit, valid),
    entry.kind <= lookup.max_extra_bits,
    width_for(entry) <= valid
  claim value_of(entry, word) == source.value_at(bit, entry)

  bits.number_is_read(
    word >> Int(entry.length),
    source.page,
    bit + entry.length,
    valid - entry.length,
    entry.kind,
  )
}

// The step has nothing but literals, and zeros where the rest would go.
spec fn is_bare(step: u64) -> Bool {
  count_of(step) <= 3
    and step < 1 << (literals_shift + 8 * count_of(step))
    and width_of(step) <= 15 * count_of(step)
}

// These are the block's literals from this bit on.
spec fn are_literals(source: Source, bit: Int, step: u64) -> Bool {
  opaque

  claim if result { is_bare(step) }

  is_bare(step) and is_faithful(source, bit, step)
}

proof fn no_literals(source: Source, bit: Int) { claim are_literals(source, bit, 0) }

proof fn bytes_with_literal(step: u64, entry: Entry) {
  spec count = count_of(step)
  spec more = step +% literal_part(entry, count)

  require is_bare(step), count <= 2

  claim is_bare(more)
      and count_of(more) == count + 1
      and width_of(more) == width_of(step) + entry.length by {
    cases count
  }

  claim short_size_of(step) == 0 and short_size_of(more) == 0
  claim byte_of(more, 2 + count) == u8.wrap(entry.value)
  claim (count < 1 or byte_of(more, 2) == byte_of(step, 2))
    and (count < 2 or byte_of(more, 3) == byte_of(step, 3))
}

proof fn add_literal(source: Source, bit: Int, step: u64) {
  spec entry = source.symbol_at(bit + width_of(step))
  spec more = step +% literal_part(entry, count_of(step))

  require are_literals(source, bit, step), count_of(step) <= 2, entry.kind == lookup.literal

  claim are_literals(source, bit, more)
  claim count_of(more) == count_of(step) + 1 and width_of(more) == width_of(step) + entry.length

  bytes_with_literal(step, entry)
  prove every data: List<u8> {
    every at in 0..data.size + 1 {
      if source.goes_on(bit, data, at) { follows(source, bit, more, data, at) }
    }
  }
}

proof fn end_with_literal(source: Source, bit: Int, step: u64) {
  require are_literals(source, bit, step)

  spec whole = step | no_copy
  claim is_step(source, bit, whole)
    and whole == step +% no_copy
    and width_of(whole) == width_of(step)
  claim whole & unlisted_bits == 0

  prove every place in 0..6 { byte_of(whole, place) == byte_of(step, place) }
}

spec fn with_copy(literals: u64, width: u8, size: u64, distance: u64) -> u64 {
  require size < 1 << 17

  literals +% u64(width) +% size_part(size) +% (distance <<% distance_shift)
}

proof fn bytes_with_copy(step: u64, width: u8, size: u64, distance: u64) {
  spec whole = with_copy(step, width, size, distance)

  require is_bare(step), count_of(step) <= 2, width <= 56, size < 1 << 17

  claim width_of(whole) == width_of(step) + width and short_size_of(step) == 0
  claim count_of(whole) == count_of(step)
    and byte_of(whole, 2) == byte_of(step, 2)
    and byte_of(whole, 3) == byte_of(step, 3)
  claim if 1 <= size <= format.max_copy and distance <= format.max_distance {
    is_well_formed(whole)
      and short_size_of(whole) != 0
      and copy_size_of(whole) == size
      and distance_of(whole) == distance
  }

  prove step < 1 << 32 and width_of(step) <= 30
}

proof fn end_with_copy(source: Source, bit: Int, step: u64, width: u8, size: u64, distance: u64) {
  spec whole = with_copy(step, width, size, distance)

  require are_literals(source, bit, step), count_of(step) <= 2, width <= 56, size < 1 << 17
  require source.repeat_at(bit + width_of(step)) == track.Repeat { width, size, distance }

  claim is_step(source, bit, whole) and width_of(whole) == width_of(step) + width

  bytes_with_copy(step, width, size, distance)
  prove every data: List<u8> {
    every at in 0..data.size + 1 {
      if source.goes_on(bit, data, at) { follows(source, bit, whole, data, at) }
    }
  }
}

// The sum of a copy's entries and its distance's extra bits is the step.
proof fn entries_add_up(literals: u64, size_width: u8, size: u64, entry: Entry, word: u64) {
  spec third = u64(size_width) | size_part(size)
  spec base = u64(width_for(entry)) | (u64(entry.value) <<% distance_shift)
  spec scale = u64(1) <<% (distance_shift - Int(entry.length))
  spec mask = ((u64(1) <<% Int(entry.kind)) - 1) <<% distance_shift
  spec sum = literals +% third +% base

  require literals < 1 << 32, width_of(literals) <= 20, size_width <= max_index_bits, size < 1 << 17
  require entry.kind <= lookup.max_extra_bits, entry.length <= max_distance_index_bits

  claim sum +% ((word *% scale) & mask)
    == with_copy(literals, u8(size_width + width_for(entry)), size, value_of(entry, word))
  claim width_of(sum) == width_of(literals) + size_width + width_for(entry)

  extra = (word >> Int(entry.length)) & ((u64(1) <<% Int(entry.kind)) - 1)
  prove (word *% scale) & mask == extra <<% distance_shift
  prove third == size_width + size_part(size)
  prove base == width_for(entry) + (entry.value << distance_shift)
}

proof fn size_entry(width: u8, size: u64) {
  require width <= max_index_bits, size < 1 << 17

  spec third = u64(width) | size_part(size)
  claim third & 63 == width and third & one_literal == 0 and width_of(third) == width
}

// Adds up what the three tables and the distances' have for the bits that are next in turn.
proof fn parts_make_step(
  source: Source,
  bit: Int,
  literals: u64,
  third: u64,
  base: u64,
  scale: u64,
  mask: u64,
  word: u64,
) {
  spec middle = bit + width_of(literals)
  spec size = source.symbol_at(middle)
  spec next = window(source.page, middle)
  spec distance = source.distance_at(middle + (third & 63))
  spec sum = literals +% third +% base
  spec whole = sum +% ((word *% scale) & mask)

  require bit >= 0,
    are_literals(source, bit, literals),
    count_of(literals) <= 2,
    width_of(literals) <= 20
  require is_symbol_row(size, next, 0, 0, third), is_distance_row(distance, base, scale, mask)
  require agrees(word, source.page, middle + (third & 63), 27), sum & unlisted_bits == 0

  claim is_step(source, bit, whole) and width_of(whole) == width_of(sum)

  if third != unlisted { size_entry(u8(width_for(size)), value_of(size, next)) }
  prove width_of(third) <= 64 and width_of(base) <= 64
  prove width_of(sum) == width_of(literals) + width_of(third) + width_of(base)
  prove third != unlisted and base != unlisted
  value_is_read(source, size, next, middle, 16)
  entries_add_up(literals, u8(width_for(size)), value_of(size, next), distance, word)
  end_with_copy(
    source,
    bit,
    literals,
    u8(width_for(size) + width_for(distance)),
    value_of(size, next),
    value_of(distance, word),
  )
}

proof fn last_literal(step: u64, entry: Entry) {
  require is_bare(step), count_of(step) <= 2

  spec place = literals_shift + 8 * Int((step >> 8) & 3)
  claim step +% (u64(entry.length) | one_literal | (u64(entry.value & 0xff) <<% place) | no_copy)
    == step +% literal_part(entry, count_of(step)) +% no_copy
}

// What the three lookups of a step find, given the word that it starts with.
proof fn literals_are_read(
  source: Source,
  firsts: [u32],
  seconds: [u32],
  thirds: [u64],
  count: Int,
  word: u64,
  bit: Int,
  valid: Int,
) {
  spec size = u64(firsts.size)
  spec first = u64(firsts[word % size])
  spec after_first = word >> Int(first & 63)
  spec second = u64(seconds[after_first % size])
  spec after_second = after_first >> Int(second & 63)
  spec index = after_second % size
  spec third = thirds[index]
  spec literals = first +% second
  spec middle = bit + width_of(literals)

  require 0 <= count <= max_index_bits,
    firsts.size == 1 << count,
    seconds.size == firsts.size,
    thirds.size == firsts.size
  require are_symbol_rows(source.codes.symbols, firsts, seconds, thirds, count)
  require agrees(word, source.page, bit, valid), valid >= 57

  claim are_literals(source, bit, first) and are_literals(source, bit, literals)
  claim count_of(literals) <= 2
    and width_of(literals) <= 20
    and (firsts[index] == 0 or count_of(literals) == 2)
  claim is_symbol_row(
    source.symbol_at(middle),
    window(source.page, middle),
    firsts[index],
    seconds[index],
    third,
  )
  claim (third & one_literal != 0) == (firsts[index] != 0)
  claim agrees(after_second >> Int(third & 63), source.page, middle + (third & 63), 27)

  no_literals(source, bit)
  symbol_row_is_found(source, firsts, seconds, thirds, count, word, bit, valid)
  if first != 0 { add_literal(source, bit, 0) }

  symbol_row_is_found(
    source,
    firsts,
    seconds,
    thirds,
    count,
    after_first,
    bit + width_of(first),
    valid - width_of(first),
  )
  if second != 0 { add_literal(source, bit, first) }
  prove are_literals(source, bit, literals)
    and width_of(literals) == width_of(first) + (second & 63)
    and second & 63 <= 10

  symbol_row_is_found(
    source,
    firsts,
    seconds,
    thirds,
    count,
    after_second,
    middle,
    valid - width_of(literals),
  )
  entry = source.symbol_at(middle)
  if firsts[index] == 0 and third != unlisted {
    size_entry(u8(width_for(entry)), value_of(entry, window(source.page, middle)))
  }
}

spec fn is_code(code: Lookup, index: Int, entry: Entry) -> Bool {
  0 <= index < 1 << entry.length and code.stands_for(index, entry)
}

proof fn size_is_added(
  code: Lookup,
  first: [u32],
  second: [u32],
  before: [u64],
  after: [u64],
  count: Int,
  first_index: Int,
  entry: Entry,
  index: Int,
) {
  require 0 <= count <= max_index_bits,
    first.size == 1 << count,
    second.size == first.size,
    before.size == first.size
  require are_symbol_rows(code, first, second, before, count), is_code(code, first_index, entry)
  require width_for(entry) <= count,
    0 <= index < first.size,
    (index - first_index) % (1 << entry.length) == 0
  require after
    == before.with_item_at(index, u64(width_for(entry)) | size_part(value_of(entry, u64(index))))
  claim are_symbol_rows(code, first, second, after, count)

  code_is_repeated(code, first_index, entry, index, count)
}
