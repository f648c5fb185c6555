part of hopeless

// The three bytes at this position have come up before.
spec fn is_repeat(input: [u8], at: Int) -> Bool {
  opaque

  at + min_copy <= input.size and any earlier in 0..at { are_alike(input, earlier, at) }
}

spec fn are_alike(input: [u8], a: Int, b: Int) -> Bool {
  require 0 <= a <= b, b + min_copy <= input.size

  input[a] == input[b] and input[a + 1] == input[b + 1] and input[a + 2] == input[b + 2]
}

spec fn repeats_before(input: [u8], end: Int) -> Int {
  claim 0 <= result <= max(end, 0)

  if end <= 0 {
    0
  } else {
    repeats_before(input, end - 1) + Int(is_repeat(input, end - 1))
  }
}

spec fn has_hash(filter: [u64], hash: u32) -> Bool {
  require filter.size > 0

  has_bit(filter[(hash >> 19) % filter.size], hash.rotate_right(13) % 64)
}

spec fn ones_in(filter: [u64]) -> Int { filter.sum(word => word.count_ones()) }

// The filter has a bit for each position before `end`, and none of those that repeat added one.
spec fn is_filter_of(filter: [u64], input: [u8], end: Int) -> Bool {
  opaque

  claim if result { ones_in(filter) + repeats_before(input, end) <= end }

  filter.size > 0
    and 0 <= end <= input.size - 3
    and input.size <= max_size
    and ones_in(filter) + repeats_before(input, end) <= end
    and every at in 0..end { has_hash(filter, hash_of(input.load_le32(at))) }
}

proof fn setting_a_bit(word: u64, bit: Int) {
  require 0 <= bit < 64

  spec more = word | (u64(1) <<% bit)
  claim more.count_ones() == word.count_ones() + Int(not has_bit(word, bit))
  claim every k in 0..64 { has_bit(more, k) == (has_bit(word, k) or k == bit) }
}

proof fn filter_grows(before: [u64], after: [u64], input: [u8], at: Int) {
  spec hash = hash_of(input.load_le32(at))
  spec index = (hash >> 19) % before.size
  spec bit = Int(hash.rotate_right(13) % 64)

  require 0 <= at,
    at + 4 <= input.size <= max_size,
    before.size > 0,
    is_filter_of(before, input, at)
  require after == before.with_item_at(index, before[index] | (u64(1) <<% bit))

  claim is_filter_of(after, input, at + 1)

  unfold is_filter_of(before, input, at)
  setting_a_bit(before[index], bit)
  prove ones_in(after) == ones_in(before) + Int(not has_hash(before, hash))
  prove every earlier in 0..at {
    if are_alike(input, earlier, at) { has_hash(before, hash) }
  }

  unfold is_repeat(input, at)
  prove every other: u32 {
    if other == hash or has_hash(before, other) { has_hash(after, other) }
  }
}

spec fn are_counts(counts: [u32; 256], input: [u8]) -> Bool {
  every byte, each in counts { each == input.count_of(u8(byte)) }
}

spec fn squares_of(counts: [u32]) -> Int { counts.sum(each => each * each) }

// The squares of how often each of the first few values of a byte comes up.
spec fn squares_below(input: [u8], end: Int) -> Int {
  require end <= 256
  claim result >= 0

  if end <= 0 { return 0 }
  times = input.count_of(u8(end - 1))
  squares_below(input, end - 1) + times * times
}

// How many bits short of 11 a byte's code is.
spec fn saving(lengths: Lengths, byte: u8) -> Int {
  opaque

  claim result >= 0 and (lengths.symbols[byte] == 0 or lengths.symbols[byte] + result >= 11)
  claim 128 * result * result <= 9 * code.span(lengths.symbols[byte]) by {
    cases lengths.symbols[byte]
  }

  if lengths.symbols[byte] == 0 { 0 } else { max(11 - Int(lengths.symbols[byte]), 0) }
}

spec fn savings_below(lengths: Lengths, input: [u8], end: Int) -> Int {
  input.sum(byte => if byte < end { saving(lengths, byte) } else { 0 })
}

proof fn one_more_value(lengths: Lengths, input: [u8], byte: u8) {
  claim savings_below(lengths, input, byte + 1)
    == savings_below(lengths, input, byte) + input.count_of(byte) * saving(lengths, byte)

  if input.size > 0 { one_more_value(lengths, input[..input.size - 1], byte) }
}

// A square is never negative, so a byte can only save much if it's common or takes much space.
proof fn one_saving_is_small(count: Int, saved: Int, span: Int, root: Int) {
  require 128 * saved * saved <= 9 * span
  claim 4096 * root * (count * saved) <= 98_304 * (count * count) + 3 * root * root * span

  gap = 48 * count - saved * root
  prove gap * gap >= 0
}

proof fn first_savings_are_small(lengths: Lengths, input: [u8], root: Int, end: Int) {
  require 0 <= end <= 256
  claim 4096 * root * savings_below(lengths, input, end)
    <= 98_304 * squares_below(input, end) + 3 * root * root * code.space_of(lengths.symbols[..end])

  if end > 0 {
    byte = u8(end - 1)
    span = code.span(lengths.symbols[byte])
    first_savings_are_small(lengths, input, root, end - 1)
    one_more_value(lengths, input, byte)
    one_saving_is_small(input.count_of(byte), saving(lengths, byte), span, root)
  }
}

// This is Cauchy's inequality, with the limit on the space that codes can take.
proof fn savings_are_small(lengths: Lengths, input: [u8], root: Int) {
  require code.is_complete(lengths.symbols), root >= 1, squares_below(input, 256) <= root * root
  claim savings_below(lengths, input, 256) <= 48 * root

  space = code.space_of(lengths.symbols[..256])
  first_savings_are_small(lengths, input, root, 256)
  prove space <= code.code_space
}

// Each byte of a copy but its last two starts a repeat.
proof fn copy_repeats(input: [u8], at: Int, size: Int, distance: Int) {
  require rfc.is_copy(input, at, size, distance), size >= 2
  decreases size
  claim repeats_before(input, at + size - 2) == repeats_before(input, at) + size - 2

  if size > 2 { copy_repeats(input, at, size - 1, distance) }
}

// A literal takes 11 bits less its saving, and a copy has a repeat for each three of its bytes.
proof fn first_tokens_cost(lengths: Lengths, tokens: [Token], input: [u8], count: Int) {
  spec at = rfc.size_of(tokens[..count])

  require rfc.spell_to(tokens, input, input.size),
    rfc.have_codes(lengths, tokens),
    0 <= count <= tokens.size

  claim at <= input.size
  claim rfc.tokens_bits(lengths, tokens[..count]).size
    >= 11 * (at - min_copy * repeats_before(input, at - 2))
      - savings_below(lengths, input[..at], 256)

  if count == 0 { return }
  last = tokens[count - 1]
  start = rfc.size_of(tokens[..count - 1])
  first_tokens_cost(lengths, tokens, input, count - 1)
  rfc.token_is_true(tokens, count - 1, input)
  prove savings_below(lengths, input[start..at], 256) >= 0
  if last.is_copy_size() { copy_repeats(input, start, last.value, tokens[count].value) }
}

proof fn no_block_is_small(input: [u8], repeats: Int, root: Int, bits: Size) {
  require repeats >= repeats_before(input, input.size - 2),
    root >= 1,
    squares_below(input, 256) <= root * root
  require 11 * (input.size - min_copy * repeats) - 48 * root > bits
  claim no_page_holds(input, bits)

  prove every page: List<u8> {
    every block: rfc.Block {
      if block.is_in(page, input) { 8 * page.size > bits }
    }
  } by {
    savings_are_small(block.header.lengths, input, root)
    first_tokens_cost(block.header.lengths, block.tokens, input, block.tokens.size)
  }
}
