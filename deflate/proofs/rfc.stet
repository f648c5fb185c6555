part of rfc

// The tokens stand for just the first `size` bytes of the data.
pub spec fn spell_to(tokens: [Token], data: [u8], size: Int) -> Bool {
  spell(tokens, data) and size_of(tokens) == size
}

pub proof fn token_is_true(tokens: [Token], number: Int, data: [u8]) {
  require spell(tokens, data), 0 <= number < tokens.size
  claim is_true(tokens, number, data, size_of(tokens[..number]))
  claim size_of(tokens[..number + 1]) == size_of(tokens[..number]) + tokens[number].size()
}

pub proof fn add_literals(tokens: [Token], all: [Token], data: [u8], at: Int) {
  spec count = all.size - tokens.size

  require spell_to(tokens, data, at), tokens.is_prefix_of(all), at + count <= data.size
  require every number in tokens.size..all.size {
    all[number].slot == data[at + number - tokens.size]
  }

  claim spell_to(all, data, at + count)

  prove every number in tokens.size..=all.size {
    size_of(all[..number]) == at + number - tokens.size
  }
}

pub proof fn add_copy(tokens: [Token], size: Token, distance: Token, data: [u8], at: Int) {
  require spell_to(tokens, data, at), size.is_copy_size(), distance.is_distance()
  require is_copy(data, at, size.value, distance.value)
  claim spell_to(tokens + [size, distance], data, at + size.value)
}

// Tokens can be cut off anywhere but in the middle of a copy.
pub proof fn first_tokens(tokens: [Token], count: Int, data: [u8]) {
  require spell(tokens, data), 0 <= count <= tokens.size
  require count == tokens.size or not tokens[count].is_distance()
  claim spell(tokens[..count], data)
}

pub proof fn sizes_grow(tokens: [Token], few: Int, more: Int) {
  require 0 <= few <= more <= tokens.size
  claim size_of(tokens[..more]) == size_of(tokens[..few]) + size_of(tokens[few..more])
  claim size_of(tokens[..few]) <= size_of(tokens[..more]) <= size_of(tokens)
}

pub proof fn block_holds(page: [u8], header: Header, tokens: [Token], data: [u8], size: Int) {
  require has_block(page, header, tokens), spell_to(tokens, data, size)
  require size <= data.size
  claim holds(page, data[..size])

  held = data[..size]
  prove every number in 0..tokens.size {
    is_true(tokens, number, held, size_of(tokens[..number]))
  } by {
    token_is_true(tokens, number, data)
  }
}

// A copy is two tokens, and each token takes at least a bit.
proof fn first_tokens_are_dear(lengths: Lengths, tokens: [Token], data: [u8], count: Int) {
  require spell(tokens, data), have_codes(lengths, tokens), 0 <= count <= tokens.size

  spec is_in_copy = count > 0 and tokens[count - 1].is_copy_size()
  claim 2 * size_of(tokens[..count]) <= format.max_copy * (count + Int(is_in_copy))
  claim count <= tokens_bits(lengths, tokens[..count]).size

  if count > 0 { first_tokens_are_dear(lengths, tokens, data, count - 1) }
}

// No page holds more than the longest copy for each two of its bits.
pub proof fn ratio_is_limited(page: [u8], data: [u8]) {
  require holds(page, data)
  claim data.size <= 4 * format.max_copy * page.size

  prove every block: Block {
    if block.is_in(page, data) { data.size <= 4 * format.max_copy * page.size }
  } by {
    first_tokens_are_dear(block.header.lengths, block.tokens, data, block.tokens.size)
  }
}
