part of rfc

// The tokens stand for just the first `size` bytes of the data.
pub spec fn spell_to(tokens: [Token], data: [u8], size: Int) -> Bool {
  spell(tokens, data) and size_of(tokens) == size
}

pub proof fn token_is_true(tokens: [Token], number: Int, data: [u8]) {
  require spell(tokens, data), 0 <= number < tokens.size
  claim is_true(tokens, number, data, size_of(tokens[..number]))
  claim size_of(tokens[..number + 1]) == size_of(tokens[..number]) + tokens[number].size()

  unfold spell(tokens, data)
}

// Adds tokens that are each true where they end up.
proof fn extend(tokens: [Token], all: [Token], data: [u8]) {
  require spell(tokens, data), tokens.is_prefix_of(all)
  require every number in tokens.size..all.size {
    is_true(all, number, data, size_of(all[..number]))
  }

  claim spell(all, data)

  prove every number in 0..tokens.size { is_true(all, number, data, size_of(all[..number])) } by {
    token_is_true(tokens, number, data)
    prove all[..number] == tokens[..number]
  }

  unfold spell(all, data)
}

pub proof fn add_literals(tokens: [Token], all: [Token], data: [u8], at: Int) {
  spec count = all.size - tokens.size

  require spell_to(tokens, data, at), tokens.is_prefix_of(all), at + count <= data.size
  require every number in tokens.size..all.size {
    all[number].slot == data[at + number - tokens.size]
  }

  claim spell_to(all, data, at + count)

  prove every number in tokens.size..all.size { all[number].size() == 1 }
  prove every number in tokens.size..=all.size {
    size_of(all[..number]) == at + number - tokens.size
  }

  extend(tokens, all, data)
}

pub proof fn add_copy(tokens: [Token], size: Token, distance: Token, data: [u8], at: Int) {
  require spell_to(tokens, data, at), size.is_copy_size(), distance.is_distance()
  require is_copy(data, at, size.value, distance.value)
  claim spell_to(tokens + [size, distance], data, at + size.value)

  all = tokens + [size, distance]
  prove all[..tokens.size] == tokens
  prove is_true(all, tokens.size, data, at)
  extend(tokens, all, data)
}

// Tokens can be cut off anywhere but in the middle of a copy.
pub proof fn first_tokens(tokens: [Token], count: Int, data: [u8]) {
  require spell(tokens, data), 0 <= count <= tokens.size
  require count == tokens.size or not tokens[count].is_distance()
  claim spell(tokens[..count], data)

  first = tokens[..count]
  prove every number in 0..count { is_true(first, number, data, size_of(first[..number])) } by {
    token_is_true(tokens, number, data)
    prove first[..number] == tokens[..number]
  }

  unfold spell(first, data)
}

pub proof fn sizes_grow(tokens: [Token], few: Int, more: Int) {
  require 0 <= few <= more <= tokens.size
  claim size_of(tokens[..more]) == size_of(tokens[..few]) + size_of(tokens[few..more])
  claim size_of(tokens[..few]) <= size_of(tokens[..more]) <= size_of(tokens)
}

pub proof fn block_holds(page: [u8], header: Header, tokens: [Token], data: [u8], size: Int) {
  require has_block(page, header, tokens), spell_to(tokens, data, size)
  require size <= data.size
  claim holds(page, data[..size])

  held = data[..size]
  prove every number in 0..tokens.size {
    is_true(tokens, number, held, size_of(tokens[..number]))
  } by {
    token_is_true(tokens, number, data)
    sizes_grow(tokens, number + 1, tokens.size)
  }

  prove spell(tokens, held) by { unfold spell(tokens, held) }
  prove Block { header, tokens }.is_in(page, held)
  unfold holds(page, held)
}

// A copy is two tokens, and each token takes at least a bit.
proof fn first_tokens_are_dear(lengths: Lengths, tokens: [Token], data: [u8], count: Int) {
  require spell(tokens, data), have_codes(lengths, tokens), 0 <= count <= tokens.size

  spec is_in_copy = count > 0 and tokens[count - 1].is_copy_size()
  claim 2 * size_of(tokens[..count]) <= format.max_copy * (count + Int(is_in_copy))
  claim count <= tokens_bits(lengths, tokens[..count]).size

  if count > 0 {
    first_tokens_are_dear(lengths, tokens, data, count - 1)
    token_is_true(tokens, count - 1, data)
    if count > 1 { token_is_true(tokens, count - 2, data) }
    prove tokens[..count] == tokens[..count - 1] + [tokens[count - 1]]
  }
}

// No page holds more than the longest copy for each two of its bits.
pub proof fn ratio_is_limited(page: [u8], data: [u8]) {
  require holds(page, data)
  claim data.size <= 4 * format.max_copy * page.size

  unfold holds(page, data)
  prove every block: Block {
    if block.is_in(page, data) { data.size <= 4 * format.max_copy * page.size }
  } by {
    first_tokens_are_dear(block.header.lengths, block.tokens, data, block.tokens.size)
  }
}
