// The compressor in its plainest form. The fast one has to give the same pages, byte for byte. They
// share only the format's constants.

import ./format

// A literal has a size of 1 and a distance of 0.
pub data Token { size: Int, distance: Int, byte: u8 = 0 }

pub data Matcher {
  input: [u8],
  hash_bits: Int,
  heads: List<u16>,
  short_heads: List<u16>,
  links: Map<u16, u16> = Map(),
  short_links: Map<u16, u16> = Map(),
  tokens: List<Token> = [],
  at: Int = 0,
  linked: Int = 0,
  misses: Int = 0,
  copies: Int = 0,
  long_distance: Int? = none,
}

const no_position: u16 = 0x8000

pub fn Matcher.new(input: [u8], page_size: Size) -> Matcher {
  hash_bits = min(u64(page_size).bit_width() + 2, 16)
  heads = List.filled(1 << hash_bits, no_position)
  Matcher { input, hash_bits, heads, short_heads: List.filled(1 << 12, no_position) }
}

// Returns none if the input ends before that token.
pub fn Matcher.token(edit self, number: Size) -> Token? {
  while number >= @tokens.size and @at < @input.size { @step() }
  try @tokens.get(number)
}

fn Matcher.step(edit self) {
  if @at + 4 > @input.size { return @add_literals(1) }
  if @linked <= @at + 32 {
    for at in max(@linked, @at - 16)..min(@at + 96, @input.size - 3) { @link(at) }
    @linked = @at + 96
  }

  var best = @resume(@search(@at, 3, 8) else @short_match()) else {
    max_step = if @misses * 0x9e37_79b9 % (1 << 32) < 0x9e37_79b9 { 15 } else { 16 }
    @add_literals(min(1 + @misses / 32, max_step))
    @misses += 1
    return
  }

  while best.size < 32 {
    best = @search(@at + 1, best.size, 4) else break
    @add_literals(1)
  }

  if @is_long_repeat(best, @at) {
    @long_distance = best.distance
  } else if @at >= 3 and (@copies % 61 == 0 or u64(@copies).count_ones() == 1) {
    if @search(@at - 3, 3, 256) is some(deep) and @is_long_repeat(deep, @at - 3) {
      @long_distance = deep.distance
    }
  }

  @tokens.push(best)
  @at += best.size
  @misses = 0
  @copies += 1
}

fn Matcher.is_long_repeat(self, token: Token, at: Size) -> Bool {
  token.size == 258
    and token.distance > 8
    and @input[at + 7..at + 258].chunks_by(byte => byte).size > 1
}

fn Matcher.add_literals(edit self, count: Size) {
  for _ in 0..min(count, @input.size - @at) {
    @tokens.push(literal(@input[@at]))
    @at += 1
  }
}

fn literal(byte: u8) -> Token { Token { size: 1, distance: 0, byte } }

fn Matcher.link(edit self, at: Size) {
  word = @input.load_le32(at)
  hash = (word *% 0x9e37_79b1) >> (32 - @hash_bits)
  short_hash = ((word <<% 8) *% 0x9e37_79b1) >> 20
  position = u16.wrap(at)
  @links[position] = replace(edit @heads[hash], position)
  @short_links[position] = replace(edit @short_heads[short_hash], position)
}

fn Matcher.search(self, at: Size, to_beat: Int, tries: Int) -> Token? {
  var candidate = u16.wrap(at), best: Token? = none
  for _ in 0..tries {
    candidate = @links.get(candidate) else no_position
    distance = Int(u16.wrap(at) -% candidate)
    if not (1 <= distance <= min(at, format.max_distance)) { break }
    size = @common_size(at, distance)
    if size > (best?.size else to_beat) { best = Token { size, distance } }
  }

  best
}

fn Matcher.short_match(self) -> Token? {
  link = @short_links.get(u16.wrap(@at)) else no_position
  distance = min(Int(u16.wrap(@at) -% link), min(@at, 1024))
  if distance > 0 and @common_size(@at, distance) >= 3 { Token { size: 3, distance } } else { none }
}

fn Matcher.resume(self, found: Token?) -> Token? {
  distance = @long_distance else return found
  size = @common_size(@at, distance)
  if size < 8 { return found }
  if found is some(other) and (-other.size, other.distance) <= (-size, distance) { return found }
  Token { size, distance }
}

fn Matcher.common_size(self, at: Size, distance: Size) -> Size {
  @input[at..].first_items(format.max_copy).common_prefix(@input[at - distance..]).size
}

// A symbol, and the extra bits that follow it. Distances are numbered after the first alphabet.
data Word { symbol: Int, extra: Int = 0, extra_bits: Int = 0 }

fn words_of(token: Token) -> List<Word> {
  if token.distance == 0 { return [Word { symbol: token.byte }] }
  [
    ranged_word(token.size, 257, format.copy_bases, format.copy_extra_bits),
    ranged_word(token.distance, 288, format.distance_bases, format.distance_extra_bits),
  ]
}

fn ranged_word(value: Int, first_symbol: Int, bases: [u16], extra_bits: [u8]) -> Word {
  index = bases.partition_point(base => base <= value) - 1
  Word { symbol: first_symbol + index, extra: value - bases[index], extra_bits: extra_bits[index] }
}

// Huffman's method, in which a leaf goes before a branch of the same weight, and then a repair of
// the codes that are too long.
pub fn lengths_for(counts: [Int], limit: Int) -> List<Int> {
  var lengths = List.filled(counts.size, 0)
  symbols = List.filled_by(counts.size, i => i).filter(i => counts[i] > 0).sorted_by(i => counts[i])
  if symbols.size < 2 {
    lengths[0] = 1
    lengths[max(symbols.first() else 1, 1)] = 1
    return lengths
  }

  var weights = symbols.map(i => counts[i]), parents = List.filled(2 * symbols.size - 1, 0)
  var leaf = 0, branch = symbols.size
  while weights.size < parents.size {
    var weight = 0
    for _ in 0..2 {
      is_leaf = leaf < symbols.size and (branch == weights.size or weights[leaf] <= weights[branch])
      child = if is_leaf { leaf } else { branch }
      if is_leaf { leaf += 1 } else { branch += 1 }
      parents[child] = weights.size
      weight += weights[child]
    }

    weights.push(weight)
  }

  var depths = List.filled(parents.size, 0), leaves = List.filled(limit + 1, 0), space = 0
  for node in reverse 0..parents.size - 1 { depths[node] = min(depths[parents[node]] + 1, limit) }
  for depth in depths[..symbols.size] {
    leaves[depth] += 1
    space += 1 << (limit - depth)
  }

  for _ in (1 << limit)..space {
    depth = leaves[..limit].find_last_where(count => count > 0) else panic("too many symbols")
    leaves[depth] -= 1
    leaves[depth + 1] += 2
    leaves[limit] -= 1
  }

  var length = limit
  for symbol in symbols {
    while leaves[length] == 0 { length -= 1 }
    leaves[length] -= 1
    lengths[symbol] = length
  }

  lengths
}

// The lengths of a block's codes, and what's written for it as numbers of so many bits.
data Block { lengths: List<Int>, fields: List<(Int, Int)> = [], bits: Int = 0 }

fn Block.put(edit self, value: Int, bits: Int) {
  @fields.push((value, bits))
  @bits += bits
}

fn Block.put_words(edit self, words: [Word], lengths: [Int], codes: [Int]) {
  for word in words {
    @put(codes[word.symbol], lengths[word.symbol])
    @put(word.extra, word.extra_bits)
  }
}

fn codes_for(lengths: [Int]) -> List<Int> {
  var next = List.filled(17, 0), codes = List<Int>()
  for length in lengths { next[length + 1] += Int(length > 0) }
  for length in 1..=15 { next[length] = 2 * (next[length - 1] + next[length]) }
  for length in lengths {
    codes.push(Int(u16.wrap(next[length]).reverse_bits()) >> (16 - length))
    next[length] += 1
  }

  codes
}

fn counts_of(words: [Word], size: Size) -> List<Int> {
  var counts = List.filled(size, 0)
  for word in words { counts[word.symbol] += 1 }
  counts
}

fn Block.put_table(edit self) {
  symbols = 1 + (@lengths[..288].find_last_where(length => length > 0) else 0)
  distances = 1 + (@lengths[288..].find_last_where(length => length > 0) else 0)
  listed = @lengths[..symbols].list() + @lengths[288..288 + distances].list()
  var words = List<Word>()
  for same in listed.chunks_by(length => length) {
    var left = same.size
    while left > 0 {
      (word, run) = if same[0] == 0 and left >= 11 {
        (Word { symbol: 18, extra: min(left, 138) - 11, extra_bits: 7 }, 138)
      } else if same[0] == 0 and left >= 3 {
        (Word { symbol: 17, extra: left - 3, extra_bits: 3 }, 10)
      } else if 3 <= left < same.size {
        (Word { symbol: 16, extra: min(left, 6) - 3, extra_bits: 2 }, 6)
      } else {
        (Word { symbol: same[0] }, 1)
      }

      words.push(word)
      left -= run
    }
  }

  own = lengths_for(counts_of(words, 19), 7)
  own_count = max(4, 1 + (format.table_order.find_last_where(symbol => own[symbol] > 0) else 0))
  @put(symbols - 257, 5)
  @put(distances - 1, 5)
  @put(own_count - 4, 4)
  for symbol in format.table_order[..own_count] { @put(own[symbol], 3) }
  @put_words(words, own, codes_for(own))
}

fn fixed_lengths() -> List<Int> {
  List.filled_by(320, i => {
    if i >= 288 { 5 } else if 256 <= i < 280 { 7 } else if 144 <= i < 256 { 9 } else { 8 }
  })
}

// The smaller block for the input's first `size` bytes, and how many whole tokens it has.
fn Matcher.block(edit self, size: Size) -> (Block, Size) {
  var words = List<Word>(), number = 0, at = 0
  while @token(number) is some(token) and at + token.size <= size {
    words.append(words_of(token))
    number += 1
    at += token.size
  }

  if size - at >= 3 {
    words.append(words_of(Token { ..@tokens[number], size: size - at }))
  } else {
    for byte in @input[at..size] { words.push(Word { symbol: byte }) }
  }

  words.push(Word { symbol: 256 })
  counts = counts_of(words, 320)
  var fixed = Block { lengths: fixed_lengths() }
  var dynamic = Block { lengths: lengths_for(counts[..288], 15) + lengths_for(counts[288..], 15) }
  fixed.put(0b011, 3)
  fixed.put_tokens(words)
  dynamic.put(0b101, 3)
  dynamic.put_table()
  dynamic.put_tokens(words)
  (if dynamic.bits < fixed.bits { dynamic } else { fixed }, number)
}

fn Block.put_tokens(edit self, words: [Word]) {
  @put_words(words, @lengths, codes_for(@lengths[..288]) + codes_for(@lengths[288..]))
}

// Where the tokens would end if those after the first `counted` took `spare` bits with these codes.
fn Matcher.guess_end(edit self, lengths: [Int], counted: Size, spare: Int) -> Size {
  var left = spare + @tokens[..counted].sum(token => price(token, lengths)), number = 0, at = 0
  while @token(number) is some(token) and price(token, lengths) <= left {
    left -= price(token, lengths)
    number += 1
    at += token.size
  }

  at
}

fn price(token: Token, lengths: [Int]) -> Int {
  words_of(token).sum(word => {
    word.extra_bits + if lengths[word.symbol] == 0 { 15 } else { lengths[word.symbol] }
  })
}

pub data Page { bytes: List<u8>, consumed: Size, used: Size }

pub fn fill(input: [u8], page_size: Size, sector_size: Size) -> Page {
  var matcher = Matcher.new(input, page_size), best: Block? = none
  var fitting = min(input.size, page_size) / sector_size, too_many = input.size / sector_size + 1
  var lengths = fixed_lengths(), counted = 0, spare = 8 * page_size, trials = 0, stride = 1
  while fitting + 1 < too_many {
    guess = matcher.guess_end(lengths, counted, spare) / sector_size
    if trials >= 6 { stride = min(2 * stride, (too_many - fitting) / 2) }
    sectors = guess.clamp(fitting + stride, too_many - stride)
    (block, whole_tokens) = matcher.block(sectors * sector_size)
    (lengths, counted, spare) = (block.lengths, whole_tokens, 8 * page_size - block.bits)
    trials += 1
    if spare >= 0 { (fitting, best) = (sectors, block) } else { too_many = sectors }
  }

  page_with(best, input, fitting * sector_size, page_size)
}

// The page that holds just the input's first `size` bytes, if they fit.
pub fn fill_exactly(input: [u8], size: Size, page_size: Size) -> Page? {
  if size <= page_size { return page_with(none, input, size, page_size) }
  var matcher = Matcher.new(input, page_size)
  (block, _) = matcher.block(size)
  if block.bits <= 8 * page_size { page_with(block, input, size, page_size) } else { none }
}

fn page_with(compressed: Block?, input: [u8], consumed: Size, page_size: Size) -> Page {
  var bytes = List.filled(page_size, u8(0)), at = 0
  block = compressed else {
    bytes[..consumed].copy_from(input[..consumed])
    return Page { bytes, consumed, used: consumed }
  }

  for (value, bits) in block.fields {
    for place in 0..bits {
      bytes[at / 8] |= u8((value >> place) & 1) << (at % 8)
      at += 1
    }
  }

  Page { bytes, consumed, used: at.ceil_div(8) }
}
