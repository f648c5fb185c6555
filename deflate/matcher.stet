// Turns input into literals and copies, a few at a time, so that it only has to read a little more
// than a page will take.
//
// Positions that start with the same four bytes are linked in a chain, newest first. The links are
// made a chunk ahead of the search, in a loop that has no branches to mispredict.
//
// Only the low 16 bits of a position are stored, so an old entry may point at the wrong place. That
// costs at most a comparison, since no copy is made without comparing its bytes.

import ./format { max_copy, max_distance, min_copy }
import ./token { Token }

// How many earlier positions a search tries.
const max_tries = 8

// A copy this long is taken at once, without asking whether the next byte starts a better one.
const good_size = 32

// A copy of three bytes from further back than this seldom costs less than three literals.
const max_short_distance = 1024

// Input that has stopped repeating is searched less and less often: the step grows by a byte for
// each 32 searches that find nothing.
const misses_per_step_bits = 5
const max_step = 16

// How many positions are linked at a time.
const chunk_size = 64

// Where a long copy has run past the linked positions, only this many of its last ones are linked.
const max_catch_up = 16

const hashed_bytes = 4
const max_hash_bits = 16
const short_hash_bits = 12

// Within the first window, this is further back than the start of the input.
const no_position: u16 = 0x8000

type HashBits = Int where 1 <= it <= max_hash_bits

type Tables {
  // For each hash of four bytes, and each of three, the last position that had it.
  heads: [u16; 1 << max_hash_bits],
  short_heads: [u16; 1 << short_hash_bits],

  // For each position, what those were before it. Short links aren't followed any further, so only
  // the latest are kept.
  links: [u16; 1 << 16],
  short_links: [u16; 1 << 8],
}

pub type Matcher {
  tables: Box<Tables>,
  hash_bits: HashBits,
  found: List<Token>,
  at: Size,      // Where the next token starts.
  linked: Size,  // The first position that hasn't been linked or skipped.
  misses: Size,  // How many searches have found nothing since the last copy.
}

// A distance of 0 means that nothing was found.
data Match { size: Int, distance: Int }

// The chains are cleared for each page, so a small page gets fewer of them.
pub fn Matcher.new(page_size: Size) -> Matcher {
  tables = Box.of(Tables {
    heads: [no_position; 1 << max_hash_bits],
    short_heads: [no_position; 1 << short_hash_bits],
    links: [no_position; 1 << 16],
    short_links: [no_position; 1 << 8],
  })

  hash_bits = min(u64(page_size).bit_width() + 2, max_hash_bits)
  Matcher { tables, hash_bits, found: [], at: 0, linked: 0, misses: 0 }
}

// Forgets everything, so that what comes next depends on no earlier input.
pub fn Matcher.restart(edit self) {
  @tables.heads[..1 << @hash_bits].fill(no_position)
  @tables.short_heads.fill(no_position)
  @tables.links.first_items(@linked).fill(no_position)
  @found.clear()
  @at = 0
  @linked = 0
  @misses = 0
}

pub inline fn Matcher.tokens(self) -> [Token] { @found }

// Matches at least `size` more bytes, unless the input ends first. Each call until the next restart
// has to be given the same input.
pub simd fn Matcher.extend(edit self, input: [u8], size: Size) {
  edit tables = @tables.value
  edit tokens = @found
  goal = @at + size
  hashable = input.size - hashed_bytes + 1
  var at = @at, linked = @linked, misses = @misses
  while at < goal and at < hashable {
    // A copy is put off at most once for each size below good_size.
    if linked <= at + good_size {
      start = max(linked, at - max_catch_up)
      linked = at + good_size + chunk_size
      tables.link(input, start, min(linked, hashable), @hash_bits)
    }

    var best = tables.search(input, at, min_copy, max_tries)
    if best.distance == 0 { best = tables.short_match(input, at) }
    if best.distance == 0 {
      step = min(1 + (misses >> misses_per_step_bits), max_step)
      for byte in input[at..].first_items(step) { tokens.push(Token.literal(byte)) }
      at = min(at + step, input.size)
      misses += 1
      continue
    }

    // Put the copy off for as long as the next byte starts a longer one.
    while best.size < good_size and at + best.size + 2 <= input.size {
      next = tables.search(input, at + 1, best.size, max_tries / 2)
      if next.distance == 0 { break }
      tokens.push(Token.literal(input[at]))
      at += 1
      best = next
    }

    tokens.push(Token.copy_size(best.size))
    tokens.push(Token.distance(best.distance))
    at += best.size
    misses = 0
  }

  while hashable <= at < input.size {
    tokens.push(Token.literal(input[at]))
    at += 1
  }

  (@at, @linked, @misses) = (at, linked, misses)
}

// Puts each of these positions at the front of its chain.
simd fn Tables.link(edit self, input: [u8], start: Size, end: Size, hash_bits: HashBits) {
  require end + hashed_bytes - 1 <= input.size

  for at in start..end {
    word = input.load_le32(at)
    hash = u16.wrap(scramble(word) >> (32 - hash_bits))
    short_hash = scramble(word <<% 8) >> (32 - short_hash_bits)
    position = u16.wrap(at)
    @links[position] = replace(edit @heads[hash], position)
    @short_links[u8.wrap(at)] = replace(edit @short_heads[short_hash], position)
  }
}

inline fn scramble(word: u32) -> u32 { word *% 0x9e37_79b1 }

// Looks along a position's chain for a copy of more than `to_beat` bytes.
inline fn Tables.search(self, input: [u8], at: Size, to_beat: Int, tries: Int) -> Match {
  require hashed_bytes - 1 <= to_beat < min(max_copy, input.size - at)

  limit = min(max_copy, input.size - at)
  reach = min(at, max_distance)
  var candidate = u16.wrap(at), best = Match { size: to_beat, distance: 0 }
  for _ in 0..tries {
    candidate = @links[candidate]
    distance = Int(u16.wrap(at) -% candidate)
    if distance == 0 or distance > reach { break }
    from = at - distance

    // Most candidates differ in the last bytes that they'd need in order to be better.
    if input.load_le32(from + best.size - 3) == input.load_le32(at + best.size - 3) {
      size = common_size(input, from, at, limit)
      if size > best.size {
        best = Match { size, distance }
        if size == limit { break }
      }
    }
  }

  best
}

// Looks for a copy of just three bytes.
inline fn Tables.short_match(self, input: [u8], at: Size) -> Match {
  require at + hashed_bytes <= input.size

  // Whether a candidate is near enough is hard to predict, so one that isn't is compared anyway, at
  // the edge of what's in reach.
  distance = min(Int(u16.wrap(at) -% @short_links[u8.wrap(at)]), min(at, max_short_distance))
  is_same = (input.load_le32(at - distance) ^ input.load_le32(at)) <<% 8 == 0
  Match { size: min_copy, distance: if is_same { distance } else { 0 } }
}

// How many bytes are the same at the two positions, up to the limit.
inline fn common_size(input: [u8], from: Size, at: Size, limit: Size) -> Size {
  require from < at, at + limit <= input.size

  var size = 0
  while size + 8 <= limit {
    difference = input.load_le64(from + size) ^ input.load_le64(at + size)
    if difference != 0 { return size + (difference.trailing_zeros() >> 3) }
    size += 8
  }

  while size < limit and input[from + size] == input[at + size] { size += 1 }
  size
}
