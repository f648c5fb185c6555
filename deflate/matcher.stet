// Turns input into literals and copies, a few at a time, so that it only has to read a little more
// than a page will take.
//
// Positions that start with the same four bytes are kept in a chain, newest first. Only the low 16
// bits of a position are stored, so an old entry may point at the wrong place. That costs at most a
// comparison, since no copy is made without comparing its bytes.

import ./format { max_copy, max_distance, min_copy }
import ./token { Token }

// How many earlier positions a search tries.
const max_tries = 8

// A copy this long is taken at once, without asking whether the next byte starts a better one.
const good_size = 32

// Of the positions inside a copy, only this many at its end are added to the chains.
const max_added = 32

// A copy of three bytes from further back than this seldom costs less than three literals.
const max_short_distance = 1024
const short_hash_bits = 12

const hashed_bytes = 4
const max_hash_bits = 16

// Within the first window, this is further back than the start of the input.
const no_position: u16 = 0x8000

type HashBits = Int where 1 <= it <= max_hash_bits

pub type Matcher {
  heads: Box<[u16; 1 << max_hash_bits]>,     // For each hash, the last position that had it.
  links: Box<[u16; max_distance]>,           // For each position, the one before it in its chain.
  short_heads: [u16; 1 << short_hash_bits],  // The same for three bytes, with no chains.
  hash_bits: HashBits,
  at: Size,  // Where the next token starts.
}

// A distance of 0 means that nothing was found.
data Match { size: Int, distance: Int }

// The chains are cleared for each page, so a small page gets fewer of them.
pub fn Matcher.new(page_size: Size) -> Matcher {
  var matcher = Matcher {
    heads: Box.of([u16(0); 1 << max_hash_bits]),
    links: Box.of([no_position; max_distance]),
    short_heads: [0; 1 << short_hash_bits],
    hash_bits: min(u64(page_size).bit_width() + 2, max_hash_bits),
    at: 0,
  }

  matcher.restart()
  matcher
}

// Forgets everything, so that what comes next depends on no earlier input.
pub fn Matcher.restart(edit self) {
  @heads.value[..1 << @hash_bits].fill(no_position)
  @links.value[..min(@at, max_distance)].fill(no_position)
  @short_heads.fill(no_position)
  @at = 0
}

// Adds at least `count` more tokens, unless the input ends first. Each call until the next restart
// has to be given the same input.
pub simd fn Matcher.extend(edit self, input: [u8], count: Size, edit tokens: List<Token>) {
  goal = tokens.size + count
  var at = @at
  while tokens.size < goal and at < input.size {
    if at + hashed_bytes > input.size {
      tokens.push(Token.literal(input[at]))
      at += 1
      continue
    }

    short = Int(u16.wrap(at) -% @short_heads[short_hash(input, at)])
    var best = @search(input, at, min_copy, max_tries)
    if best.distance == 0 {
      if not is_short_copy(input, at, short) {
        tokens.push(Token.literal(input[at]))
        at += 1
        continue
      }

      best = Match { size: min_copy, distance: short }
    }

    // Put the copy off for as long as the next byte starts a better one.
    var unseen = at + 1
    while best.size < good_size and at + best.size + 2 <= input.size {
      next = @search(input, at + 1, best.size, max_tries / 2)
      unseen += 1
      if next.size <= best.size { break }
      tokens.push(Token.literal(input[at]))
      at += 1
      best = next
    }

    tokens.push(Token.repeat(best.size, best.distance))
    at += best.size
    for inside in max(unseen, at - max_added)..min(at, input.size - hashed_bytes + 1) {
      _ = @add(input, inside)
    }
  }

  @at = at
}

// Puts a position at the front of its chain, and returns the one that was there.
inline fn Matcher.add(edit self, input: [u8], at: Size) -> u16 {
  hash = u16.wrap((input.load_le32(at) *% 0x9e37_79b1) >> (32 - @hash_bits))
  @short_heads[short_hash(input, at)] = u16.wrap(at)
  previous = @heads.value[hash]
  @heads.value[hash] = u16.wrap(at)
  @links.value[at & (max_distance - 1)] = previous
  previous
}

inline fn short_hash(input: [u8], at: Size) -> u32 {
  ((input.load_le32(at) <<% 8) *% 0x9e37_79b1) >> (32 - short_hash_bits)
}

inline fn is_short_copy(input: [u8], at: Size, distance: Int) -> Bool {
  1 <= distance <= min(at, max_short_distance)
    and (input.load_le32(at - distance) ^ input.load_le32(at)) <<% 8 == 0
}

// Adds a position to its chain, and looks along that for a copy of more than `to_beat` bytes.
inline fn Matcher.search(edit self, input: [u8], at: Size, to_beat: Int, tries: Int) -> Match {
  require hashed_bytes - 1 <= to_beat < min(max_copy, input.size - at)

  limit = min(max_copy, input.size - at)
  reach = min(at, max_distance)
  var candidate = @add(input, at), best = Match { size: to_beat, distance: 0 }, last_distance = 0
  for _ in 0..tries {
    // A chain only goes back, so an entry that doesn't is left over from an earlier window.
    distance = Int(u16.wrap(at) -% candidate)
    if distance <= last_distance or distance > reach { break }
    last_distance = distance
    from = at - distance

    // Most candidates differ in the last bytes that they'd need in order to be better.
    if input.load_le32(from + best.size - 3) == input.load_le32(at + best.size - 3) {
      size = common_size(input, from, at, limit)
      if size > best.size {
        best = Match { size, distance }
        if size == limit { break }
      }
    }

    candidate = @links.value[Int(candidate) & (max_distance - 1)]
  }

  best
}

// How many bytes are the same at the two positions, up to the limit.
inline fn common_size(input: [u8], from: Size, at: Size, limit: Size) -> Size {
  require from < at, at + limit <= input.size

  var size = 0
  while size + 8 <= limit {
    difference = input.load_le64(from + size) ^ input.load_le64(at + size)
    if difference != 0 { return size + (difference.trailing_zeros() >> 3) }
    size += 8
  }

  while size < limit and input[from + size] == input[at + size] { size += 1 }
  size
}
