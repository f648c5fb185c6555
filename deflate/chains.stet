// Remembers where in the input each few bytes have come up, and searches there for copies.
//
// Positions that start with the same four bytes are linked in a chain, newest first. Only 16 bits
// of a position are stored, so an old entry may point at the wrong place. That costs at most a
// comparison, since no copy is made without comparing its bytes.
//
// Most positions start no copy. So linking also flags the ones that might, a group at a time, and
// the matcher passes over the rest without a search.

must not panic

import masks
import ./format { max_copy, max_distance, min_copy }
import ./rfc

pub const hashed_bytes = 4

// How many positions are linked and flagged at once.
pub const group_size = 16

// A copy of three bytes from further back than this seldom costs less than three literals.
const max_short_distance = 1024

// How many bytes are compared at once.
pub const row_size = 32

const max_hash_bits = 16
const short_hash_bits = 12

// Flags and short links are only kept for this many of the latest positions.
const recent_size = 256

// How far ahead of the links the input is asked for.
const prefetch_distance = 1024

type Hash = u32 where it < 1 << max_hash_bits
type ShortHash = u32 where it < 1 << short_hash_bits
type HashBits = Int where 1 <= it <= max_hash_bits

pub type Chains {
  // For each hash of four bytes, the mark of the last position that had it. For each hash of three,
  // that position's stamp.
  heads: [u16; 1 << max_hash_bits] = [0; 1 << max_hash_bits],
  short_heads: [u32; 1 << short_hash_bits] = [0; 1 << short_hash_bits],

  // For each mark, what those were before it.
  links: [u16; 1 << 16] = [0; 1 << 16],
  short_links: [u32; recent_size] = [0; recent_size],

  // For each position that's about to be linked.
  hashes: [Hash; recent_size] = [0; recent_size],
  short_hashes: [ShortHash; recent_size] = [0; recent_size],
  stamps: [u32; recent_size] = [0; recent_size],

  // The flags of each group, with those of the next group above them.
  flags: [u32; recent_size / group_size] = [0; recent_size / group_size],

  hash_bits: HashBits = 1,
  pub readonly linked: Size = 0,  // The first position that hasn't been linked or skipped.
  clear_of_skips: Size = 0,       // From here on, no skipped position is near enough to copy three.
}

// Nothing was found if the size is too small for a copy, or the distance is 0.
pub data Match { size: Int, distance: Int }

// The input really does repeat like this at `at`, and the format can say so.
pub spec fn Match.is_at(self, input: [u8], at: Int) -> Bool {
  0 <= @size <= max_copy and @distance <= max_distance and rfc.is_copy(input, at, @size, @distance)
}

// The chains are cleared for each page, so a small page gets fewer of them.
pub fn Chains.new(page_size: Size) -> Box<Chains> {
  var chains = Box.of(Chains {})
  chains.value.hash_bits = min(u64(page_size).bit_width() + 2, max_hash_bits)
  chains
}

// Forgets everything. The links can stay, since each is written before it's read.
pub fn Chains.restart(edit self) {
  claim @linked == 0

  if @linked == 0 { return }
  @heads[..1 << @hash_bits].fill(0)
  @short_heads.fill(0)
  @linked = 0
  @clear_of_skips = 0
}

// The first position that's too near the end of the input to be hashed.
pub inline fn hashable_end(input: [u8]) -> Int { input.size - hashed_bytes + 1 }

// How a position is stored. Within the first window, 0 is further back than the start of the input.
inline fn mark(at: Int) -> u16 { u16.wrap(at) ^ 0x8000 }

// The low 24 bits of this depend on just the first three bytes, and tell any three apart. The upper
// half of them is the short hash.
inline fn scramble(word: u32) -> u32 { word *% 0x9e37_79b1 }

inline fn short_hash(scrambled: u32) -> ShortHash {
  (scrambled >> 12) & ((1 << short_hash_bits) - 1)
}

// A stamp ends with the position's mark, and has the other half of those bits added at its top. So
// the stamps of the same three bytes differ by just their distance.
inline fn stamp(scrambled: u32, at: Int) -> u32 { (scrambled <<% 20) +% u32.wrap(at) +% 0x8000 }

// Links the positions up to the last group boundary that isn't past `end`. There can't be more than
// `recent_size` of them.
pub simd fn Chains.link_groups(edit self, input: [u8], end: Size) {
  require end <= hashable_end(input)
  proved require @linked <= input.size
  claim @linked <= input.size

  if @linked % group_size != 0 { @link_singly(input, min(@linked.round_up(group_size), end)) }
  input.prefetch(end + prefetch_distance)
  var start = @linked
  while start + group_size <= end {
    @hash_group(input, start)
    start += group_size
  }

  start = @linked
  while start + group_size <= end {
    @link_group(input, start)
    start += group_size
  }

  @linked = start
}

// Hashing goes first, for all of the groups, so that it's done in vectors.
inline fn Chains.hash_group(edit self, input: [u8], start: Size) {
  var scrambled = [u32(0); group_size]
  for k in 0..group_size { scrambled[k] = scramble(input.load_le32(start + k)) }

  first = start & (recent_size - group_size)
  shift = 32 - @hash_bits
  for k in 0..group_size { @hashes[first + k] = scrambled[k] >> shift }
  for k in 0..group_size { @short_hashes[first + k] = short_hash(scrambled[k]) }
  for k in 0..group_size { @stamps[first + k] = stamp(scrambled[k], start + k) }
}

inline fn Chains.link_group(edit self, input: [u8], start: Size) {
  first = start & (recent_size - group_size)
  var links = [u16(0); group_size], short_links = [u32(0); group_size]
  for k in 0..group_size {
    own = @stamps[first + k]
    links[k] = replace(edit @heads[@hashes[first + k]], u16.wrap(own))
    short_links[k] = replace(edit @short_heads[@short_hashes[first + k]], own)
  }

  first_mark = Int(mark(start)) & ~(group_size - 1)
  for k in 0..group_size { @links[first_mark + k] = links[k] }
  for k in 0..group_size { @short_links[first + k] = short_links[k] }
  var flags = masks.bitmask_x16(k => mark(start - 1) +% u16(k) -% links[k] < max_distance)
  if max_distance <= start < 2 * max_distance {
    // An empty link looks like the first position of this window. It can only lead to a copy if it
    // really is that position, since bytes that have come up before always leave a link.
    hash = scramble(input.load_le32(max_distance)) >> (32 - @hash_bits)
    flags &= masks.bitmask_x16(k => links[k] != 0)
      | masks.bitmask_x16(k => @hashes[first + k] == hash)
  }

  flags |= masks.bitmask_x16(k => @stamps[first + k] -% short_links[k] <= max_short_distance)
  if start < @clear_of_skips { flags |= flags_near_skips(input, start, short_links) }
  @set_flags(start, flags)
}

// A skipped position has no stamp, but `short_match` may still come upon it: at the edge of its
// reach, or through a link that's empty or has wrapped around.
inline fn flags_near_skips(input: [u8], start: Size, short_links: [u32; group_size]) -> u16 {
  var flags = u16(0)
  if start >= max_short_distance {
    edge = start - max_short_distance
    flags = masks.bitmask_x16(k => {
      (input[start + k] == input[edge + k])
        & (input[start + k + 1] == input[edge + k + 1])
        & (input[start + k + 2] == input[edge + k + 2])
    })
  }

  if start >= max_distance {
    flags |= masks.bitmask_x16(k => {
      mark(start) +% u16(k) -% u16.wrap(short_links[k]) <= max_short_distance
    })
  }

  flags
}

// Links all the positions before `end`, and flags them without looking.
pub fn Chains.link_singly(edit self, input: [u8], end: Size) {
  require end <= hashable_end(input)
  claim @linked == max(old @linked, end)

  start = @linked
  if start >= end { return }

  shift = 32 - @hash_bits
  for at in start..end {
    scrambled = scramble(input.load_le32(at))
    own = stamp(scrambled, at)
    @links[mark(at)] = replace(edit @heads[scrambled >> shift], u16.wrap(own))
    @short_links[at % recent_size] = replace(edit @short_heads[short_hash(scrambled)], own)
  }

  for group in start / group_size..=(end - 1) / group_size {
    @set_flags(group * group_size, 0xffff)
  }

  @linked = end
}

// Does the same as `link_singly` if all of those positions start the same four bytes, and otherwise
// does nothing. The first of them mustn't be searched afterward.
pub simd fn Chains.link_if_run(edit self, input: [u8], end: Size) {
  require @linked + row_size <= end, end <= hashable_end(input)
  claim @linked <= end

  first = @linked
  size = end + hashed_bytes - 2 - first
  if common_size(input, first, first + 1, size) < size { return }

  @link_singly(input, first + 1)
  while @linked < end {
    decreases end - @linked

    edit links = @links[mark(@linked)..].first_items(end - @linked)
    for i, edit link in links { link = mark(@linked - 1) +% u16.wrap(i) }
    @linked += links.size
  }

  scrambled = scramble(input.load_le32(first))
  for start in (first & ~(group_size - 1))..end by group_size {
    recent = start & (recent_size - group_size)
    for k in 0..group_size {
      @short_links[recent + k] = stamp(scrambled, start - 1) +% u32(k)
    }
  }

  @heads[scrambled >> (32 - @hash_bits)] = mark(end - 1)
  @short_heads[short_hash(scrambled)] = stamp(scrambled, end - 1)
  @flags.fill(u32.max_value())
}

// Leaves the positions before `end` out of the chains.
pub fn Chains.skip_to(edit self, end: Size) {
  proved require end <= 1 << 48
  claim @linked == end

  // A skipped position keeps the link from the last time around, if this input has had one.
  while @linked < min(end, @links.size) {
    decreases end - @linked

    edit skipped = @links[mark(@linked)..].first_items(min(end, @links.size) - @linked)
    skipped.fill(0)
    @linked += skipped.size
  }

  @linked = end
  @clear_of_skips = end + max_short_distance
}

inline fn Chains.set_flags(edit self, at: Size, flags: u16) {
  group = at / group_size
  edit before = @flags[(group + @flags.size - 1) % @flags.size]
  before = (before & 0xffff) | (u32(flags) << group_size)
  @flags[group % @flags.size] = flags
}

// Has a bit for this position and the 16 after it, as far as they're linked. No copy starts at one
// whose bit is clear.
pub inline fn Chains.flags_from(self, at: Size) -> u32 {
  @flags[(at / group_size) % @flags.size] >> (at % group_size)
}

// Looks along a position's chain for its longest copy, and takes the first of any that tie. What it
// returns only counts if it has at least four bytes.
pub inline fn Chains.search(self, input: [u8], at: Size, tries: Int) -> Match {
  proved require at < input.size
  claim result.size == 0 or result.is_at(input, at)

  if at + row_size > input.size { return @search_fully(input, at, tries) }

  var row = [u8(0); row_size]
  for k in 0..row_size { row[k] = input[at + k] }

  reach = min(at, max_distance)
  var candidate = mark(at), best_size = 0, best_gap = 0
  for _ in 0..tries {
    // This holds whatever the links are, since the bytes are compared.
    invariant best_size == 0 or Match { size: best_size, distance: best_gap + 1 }.is_at(input, at)

    candidate = @links[candidate]
    gap = Int(mark(at - 1) -% candidate)
    if gap >= reach { break }
    size = masks.bitmask_x32(k => input[at - 1 - gap + k] != row[k]).trailing_zeros()
    if size == row_size { return @search_fully(input, at, tries) }
    (best_size, best_gap) = if size > best_size { (size, gap) } else { (best_size, best_gap) }
  }

  Match { size: best_size, distance: best_gap + 1 }
}

// Does the same for copies that may be longer than a row, or run into the end of the input.
simd fn Chains.search_fully(self, input: [u8], at: Size, tries: Int) -> Match {
  proved require at < input.size
  claim result.size == 0 or result.is_at(input, at)

  limit = min(max_copy, input.size - at)
  reach = min(at, max_distance)
  var candidate = mark(at), best = Match { size: 0, distance: 0 }
  for _ in 0..tries {
    candidate = @links[candidate]
    distance = Int(mark(at) -% candidate)
    if distance == 0 or distance > reach { break }

    // Most candidates differ in the last byte that they'd need in order to be better.
    if input[at - distance + best.size] != input[at + best.size] { continue }
    size = common_size(input, at - distance, at, limit)
    if size > best.size { best = Match { size, distance } }
    if size == limit { break }
  }

  best
}

// Looks for a copy of just three bytes.
pub inline fn Chains.short_match(self, input: [u8], at: Size) -> Match {
  require at < hashable_end(input)
  claim result.size == min_copy and (result.distance == 0 or result.is_at(input, at))

  // Whether a candidate is near enough is hard to predict, so one that isn't is compared anyway, at
  // the edge of what's in reach.
  link = u16.wrap(@short_links[at % recent_size])
  distance = min(Int(mark(at) -% link), min(at, max_short_distance))
  is_same = (input.load_le32(at - distance) ^ input.load_le32(at)) <<% 8 == 0
  prove if is_same {
    every k in 0..min_copy { input[at + k] == input[at - distance + k] }
  }

  Match { size: min_copy, distance: if is_same { distance } else { 0 } }
}

// How many bytes are the same at the two positions, up to the limit.
pub inline fn common_size(input: [u8], from: Size, at: Size, limit: Size) -> Size {
  require from < at, at + limit <= input.size
  claim result <= limit and rfc.is_copy(input, at, result, at - from)

  var size = 0
  while size + row_size <= limit {
    invariant 0 <= size <= limit and rfc.is_copy(input, at, size, at - from)

    different = masks.bitmask_x32(k => input[from + size + k] != input[at + size + k])
    if different != 0 { return size + different.trailing_zeros() }
    size += row_size
  }

  // The last row overlaps the one before it.
  if limit >= row_size {
    last = limit - row_size
    return last
      + masks.bitmask_x32(k => input[from + last + k] != input[at + last + k]).trailing_zeros()
  }

  while size < limit and input[from + size] == input[at + size] { size += 1 }

  size
}
