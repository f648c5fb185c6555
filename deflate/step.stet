// Reads a block in steps that need no branches. A step is up to two literals, and then a copy or a
// third literal.

must not panic

part proofs/step, proofs/tables

import ./bits { agrees, low, window }
import ./format
import ./lookup { Entry, Lookup }
import ./rfc { is_copy }
import ./track { Source, Spot, start_alike }

// A step reads no further than this past the byte that it starts in.
pub const read_margin = 11

pub const step_size = 8

// A step is the sum of its parts' entries, each of which fills some of these bytes.
pub const width_byte = 0  // How many bits it takes.
const count_byte = 1      // How many literals it has.
const literals_byte = 2   // The first of three for those literals.
const long_size_byte = 4  // The rest of a copy's size above 255, in place of the third literal.
const size_byte = 5       // The size of its copy up to 255, or 0.
const distance_byte = 6   // The first of two for the distance of its copy.

const count_shift = 8 * count_byte
const literals_shift = 8 * literals_byte
const long_size_shift = 8 * long_size_byte
const size_shift = 8 * size_byte
const distance_shift = 8 * distance_byte

const one_literal: u64 = 1 << count_shift
const count_mask = 3
const max_short_size = 255

// An entry for a code that's too long for its table, or isn't a literal or a copy. Two can be
// added.
const unlisted: u64 = 64
const unlisted_bits: u64 = 0xc0

// A step of literals copies no bytes from here, which is far enough back not to wait for a write.
const no_copy: u64 = 128 << distance_shift

// The end of the block, or bits that stand for nothing. No copy has a distance of 0.
const stop: u64 = (max_short_size << size_shift) + 1

pub data Codes { symbols: Lookup, distances: Lookup }

pub spec fn Codes.are_sound(self) -> Bool { @symbols.is_sound() and @distances.is_sound() }

pub inline fn Codes.new() -> Codes { Codes { symbols: Lookup.new(), distances: Lookup.new() } }

// The entries for a step's parts, by the bits that come next. Both sizes are powers of two, of up
// to 2^10 and 2^8, so that a step's bits can all be loaded at once.
pub data Tables<n, m> {
  // These two are 0 where there's no literal.
  first: [u32; n] = [0; n],
  second: [u32; n] = [0; n],
  third: [u64; n] = [0; n],

  // A distance's base, and where its extra bits have to go. The last of each follows a literal.
  distances: [u64; m + 1] = [0; m + 1],
  extra_scales: [u64; m + 1] = [0; m + 1],
  extra_masks: [u64; m + 1] = [0; m + 1],
}

const max_index_bits = 10
const max_distance_index_bits = 8

pub simd fn Tables.build(edit self, codes: Codes) {
  require n.is_power_of_two(),
    n <= 1 << max_index_bits,
    m.is_power_of_two(),
    m <= 1 << max_distance_index_bits
  proved require codes.are_sound() and @first[0] == 0 and @second[0] == 0 and @extra_masks[m] == 0
  claim @are_for(codes)

  @add_symbols(codes.symbols)
  @add_distances(codes.distances)
}

inline fn Tables.add_symbols(edit self, code: Lookup) {
  proved require n.is_power_of_two() and n <= 1 << max_index_bits
  proved require code.is_sound() and @first[0] == 0 and @second[0] == 0
  claim @has_symbols(code, u64(n).trailing_zeros())

  index_bits = u64(n).trailing_zeros()

  // The extra bits of a size are looked up along with its code, so those symbols go in last.
  var sizes = [(u16(0), Entry {}); 32], size_count = 0
  @third[0] = unlisted
  for length in 1..index_bits + 1 {
    invariant @has_symbols(code, length - 1) and 0 <= size_count <= sizes.size
    invariant every (index, entry) in sizes[..size_count] { is_code(code, index, entry) }

    lookup.double(edit @first, length)
    lookup.double(edit @second, length)
    lookup.double(edit @third, length)
    for place in code.end_of(length - 1)..code.end_of(length) {
      invariant @has_symbols(code, length) and 0 <= size_count <= sizes.size

      (index, entry) = code.code_at(length, place)
      if entry.kind == lookup.literal {
        @add_literal(index, entry, proof_only(code))
      } else if size_count < sizes.size {
        sizes[size_count] = (u16(index), entry)
        size_count += 1
      }
    }
  }

  for (first_index, entry) in sizes[..size_count] {
    width = u64(entry.length) + u64(entry.kind)
    if entry.kind > lookup.max_extra_bits or width > u64(index_bits) { continue }
    for index in Int(first_index)..n by 1 << Int(entry.length) {
      spec before = @third
      @third[index] = width | size_part(value_of(entry, u64(index)))
      proof size_is_added(
        code, @first, @second, before, @third, index_bits, first_index, entry, index,
      )
    }
  }
}

inline fn Tables.add_literal(edit self, index: Int, entry: Entry, code: ProofOnly<Lookup>) {
  proved require is_code(code, index, entry)
    and entry.kind == lookup.literal
    and @has_symbols(code, entry.length)
  claim @has_symbols(code, entry.length)

  counted = u32(entry.length) | u32(one_literal)
  byte = u32(entry.value) & 0xff
  @first[index] = counted | (byte << literals_shift)
  @second[index] = counted | (byte << (literals_shift + 8))
  @third[index] = u64(counted) | (u64(byte) << (literals_shift + 16))
}

inline fn Tables.add_distances(edit self, code: Lookup) {
  proved require m.is_power_of_two() and m <= 1 << max_distance_index_bits
  proved require code.is_sound() and @extra_masks[m] == 0
  claim @has_distances(code, u64(m).trailing_zeros())
    and @distances[m] == no_copy
    and @extra_masks[m] == 0

  @distances[0] = unlisted
  for length in 1..u64(m).trailing_zeros() + 1 {
    invariant @has_distances(code, length - 1) and @extra_masks[m] == 0

    lookup.double(edit @distances, length)
    lookup.double(edit @extra_scales, length)
    lookup.double(edit @extra_masks, length)
    for place in code.end_of(length - 1)..code.end_of(length) {
      invariant @has_distances(code, length) and @extra_masks[m] == 0

      (index, entry) = code.code_at(length, place)
      if entry.kind > lookup.max_extra_bits { continue }
      @distances[index] =
        (u64(entry.length) + u64(entry.kind)) | (u64(entry.value) << distance_shift)
      @extra_scales[index] = u64(1) << (distance_shift - Int(entry.length))
      @extra_masks[index] = ((u64(1) << Int(entry.kind)) - 1) << distance_shift
    }
  }

  @distances[m] = no_copy
}

inline fn size_part(size: u64) -> u64 {
  require size < 1 << 17
  claim result % (1 << 32) == 0 and result < 1 << 50

  short_size = min(size, max_short_size)
  ((size - short_size) << long_size_shift) | (short_size << size_shift)
}

// Reads the step that starts at this bit.
pub inline fn Tables.read_step(self, codes: Codes, page: [u8], edit bit: Int) -> u64 {
  require 0 <= bit, (bit >> 3) + read_margin <= page.size
  spec source = Source { codes, page }
  proved require @are_for(codes)
  claim is_step(source, old bit, result) and bit == old bit + width_of(result)

  var word = page.load_le64(bit >> 3) >> (bit & 7)
  spec loaded = word
  first = u64(@first[word % u64(n)])
  word >>= Int(first & 63)
  second = u64(@second[word % u64(n)])
  word >>= Int(second & 63)
  third = @third[word % u64(n)]
  spec is_literal = @first[word % u64(n)] != 0
  proof {
    bits.load_agrees(page, bit)
    literals_are_read(
      source,
      @first,
      @second,
      @third,
      u64(n).trailing_zeros(),
      loaded,
      bit,
      64 - (bit & 7),
    )
  }

  word >>= Int(third & 63)

  index = if third & one_literal != 0 { m } else { Int(word % u64(m)) }
  literals = first + second
  step = literals +% third +% @distances[index]
  if step & unlisted_bits != 0 {
    finished = codes.finish_step(page, bit, literals)
    bit += width_of(finished)
    return finished
  }

  proof if is_literal {
    add_literal(source, bit, literals)
    end_with_literal(source, bit, literals +% third)
  } else {
    distance_bit = bit + width_of(literals) + (third & 63)
    distance_row_is_found(
      source,
      @distances,
      @extra_scales,
      @extra_masks,
      u64(m).trailing_zeros(),
      word,
      distance_bit,
      27,
    )
    parts_make_step(
      source,
      bit,
      literals,
      third,
      @distances[index],
      @extra_scales[index],
      @extra_masks[index],
      word,
    )
  }

  bit += width_of(step)
  step +% ((word *% @extra_scales[index]) & @extra_masks[index])
}

// Reads a shorter step, if there's one or two literals that take exactly this many bits.
pub inline fn Tables.read_literals(
  self,
  page: [u8],
  bit: Int,
  width: Int,
  codes: ProofOnly<Codes>,
) -> u64? {
  require 0 <= bit, (bit >> 3) + read_margin <= page.size
  spec source = Source { codes, page }
  proved require @are_for(codes)
  claim if result is some(step) { is_step(source, bit, step) and width_of(step) == width }

  word = page.load_le64(bit >> 3) >> (bit & 7)
  one = u64(@first[word % u64(n)])
  two = one + u64(@second[(word >> Int(one & 63)) % u64(n)])
  proof {
    bits.load_agrees(page, bit)
    literals_are_read(
      source,
      @first,
      @second,
      @third,
      u64(n).trailing_zeros(),
      word,
      bit,
      64 - (bit & 7),
    )
    end_with_literal(source, bit, one)
    end_with_literal(source, bit, two)
  }

  if width_of(one) == width { return one | no_copy }
  if width_of(two) == width { two | no_copy } else { none }
}

// Adds a step's last part to its literals, without the tables.
simd fn Codes.finish_step(self, page: [u8], start: Int, literals: u64) -> u64 {
  require 0 <= start, (start >> 3) + read_margin <= page.size
  spec source = Source { codes: self, page }
  proved require are_literals(source, start, literals) and count_of(literals) <= 2
  claim is_step(source, start, result)

  bit = start + Int(literals & 31)
  if (bit >> 3) + 8 > page.size { return stop }
  var word = page.load_le64(bit >> 3) >> (bit & 7)
  entry = @symbols.find(word)
  spec valid = 64 - (bit & 7)
  proof {
    prove bit == start + width_of(literals)
    bits.load_agrees(page, bit)
    bits.window_is_read(word, page, bit, valid)
  }

  if entry.kind == lookup.literal {
    proof {
      add_literal(source, start, literals)
      end_with_literal(source, start, literals +% literal_part(entry, count_of(literals)))
      last_literal(literals, entry)
    }

    place = literals_shift + 8 * Int((literals >> count_shift) & count_mask)
    return literals
      +% (u64(entry.length) | one_literal | (u64(entry.value & 0xff) << place) | no_copy)
  }

  if entry.kind > lookup.max_extra_bits { return stop }
  size = value_of(entry, word)
  width = Int(entry.length) + Int(entry.kind)
  far = @distances.find(word >> width)
  if far.kind > lookup.max_extra_bits { return stop }

  distance = value_of(far, word >> width)
  total = width + Int(far.length) + Int(far.kind)
  proof {
    value_is_read(source, entry, word, bit, valid)
    bits.window_is_read(word >> width, page, bit + width, valid - width)
    value_is_read(source, far, word >> width, bit + width, valid - width)
    end_with_copy(source, start, literals, u8(total), size, distance)
  }

  literals +% u64(total) +% size_part(size) +% (distance <<% distance_shift)
}

// The size or distance that these bits start with, given the entry for their code.
inline fn value_of(entry: Entry, word: u64) -> u64 {
  require entry.kind <= lookup.max_extra_bits

  u64(entry.value) + ((word >> Int(entry.length)) & ((u64(1) << Int(entry.kind)) - 1))
}

pub inline fn width_of(step: u64) -> Int { Int(step & 0xff) }

// How many bytes are copied at once.
const row_size = 32

// Carries out steps from `first` on, until one needs care. Returns its place, and the output's.
pub simd fn carry_out(
  steps: [u8],
  first: Size,
  edit output: [u8],
  start: Size,
  trail: ProofOnly<Trail>,
) -> (Size, Size) {
  require first <= steps.size, start <= output.size
  spec from = Spot { bit: bit_of(steps, trail.start, first), at: start, output: old output }
  proved require trail.has(steps) and first % step_size == 0
  claim first <= result.0 <= steps.size and result.1 <= output.size
  claim result.0 % step_size == 0
  claim trail.source.leads(from, Spot {
    bit: bit_of(steps, trail.start, result.0),
    at: result.1,
    output,
  })

  var next = first, at = start
  last = steps.size - step_size
  while next <= last {
    spec before = Spot { bit: bit_of(steps, trail.start, next), at, output }
    at = carry_out_at(steps, next, edit output, at) else break

    proof {
      after = Spot { bit: bit_of(steps, trail.start, next + step_size), at, output }
      step_leads(trail.source, before, steps.load_le64(next), after)
    }

    next += step_size
  }

  (next, at)
}

pub inline fn carry_out_one(step: u64, edit output: [u8], at: Size) -> Size? {
  claim if result is some(after) { at < after <= output.size }
  claim if result is some(after) { is_carried_out(step, output, at, after) }
  claim if at <= output.size { start_alike(old output, output, at) }

  // Every step writes a byte. If one didn't, the careful reader would take over, so no loop spins.
  after = try carry_out_at(step.le_bytes(), 0, edit output, at)
  if after > at { after } else { none }
}

// Returns where the output has got to, or none if the step needs care: it's a stop, it copies from
// before the start, or it comes near the end of the output.
inline fn carry_out_at(steps: [u8], next: Size, edit output: [u8], at: Size) -> Size? {
  require next + step_size <= steps.size
  claim if at <= output.size { start_alike(old output, output, at) }
  claim if result is some(end) {
    end <= output.size and is_carried_out(steps.load_le64(next), output, at, end)
  }

  // The literals are written as four bytes, and a copy as at least a row.
  if at > output.size - 4 - row_size { return none }
  output.store_le32(at, steps.load_le32(next + literals_byte))
  to = at + Int(steps[next + count_byte] & count_mask)
  size = Int(steps[next + size_byte])
  distance = Int(steps.load_le16(next + distance_byte))
  if size <= row_size and size <= distance and distance <= to {
    output.copy32(to - distance, to)
    return to + size
  }

  if size == 0 { return to }
  end = to + size + Int(steps[next + long_size_byte])
  if distance == 0 or distance > to or end + row_size > output.size { return none }
  copy_long(edit output, to, distance, end)
  end
}

// Writes the bytes from `start` to `end`, each the same as the one `distance` before it. It may
// write a row past the end, which later steps overwrite.
inline fn copy_long(edit output: [u8], start: Size, distance: Size, end: Size) {
  require 1 <= distance <= start < end, end + row_size <= output.size
  claim start_alike(old output, output, start) and is_copy(output, start, end - start, distance)

  var from = start - distance, to = start
  if distance == 1 {
    byte = output[from]
    while to < end {
      invariant every i in from..to { output[i] == byte }

      for k in 0..row_size { output[to + k] = byte }
      to += row_size
    }

    return
  }

  // A short pattern doubles with each step, until it's long enough to copy whole.
  while to < end and to - from < row_size {
    // What's copied is always a whole number of patterns back.
    invariant to - from >= distance and (to - from) % distance == 0

    spec before = output
    output.copy32(from, to)
    proof copy_goes_on(before, output, start, distance, from, to, to - from)
    to += to - from
  }

  while to < end {
    spec before = output
    output.copy32(from, to)
    proof copy_goes_on(before, output, start, distance, from, to, row_size)
    from += row_size
    to += row_size
  }
}
