import random
import ../inputs { zeros }
import ./bit_writer { BitWriter }
import ./model
import ./samples { Sample, Step, block_of, copy_of, literal_of }

fn inflated(page: [u8], size: Size) -> List<u8> {
  var output = List.filled(size, u8(0xee))
  inflate(page, edit output)
  output
}

test "a block reads back" (steps: List<Step>, padding: u8) {
  sample = Sample.of(steps)
  expect inflated(block_of(sample.tokens, padding % 12), sample.bytes.size) == sample.bytes
}

test "a block with every symbol" {
  sample = samples.every_symbol()
  expect inflated(block_of(sample.tokens), sample.bytes.size) == sample.bytes
}

test "copies that overlap themselves, near the end of the output and far from it" {
  for distance in 1..=34 {
    for size in [3, 15, 16, 17, 33, 258] {
      var steps = List.filled_by(distance, i => Step.literal(u8(i)))
      steps.push(:repeat(size, distance))
      for after in [0, 15, 16] {
        sample = Sample.of(steps + [Step.literals('x', u8(after))])
        expect inflated(block_of(sample.tokens), sample.bytes.size) == sample.bytes
      }
    }
  }
}

test "each kind of damage is named" {
  page = block_of(literal_of('a') + copy_of(9, 1))
  expect inflated(page, 10) == "aaaaaaaaaa".bytes
  expect inflated(page, each(0, 9, 11)) fails :wrong_size
  expect inflated(page[..page.size - 1], 10) fails :truncated
  expect inflated(block_of(literal_of('a') + copy_of(9, 2)), 10) fails :bad_distance
  expect inflated(List.filled(8, each(u8(0), 0xff)), 10) fails :bad_header
  expect inflated([], 10) fails :bad_header
  expect inflated([0xfd, 0xff, 0xff], 10) fails :bad_table
  expect inflated([0x1b, 0x03], 10) fails :bad_code  // The fixed code for symbol 286.
}

// The page has to be accepted just when the model accepts it, and with the same bytes.
fn check_against_model(page: [u8], claimed: Size) {
  block = model.inflate(page) catch _ {
    expect inflated(page, claimed) fails _
    return
  }

  expect inflated(page, block.output.size) == block.output
  if claimed != block.output.size { expect inflated(page, claimed) fails :wrong_size }
}

test "a block with any one bit flipped, or cut short anywhere, is read as the model reads it" {
  text = "a page that is full is a page that holds all that fits"
  var steps = text.bytes.map(byte => Step.literal(byte))
  steps.extend([:repeat(20, 7), :literals('z', each(u8(1), 90)), :repeat(4, 50)])
  sample = Sample.of(steps)
  var page = block_of(sample.tokens)
  for size in 0..page.size { expect inflated(page[..size], sample.bytes.size) fails _ }
  for bit in 0..8 * page.size {
    page[bit / 8] ^= u8(1) << (bit % 8)
    check_against_model(page, sample.bytes.size)
    page[bit / 8] ^= u8(1) << (bit % 8)
  }
}

test "any bytes are read as the model reads them" (first: u8, rest: List<u8>, claimed: u8) {
  for header in [u8(0b011), 0b101] {
    check_against_model([(first & ~7) | header].list() + rest, claimed)
  }
}

test "the widest token, of 48 bits, reads back" {
  // Each kind of copy is twice as common as the next, which leaves the longest codes for the last.
  var steps = List<Step>()
  for i in 0..15 {
    steps.grow_by(1 << (15 - i), :repeat(format.copy_bases[i], format.distance_bases[i]))
  }

  sample = Sample.of(steps + [Step.repeat(257, 32_768), :literal(1)])
  lengths = samples.plan_for(sample.tokens).lengths
  expect lengths.symbols[284] == 15 and lengths.distances[29] == 15
  expect inflated(block_of(sample.tokens), sample.bytes.size) == sample.bytes
}

test "a table can't start by repeating a length, or run past its last symbol" {
  // The header lists 258 lengths, with the codes 0 for a repeat and 1 for many zeros.
  header = [(0b101, 3), (0, 5), (0, 5), (0, 4), (1, 3), (0, 3), (1, 3), (0, 3)].list()
  repeat_first = [(0, 1), (0, 2)].list()
  too_many_zeros = [(1, 1), (127, 7), (1, 1), (110, 7)].list()
  var page = zeros(16), writer = BitWriter.new()
  for (value, bits) in header + each(repeat_first, too_many_zeros) {
    writer.put(edit page, u64(value), bits)
  }

  expect inflated(page, 20) fails :bad_table
}

// The plain way to decode, in which the careful reader does everything. It returns why it failed.
fn read_carefully(page: [u8], edit output: [u8]) -> Damaged? {
  var codes = Codes.new()
  start = read_header(page, edit codes) catch e { return e }
  read_tokens(page, Place { bit: start, at: 0 }, codes, edit output) catch e { return e }
  none
}

fn check_against_careful(page: [u8], claimed: Size) {
  var expected = zeros(claimed), output = List.filled(claimed, u8(0xee))
  damage = read_carefully(page, edit expected)
  inflate(page, edit output) catch e {
    expect damage == e
    return
  }

  expect damage is none and output == expected
}

// Some symbols are so rare that their codes are too long for the tables.
fn long_sample(count: Size, copies_in_8: Int, seed: Int) -> Sample {
  var rng = random.new(seed)
  Sample.of(List.filled_by(count, _ => {
    if rng.below(8) >= copies_in_8 { return Step.literal(u8(rng.below(1 << rng.below(9)))) }
    size = if rng.below(30) == 0 { 258 - rng.below(5) } else { 3 + rng.below(1 << rng.below(9)) }
    Step.repeat(size, 1 + rng.below(1 << rng.below(16)))
  }))
}

test "long blocks read back, whatever their share of copies" {
  sample = long_sample(each(100, 1000, 20_000), each(0, 1, 4, 8), 1)
  expect inflated(block_of(sample.tokens, each(0, 9000)), sample.bytes.size) == sample.bytes
}

test "all but the end of a sound block is read ahead" {
  sample = long_sample(each(200, 20_000), each(0, 3), 1)
  page = block_of(sample.tokens)
  var codes = Codes.new(), output = zeros(sample.bytes.size)
  start = read_header(page, edit codes)
  expect lanes.read_ahead(codes, page, start, edit output).bit > 8 * page.size - 300
}

test "blocks whose lanes never fall into step, or run out of room, read back" {
  // Fifteen literals and the end take four bits each, and the longest copies take two.
  sample = Sample.of(
    each(
      List.filled_by(9000, i => Step.literal(u8(i % 15))),
      List.filled(5000, Step.repeat(258, 1)),
      List.filled_by(20_000, i => if i < 15_000 {
        Step.literal(0)
      } else {
        Step.literal(u8.wrap(i))
      }),
    )
  )

  expect inflated(block_of(sample.tokens, each(0..4)), sample.bytes.size) == sample.bytes
}

test "a long block that's damaged is read as the careful reader and the model read it" (
  seed: u8,
  flips: List<u16>,
  cut: u8,
  extra: i8,
) {
  sample = long_sample(200 + 10 * Int(seed), seed % 5, seed)
  var page = block_of(sample.tokens)
  for flip in flips.first_items(2) { page[flip / 8 % page.size] ^= u8(1) << (flip % 8) }
  if cut >= 200 { page.truncate(page.size - Int(cut) + 199) }
  check_against_careful(page, sample.bytes.size + extra)
  check_against_model(page, sample.bytes.size)
}
