// Reads the one DEFLATE block that a compressed page holds. The page may be damaged in any way.

must not panic

import ./bit_reader { BitReader }
import ./format { Length, Lengths, distance_slots, symbol_slots, table_symbol_count }
import ./lanes { Place }
import ./lookup { Entry, Lookup }
import ./step { Codes }

// Why a page can't be decoded.
pub type Damaged =
  | bad_header    // It doesn't start as a compressed page does.
  | bad_table     // Its code table is impossible.
  | bad_code      // It has bits that stand for nothing.
  | bad_distance  // It copies from before its own start.
  | truncated     // It ends before its block does.
  | wrong_size    // It holds more or fewer bytes than were claimed for it.

pub Damaged is Shown {
  fn text(self) -> Text {
    match self {
      :bad_header => "the page doesn't start as a compressed page does"
      :bad_table => "the page's code table is impossible"
      :bad_code => "the page has bits that stand for nothing"
      :bad_distance => "the page copies from before its own start"
      :truncated => "the page ends before its data does"
      :wrong_size => "the page doesn't hold the number of bytes that was claimed for it"
    }
  }
}

const symbol_meanings: [Entry; symbol_slots] = make_symbol_meanings()
const distance_meanings: [Entry; distance_slots] = make_distance_meanings()

fn make_symbol_meanings() -> [Entry; symbol_slots] {
  var meanings = [Entry {}; symbol_slots]
  for byte in 0..256 {
    meanings[byte] = Entry { value: u16(byte), kind: lookup.literal }
  }

  meanings[format.end_of_block] = Entry { kind: lookup.end }
  for i, base in format.copy_bases {
    meanings[format.first_copy_symbol + i] = Entry { value: base, kind: format.copy_extra_bits[i] }
  }

  meanings
}

fn make_distance_meanings() -> [Entry; distance_slots] {
  var meanings = [Entry {}; distance_slots]
  for i, base in format.distance_bases {
    meanings[i] = Entry { value: base, kind: format.distance_extra_bits[i] }
  }

  meanings
}

// Fills the output from the page, whose block has to hold exactly that many bytes.
pub fn inflate(page: [u8], edit output: [u8]) fails Damaged {
  lanes.prefetch(page, 0)
  var codes = Codes.new()
  start = read_header(page, edit codes)

  // This leaves the end of the block, and anything that's wrong with it, to the careful reader.
  place = lanes.read_ahead(codes, page, start, edit output)
  read_tokens(page, place, codes, edit output)
}

// Reads which codes the block uses, and returns the bit where its tokens start.
fn read_header(page: [u8], edit codes: Codes) -> Size fails Damaged {
  var reader = BitReader.new()
  reader.refill(page)
  header = reader.number(format.header_bits)
  lengths = if header == format.last_dynamic_block {
    read_code_table(page, edit reader)
  } else if header == format.last_fixed_block {
    format.fixed_lengths
  } else {
    fail :bad_header
  }

  if not codes.symbols.build(lengths.symbols, symbol_meanings) { fail :bad_table }
  if not codes.distances.build(lengths.distances, distance_meanings) { fail :bad_table }
  reader.bits_read()
}

simd fn read_code_table(page: [u8], edit reader: BitReader) -> Lengths fails Damaged {
  reader.refill(page)
  symbols = format.first_copy_symbol + Int(reader.number(5))
  distances = 1 + Int(reader.number(5))
  own_count = 4 + Int(reader.number(4))
  if symbols > format.symbol_count or distances > format.distance_symbol_count { fail :bad_table }

  var own_lengths: [Length; table_symbol_count] = [0; table_symbol_count]
  for symbol in format.table_order[..own_count] {
    reader.refill(page)
    own_lengths[symbol] = u8(reader.number(3))
  }

  // The table's symbols stand for their own numbers, as literals do.
  var own_code = Lookup.new()
  if not own_code.build(own_lengths, symbol_meanings) { fail :bad_table }
  entries = own_code.short_table()

  var listed: [Length; symbol_slots + distance_slots] = [0; symbol_slots + distance_slots], at = 0
  while at < symbols + distances {
    reader.refill(page)
    entry = entries[reader.peek() % (1 << format.max_table_length)]
    if entry.kind != lookup.literal { fail :bad_table }
    reader.skip(entry.length)
    if entry.value <= format.max_length {
      listed[at] = u8(entry.value)
      at += 1
      continue
    }

    if entry.value == format.repeat_previous and at == 0 { fail :bad_table }
    (length, run) = if entry.value == format.repeat_previous {
      (listed[at - 1], 3 + Int(reader.number(2)))
    } else if entry.value == format.few_zeros {
      (u8(0), 3 + Int(reader.number(3)))
    } else {
      (u8(0), 11 + Int(reader.number(7)))
    }

    if at + run > symbols + distances { fail :bad_table }
    listed[at..at + run].fill(length)
    at += run
  }

  var lengths = Lengths { symbols: [0; symbol_slots], distances: [0; distance_slots] }
  lengths.symbols[..symbols].copy_from(listed[..symbols])
  lengths.distances[..distances].copy_from(listed[symbols..symbols + distances])
  lengths
}

// The careful reader, which takes a token at a time. Each pass writes at least a byte, so the
// output's size limits the work.
simd fn read_tokens(page: [u8], start: Place, codes: Codes, edit output: [u8]) fails Damaged {
  require start.at <= output.size

  var reader = BitReader.starting_at(page, start.bit), at: Size = start.at
  reader.refill(page)
  var entry = codes.symbols.find(reader.peek())
  loop {
    decreases output.size - at

    reader.skip(entry.length)
    if entry.kind == lookup.literal {
      if at >= output.size { fail :wrong_size }
      output[at] = u8.wrap(entry.value)
      at += 1

      // Enough bits are left for a code, so the lookup needn't wait for the refill.
      entry = codes.symbols.find(reader.peek())
      reader.refill(page)
      continue
    }

    if entry.kind == lookup.end { break }
    if entry.kind > lookup.max_extra_bits { fail :bad_code }
    size = Int(entry.value) + Int(reader.number(entry.kind))
    source = codes.distances.find(reader.peek())
    if source.kind > lookup.max_extra_bits { fail :bad_code }
    reader.skip(source.length)
    distance = Int(source.value) + Int(reader.number(source.kind))
    if distance > at { fail :bad_distance }
    if size > output.size - at { fail :wrong_size }

    reader.refill(page)
    entry = codes.symbols.find(reader.peek())
    for i in at..at + size { output[i] = output[i - distance] }
    at += size
  }

  if reader.is_past_end(page) { fail :truncated }
  if at != output.size { fail :wrong_size }
}
