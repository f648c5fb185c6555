// Reads the one DEFLATE block that a compressed page holds. The page may be damaged in any way.

must not panic

part proofs/inflate

import ./bit_reader { BitReader }
import ./bits { has_bits, low_bits, number_at, window }
import ./code
import ./format {
  Length, Lengths, distance_slots, own_length_bits, symbol_slots, table_symbol_count,
}
import ./lanes { Place }
import ./lookup { Entry, Lookup }
import ./rfc { Word }
import ./step { Codes }
import ./token { Token }
import ./track { Source, Spot, start_alike }

// Why a page can't be decoded.
pub type Damaged =
  | bad_header    // It doesn't start as a compressed page does.
  | bad_table     // Its code table is impossible.
  | bad_code      // It has bits that stand for nothing.
  | bad_distance  // It copies from before its own start.
  | truncated     // It ends before its block does.
  | wrong_size    // It holds more or fewer bytes than were claimed for it.

pub Damaged is Shown {
  fn text(self) -> Text {
    match self {
      :bad_header => "the page doesn't start as a compressed page does"
      :bad_table => "the page's code table is impossible"
      :bad_code => "the page has bits that stand for nothing"
      :bad_distance => "the page copies from before its own start"
      :truncated => "the page ends before its data does"
      :wrong_size => "the page doesn't hold the number of bytes that was claimed for it"
    }
  }
}

const symbol_meanings: [Entry; symbol_slots] = make_symbol_meanings()
const distance_meanings: [Entry; distance_slots] = make_distance_meanings()

fn make_symbol_meanings() -> [Entry; symbol_slots] {
  var meanings = [Entry {}; symbol_slots]
  for byte in 0..256 {
    meanings[byte] = Entry { value: u16(byte), kind: lookup.literal }
  }

  meanings[format.end_of_block] = Entry { kind: lookup.end }
  for i, base in format.copy_bases {
    meanings[format.first_copy_symbol + i] = Entry { value: base, kind: format.copy_extra_bits[i] }
  }

  meanings
}

fn make_distance_meanings() -> [Entry; distance_slots] {
  var meanings = [Entry {}; distance_slots]
  for i, base in format.distance_bases {
    meanings[i] = Entry { value: base, kind: format.distance_extra_bits[i] }
  }

  meanings
}

// Fills the output from the page, whose block has to hold exactly that many bytes.
pub fn inflate(page: [u8], edit output: [u8]) fails Damaged {
  claim every data: List<u8> {
    if data.size == output.size and rfc.holds(page, data) { succeeds and output == data }
  }

  lanes.prefetch(page, 0)
  var codes = Codes.new()
  start = read_header(page, edit codes)
  spec source = Source { codes, page }

  // This leaves the end of the block, and anything that's wrong with it, to the careful reader.
  place = lanes.read_ahead(codes, page, start, edit output)
  prove every data: List<u8> {
    if data.size == output.size and rfc.holds(page, data) {
      source.is_on_track(place.in_output(output), data)
    }
  } by {
    holds_goes_on(source, start, data)
  }

  read_tokens(page, place, codes, edit output)
}

// Reads which codes the block uses, and returns the bit where its tokens start.
fn read_header(page: [u8], edit codes: Codes) -> Size fails Damaged {
  claim if has_header(page) { succeeds }
  claim if succeeds {
    codes.are_sound() and is_past_header(Source { codes, page }, result)
  }

  prove every header: rfc.Header {
    if is_header(page, header) { starts_as(page, header) }
  } by {
    header_starts(page, header)
  }

  var reader = BitReader.new()
  reader.refill(page)
  kind = reader.number(format.header_bits)
  lengths = if kind == format.last_dynamic_block {
    read_code_table(page, edit reader)
  } else if kind == format.last_fixed_block {
    format.fixed_lengths
  } else {
    fail :bad_header
  }

  if not codes.symbols.build(lengths.symbols, symbol_meanings) { fail :bad_table }
  if not codes.distances.build(lengths.distances, distance_meanings) { fail :bad_table }
  reader.bits_read()
}

const max_listed = symbol_slots + distance_slots

simd fn read_code_table(page: [u8], edit reader: BitReader) -> Lengths fails Damaged {
  spec start = (old reader).bits_read()
  proved require reader.is_on(page)
  claim if succeeds { reader.bits_read() <= 8 * (page.size + 8) }
  claim every table: rfc.Table {
    every lengths: Lengths {
      if is_table(page, start, table, lengths) {
        succeeds and result == lengths and reader.bits_read() == start + table.bits().size
      }
    }
  }

  reader.refill(page)
  symbols = format.first_copy_symbol + Int(reader.number(format.symbol_count_bits))
  distances = format.min_distance_count + Int(reader.number(format.distance_count_bits))
  own_count = format.min_own_count + Int(reader.number(format.own_count_bits))
  prove every table: rfc.Table {
    every lengths: Lengths {
      if is_table(page, start, table, lengths) {
        table.symbols == symbols and table.distances == distances
      }
    }
  } by {
    fields_are_there(page, start, table, lengths)
  }

  if symbols > format.symbol_count or distances > format.distance_symbol_count { fail :bad_table }

  // The table's symbols stand for their own numbers, as literals do.
  own_lengths = read_own_lengths(page, edit reader, own_count)
  var own_code = Lookup.new()
  is_built = own_code.build(own_lengths, symbol_meanings)
  spec words_bit = reader.bits_read()
  prove every table: rfc.Table {
    every lengths: Lengths {
      if is_table(page, start, table, lengths) {
        is_built
          and listing_of(table, lengths).is_at(page, words_bit, own_code, symbols + distances)
          and start + table.bits().size
            == words_bit + rfc.words_bits(table.words, table.own_lengths).size
      }
    }
  } by {
    fields_are_there(page, start, table, lengths)
    own_lengths_are_one(own_lengths, table.own_lengths)
    lookup.short_code(own_code, own_lengths)
  }

  if not is_built { fail :bad_table }

  listed = read_listed(page, edit reader, own_code, symbols + distances)
  var found = Lengths { symbols: [0; symbol_slots], distances: [0; distance_slots] }
  found.symbols[..symbols].copy_from(listed[..symbols])
  found.distances[..distances].copy_from(listed[symbols..symbols + distances])

  found
}

inline fn read_own_lengths(
  page: [u8],
  edit reader: BitReader,
  count: Int,
) -> [Length; table_symbol_count] {
  require 0 <= count <= table_symbol_count
  spec start = (old reader).bits_read()
  proved require reader.is_on(page)
  claim reader.is_at(page, start + own_length_bits * count)
  claim start + own_length_bits * count > 8 * page.size
    or are_own_lengths(result, page, start, count)

  var own_lengths: [Length; table_symbol_count] = [0; table_symbol_count]
  for i in 0..count {
    invariant reader.is_at(page, start + own_length_bits * i)
    invariant start + own_length_bits * i > 8 * page.size
      or are_own_lengths(own_lengths, page, start, i)

    reader.refill(page)
    prove every other in 0..table_symbol_count {
      order_places[format.table_order[other]] == other
    } by {
      cases other
    }

    own_lengths[format.table_order[i]] = u8(reader.number(own_length_bits))
  }

  own_lengths
}

// Reads this many lengths, of both alphabets.
inline fn read_listed(
  page: [u8],
  edit reader: BitReader,
  own_code: Lookup,
  size: Int,
) -> [Length; max_listed] fails Damaged {
  require 0 <= size <= max_listed
  spec start = (old reader).bits_read()
  proved require reader.is_on(page) and own_code.is_sound()
  claim if succeeds and size > 0 { reader.bits_read() <= 8 * (page.size + 8) }
  claim every listing: Listing {
    if listing.is_at(page, start, own_code, size) {
      succeeds
        and result[..size] == listing.listed
        and reader.bits_read() == start + rfc.words_bits(listing.words, listing.own_lengths).size
    }
  }

  entries = own_code.short_table()
  var listed: [Length; max_listed] = [0; max_listed], at = 0
  spec var count = 0
  while at < size {
    invariant reader.is_on(page) and 0 <= at <= size
    invariant every listing: Listing {
      if listing.is_at(page, start, own_code, size) {
        listing.is_read(count, reader.bits_read() - start, listed, at)
      }
    }

    spec bit = reader.bits_read()
    reader.refill(page)
    entry = entries[reader.peek() % (1 << format.max_table_length)]
    prove every listing: Listing {
      if listing.is_at(page, start, own_code, size) {
        listing.goes_on(count, page, bit, entry, at) and reader.bits_read() == bit
      }
    } by {
      next_word(listing, page, start, own_code, size, count)
      bits.number_is_read(reader.peek(), page, bit, reader.count, format.max_table_length)
    }

    spec count += 1
    if entry.kind != lookup.literal { fail :bad_table }
    reader.skip(entry.length)
    if entry.value <= format.max_length {
      listed[at] = u8(entry.value)
      at += 1
      continue
    }

    if entry.value == format.repeat_previous and at == 0 { fail :bad_table }
    (length, run) = if entry.value == format.repeat_previous {
      (listed[at - 1], read_run(edit reader, format.repeat_previous))
    } else if entry.value == format.few_zeros {
      (u8(0), read_run(edit reader, format.few_zeros))
    } else {
      (u8(0), read_run(edit reader, format.many_zeros))
    }

    if at + run > size { fail :bad_table }
    listed[at..at + run].fill(length)
    at += run
  }

  prove every listing: Listing {
    if listing.is_at(page, start, own_code, size) {
      listing.bits_to(count) == rfc.words_bits(listing.words, listing.own_lengths).size
    }
  }

  listed
}

// Reads the extra bits after a run's symbol, and returns how many lengths it stands for.
inline fn read_run(edit reader: BitReader, symbol: Int) -> Int {
  require 0 <= symbol < table_symbol_count, format.table_extra_bits[symbol] <= reader.count

  Int(format.shortest_run(symbol)) + Int(reader.number(format.table_extra_bits[symbol]))
}

// The careful reader, which takes a token at a time. Each pass writes at least a byte, so the
// output's size limits the work.
simd fn read_tokens(page: [u8], start: Place, codes: Codes, edit output: [u8]) fails Damaged {
  require start.at <= output.size
  spec source = Source { codes, page }
  spec from = start.in_output(old output)
  claim if can_go_on(source, from) { succeeds }
  claim every data: List<u8> {
    if succeeds and source.is_on_track(from, data) { output == data }
  }

  var reader = BitReader.starting_at(page, start.bit), at: Size = start.at
  reader.refill(page)
  var entry = next_entry(reader, codes.symbols, proof_only(page))

  loop {
    spec spot = Spot { bit: reader.bits_read(), at, output }

    invariant reader.is_on(page) and reader.count >= bit_reader.refill_bits and at <= output.size
    invariant spot.bit > 8 * page.size or entry == source.symbol_at(spot.bit)
    decreases output.size - at

    spec before = Spot { bit: reader.bits_read(), at, output }
    proof next_is_acceptable(source, from, before)
    reader.skip(entry.length)
    if entry.kind == lookup.literal {
      if at >= output.size { fail :wrong_size }
      output[at] = u8.wrap(entry.value)
      at += 1

      // Enough bits are left for a code, so the lookup needn't wait for the refill.
      entry = next_entry(reader, codes.symbols, proof_only(page))
      reader.refill(page)
      proof taking_leads(source, from, before, Spot { bit: reader.bits_read(), at, output })
      continue
    }

    if entry.kind == lookup.end {
      if reader.is_past_end(page) { fail :truncated }
      if at != output.size { fail :wrong_size }
      return
    }

    if entry.kind > lookup.max_extra_bits { fail :bad_code }
    size = Int(entry.value) + Int(reader.number(entry.kind))
    far = next_entry(reader, codes.distances, proof_only(page))
    if far.kind > lookup.max_extra_bits { fail :bad_code }
    reader.skip(far.length)
    distance = Int(far.value) + Int(reader.number(far.kind))
    if distance > at { fail :bad_distance }
    if size > output.size - at { fail :wrong_size }

    reader.refill(page)
    entry = next_entry(reader, codes.symbols, proof_only(page))
    for i in at..at + size {
      invariant start_alike(before.output, output, at) and rfc.is_copy(output, at, i - at, distance)

      output[i] = output[i - distance]
    }

    at += size
    proof taking_leads(source, from, before, Spot { bit: reader.bits_read(), at, output })
  }
}

// What the next code stands for.
inline fn next_entry(reader: BitReader, found: Lookup, page: ProofOnly<List<u8>>) -> Entry {
  proved require reader.is_on(page) and reader.count >= 16
  claim result == found.entry_for(window(page, reader.bits_read()))

  proof bits.window_is_read(reader.peek(), page, reader.bits_read(), reader.count)
  found.find(reader.peek())
}
