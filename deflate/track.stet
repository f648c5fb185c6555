// Says, for claims, what it is for a reader to be on the right track.
//
// The readers all move from one spot to another. If the block goes on to spell some data from the
// first spot, and the output so far has that data, then the same has to be true of the second.

import ./bits { number_at, window }
import ./format
import ./lookup { Entry }
import ./rfc { is_copy }
import ./step { Codes }

// A page, and the codes that its block is read with.
pub spec data Source { codes: Codes, page: List<u8> }

pub spec fn Source.symbol_at(self, bit: Int) -> Entry {
  @codes.symbols.entry_for(window(@page, bit))
}

pub spec fn Source.distance_at(self, bit: Int) -> Entry {
  @codes.distances.entry_for(window(@page, bit))
}

// The size or distance whose code starts at this bit.
pub spec fn Source.value_at(self, bit: Int, entry: Entry) -> Int {
  require entry.kind <= lookup.max_extra_bits

  entry.value + number_at(@page, bit + entry.length, entry.kind)
}

// A copy, and how many bits it takes.
pub spec data Repeat { width: Int, size: Int, distance: Int }

pub spec fn Source.repeat_at(self, bit: Int) -> Repeat? {
  size = @symbol_at(bit)
  middle = bit + size.length + size.kind
  distance = @distance_at(middle)
  if size.kind > lookup.max_extra_bits or distance.kind > lookup.max_extra_bits { return none }
  Repeat {
    width: middle + distance.length + distance.kind - bit,
    size: @value_at(bit, size),
    distance: @value_at(middle, distance),
  }
}

pub spec fn Repeat.is_allowed(self) -> Bool {
  1 <= @size <= format.max_copy and 1 <= @distance <= format.max_distance
}

// From this bit on, the block spells the data from `at` on, and then ends within the page.
pub spec fn Source.goes_on(self, bit: Int, data: [u8], at: Int) -> Bool {
  opaque

  claim if result { 0 <= bit <= 8 * @page.size and 0 <= at <= data.size }
  decreases data.size - at

  if not (0 <= bit <= 8 * @page.size and 0 <= at <= data.size) { return false }
  entry = @symbol_at(bit)
  if entry.kind == lookup.end {
    return at == data.size and bit + entry.length <= 8 * @page.size
  }

  if entry.kind == lookup.literal {
    return at < data.size
      and data[at] == u8.wrap(entry.value)
      and @goes_on(bit + entry.length, data, at + 1)
  }

  repeat = @repeat_at(bit) else return false
  repeat.is_allowed()
    and is_copy(data, at, repeat.size, repeat.distance)
    and @goes_on(bit + repeat.width, data, at + repeat.size)
}

// How far a reader has got, and what it has written.
pub spec data Spot { bit: Int, at: Int, output: List<u8> }

pub spec fn start_alike(a: [u8], b: [u8], size: Int) -> Bool {
  size <= a.size and a.size == b.size and every i in 0..size { a[i] == b[i] }
}

pub spec fn Source.is_on_track(self, spot: Spot, data: [u8]) -> Bool {
  @goes_on(spot.bit, data, spot.at) and start_alike(spot.output, data, spot.at)
}

pub spec fn Source.leads(self, from: Spot, to: Spot) -> Bool {
  opaque

  claim if from == to { result }

  every data: List<u8> {
    if @is_on_track(from, data) { @is_on_track(to, data) }
  }
}

// What's past the end of the output so far doesn't matter.
pub proof fn stays(source: Source, from: Spot, output: [u8]) {
  require start_alike(from.output, output, from.at)
  claim source.leads(from, Spot { ..from, output })
}

// A copy gives the same bytes wherever what came before it is the same.
pub proof fn copies_alike(a: [u8], b: [u8], at: Int, size: Int, distance: Int) {
  require start_alike(a, b, at),
    size >= 0,
    is_copy(a, at, size, distance),
    is_copy(b, at, size, distance)
  decreases size
  claim start_alike(a, b, at + size)

  if size > 0 { copies_alike(a, b, at, size - 1, distance) }
}
