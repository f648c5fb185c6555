// The table at the start of a dynamic block, which gives the lengths of the block's codes (RFC
// 1951, section 3.2.7).

must not panic

part proofs/code_table

import masks
import ./bit_writer { BitWriter }
import ./bits
import ./code
import ./format {
  Length, Lengths, longest_run, min_run, own_length_bits, shortest_run, table_extra_bits,
  table_order, table_symbol_count,
}
import ./huffman
import ./rfc { DistanceCount, OwnCount, SymbolCount, Word }
import ./token { slot_count }

// How a table will be written, and exactly how many bits that takes.
pub type CodeTable {
  pub readonly bits: Size,
  listing: Listing,
  runs: Runs,
  own_lengths: [Length; table_symbol_count],
  own_count: OwnCount,  // How many of its own lengths are written. The rest are 0.
}

// The sizes of the fields that say how many symbols of each alphabet are listed.
const count_bits = format.symbol_count_bits + format.distance_count_bits + format.own_count_bits

pub spec fn CodeTable.table(self) -> rfc.Table {
  rfc.Table {
    symbols: @listing.symbols,
    distances: @listing.distances,
    own_count: @own_count,
    own_lengths: @own_lengths,
    words: words_to(@listing, @runs.list(), @listing.size()),
  }
}

pub spec fn CodeTable.is_for(self, lengths: Lengths) -> Bool {
  opaque

  claim if result { @table().gives(lengths) and @bits == @table().bits().size }

  @listing.is_of(lengths)
    and are_runs(@listing, @runs.list(), @listing.size())
    and @table().gives(lengths)
    and @bits == @table().bits().size
}

pub simd fn CodeTable.of(lengths: Lengths) -> CodeTable {
  proved require has_no_forbidden_code(lengths)
  claim result.is_for(lengths) and result.bits <= 1 << 20

  listing = Listing.of(lengths)
  runs = listing.runs()
  counts = count_words(listing, runs.list())
  spec words = words_to(listing, runs.list(), listing.size())
  proof words_are_sound(listing, runs.list(), listing.size())

  var own_lengths: [Length; table_symbol_count] = [0; table_symbol_count]
  huffman.choose_lengths(counts, format.max_table_length, edit own_lengths)

  var own_count = table_symbol_count
  while own_count > format.min_own_count and own_lengths[table_order[own_count - 1]] == 0 {
    invariant every i in own_count..table_symbol_count { own_lengths[table_order[i]] == 0 }

    own_count -= 1
  }

  var total = count_bits + own_count * own_length_bits
  for symbol, count in counts {
    invariant total
      == count_bits + own_count * own_length_bits + bits_below(words, own_lengths, symbol)

    proof one_more_symbol(words, own_lengths, symbol)
    total += count * Int(own_lengths[symbol] + table_extra_bits[symbol])
  }

  proof all_symbols(words, own_lengths)
  prove every word in words { own_lengths[word.symbol] > 0 } by {
    prove words_for(words, word.symbol) > 0
  }

  CodeTable { bits: total, listing, runs, own_lengths, own_count }
}

pub spec fn has_no_forbidden_code(lengths: Lengths) -> Bool {
  (every i in format.symbol_count..format.symbol_slots { lengths.symbols[i] == 0 })
    and every i in format.distance_symbol_count..format.distance_slots { lengths.distances[i] == 0 }
}

// Counts every length as if it were written alone, and then takes back those that are in runs.
inline fn count_words(listing: Listing, runs: [Word]) -> [Int; table_symbol_count] {
  proved require listing.is_padded() and are_runs(listing, runs, listing.size())
  claim every symbol, count in result {
    count == words_for(words_to(listing, runs, listing.size()), symbol)
  }

  var counts = [0; table_symbol_count]
  for length in 0..format.max_length + 1 {
    invariant every symbol, count in counts {
      count
        == if symbol < length { words_for(singles(listing, 0, listing.size()), symbol) } else { 0 }
    }

    proof singles_are_counted(listing, 0, listing.size(), length)
    counts[length] = listing.count(u8(length))
  }

  prove every symbol in format.max_length + 1..table_symbol_count {
    words_for(singles(listing, 0, listing.size()), symbol) == 0
  }

  for at, run in runs {
    invariant every symbol, count in counts {
      count == words_for(words_to(listing, runs[..at], listing.size()), symbol)
    }

    proof run_is_counted(listing, runs, at)
    counts[listing.lengths[run.start]] -= Int(run.size)
    counts[run.symbol] += 1
  }

  counts
}

pub simd fn CodeTable.write(self, edit writer: BitWriter, edit page: [u8]) {
  proved require any lengths: Lengths { @is_for(lengths) }
  proved require writer.is_on(page) and writer.bits_written() + @bits <= 8 * page.size
  claim writer.is_on(page)
    and writer.written(page) == (old writer).written(old page) + @table().bits()

  writer.put(edit page, u64(@listing.symbols - format.first_copy_symbol), format.symbol_count_bits)
  writer.put(
    edit page,
    u64(@listing.distances - format.min_distance_count),
    format.distance_count_bits,
  )
  writer.put(edit page, u64(@own_count - format.min_own_count), format.own_count_bits)
  spec sizes = writer.written(page)
  for i in 0..@own_count {
    invariant writer.is_on(page) and writer.written(page) == sizes + rfc.own_bits(@own_lengths, i)

    writer.put(edit page, @own_lengths[table_order[i]], own_length_bits)
  }

  writer = @write_words(writer, edit page)
}

// The writer is passed by value so that it stays in registers.
inline fn CodeTable.write_words(self, take writer: BitWriter, edit page: [u8]) -> BitWriter {
  spec all = rfc.words_bits(@table().words, @own_lengths)
  spec before = (old writer).written(old page)
  proved require @is_writable() and writer.is_on(page)
  proved require writer.bits_written() + all.size <= 8 * page.size
  claim result.is_on(page) and result.written(page) == before + all

  var codes = [u16(0); table_symbol_count], at = 0
  huffman.assign_codes(@own_lengths, edit codes)
  runs = @runs.list()
  for number in 0..runs.size + 1 {
    invariant at == if number > runs.size { @listing.size() } else { rfc.end_of(runs[..number]) }
    invariant writer.written(page)
      == before
        + rfc.words_bits(words_to(@listing, runs[..min(number, runs.size)], at), @own_lengths)

    start = if number < runs.size { Int(runs[number].start) } else { @listing.size() }
    while at < start {
      invariant rfc.end_of(runs[..number]) <= at <= start and writer.is_on(page)
      invariant writer.written(page)
        == before + rfc.words_bits(words_to(@listing, runs[..number], at), @own_lengths)

      proof next_single(self, number, at)
      length = @listing.lengths[at]
      writer.put(edit page, codes[length], @own_lengths[length])
      at += 1
    }

    if number == runs.size { continue }
    proof next_run(self, number)
    run = runs[number]
    length = Int(@own_lengths[run.symbol])
    extra = run.size - shortest_run(run.symbol)
    spelling = u64(codes[run.symbol]) | (u64(extra) <<% length)
    writer.put(edit page, spelling, length + Int(table_extra_bits[run.symbol]))
    at += Int(run.size)
  }

  writer
}

// How many lengths are compared at once.
const row_size = 32
const max_listed = format.symbol_count + format.distance_symbol_count

// What a listing has after its end.
const unlisted = 16

type Listed = u8 where it <= unlisted

// The two alphabets are listed as one, so a run may cross from the first into the second.
type Listing {
  lengths: [Listed; slot_count + row_size],
  symbols: SymbolCount,
  distances: DistanceCount,
}

inline fn Listing.size(self) -> Int { @symbols + @distances }

// Those at the end of each alphabet that have no code are left out.
inline fn Listing.of(lengths: Lengths) -> Listing {
  proved require has_no_forbidden_code(lengths)
  claim result.is_of(lengths)

  var symbols = format.symbol_count, distances = format.distance_symbol_count
  while symbols > format.first_copy_symbol and lengths.symbols[symbols - 1] == 0 { symbols -= 1 }
  while distances > format.min_distance_count and lengths.distances[distances - 1] == 0 {
    distances -= 1
  }

  var listed: [Listed; slot_count + row_size] = [unlisted; slot_count + row_size]
  for i, length in lengths.symbols { listed[i] = length }
  for i, length in lengths.distances { listed[symbols + i] = length }
  for i in 0..row_size { listed[symbols + distances + i] = unlisted }
  Listing { lengths: listed, symbols, distances }
}

inline fn Listing.count(self, length: u8) -> Int {
  proved require @is_padded() and length < unlisted
  claim result == @lengths[..@size()].count_of(length)

  var count = 0
  for row in 0..slot_count / row_size {
    invariant count == @lengths[..row * row_size].count_of(length)

    at = row * row_size
    same = masks.bitmask_x32(k => @lengths[at + k] == length)
    proof mask_counts(same, @lengths[at..at + row_size], length)
    count += same.count_ones()
  }

  count
}

const max_repeats = longest_run(format.repeat_previous)
const max_zeros = longest_run(format.many_zeros)
const max_runs = max_listed / min_run

type RunCount = Int where 0 <= it <= max_runs

// The runs of lengths that are each written as one symbol. Other lengths are written as they are.
type Runs {
  words: [Word; max_runs] = [Word { start: 0, size: 0, symbol: 0 }; max_runs],
  count: RunCount = 0,
}

inline fn Runs.list(self) -> [Word] { @words[..@count] }

inline fn Listing.runs(self) -> Runs {
  proved require @is_padded()
  claim are_runs(self, result.list(), @size())

  var runs = Runs {}, at = 0
  while at < @size() {
    invariant min_run * runs.count <= min(at, @size()) and at <= @size() + row_size
    decreases @size() + row_size - at

    // It takes three zeros to make a run, or four of any other length.
    starts = masks.bitmask_x32(k => {
      first = @lengths[at + k]
      (first == @lengths[at + k + 1])
        & (first == @lengths[at + k + 2])
        & ((first == @lengths[at + k + 3]) | (first == 0))
    })

    at += starts.trailing_zeros()
    if starts == 0 or at >= @size() { continue }

    length = @lengths[at]
    end = @end_of_run(at)

    // Any length but zero is written once before it's repeated.
    spec first = at
    at += Int(length != 0)
    while end - at >= min_run {
      invariant first + Int(length != 0) <= at <= end and min_run * runs.count <= at
      invariant are_runs(self, runs.list(), at)

      size = min(end - at, if length == 0 { max_zeros } else { max_repeats })
      zeros = if size >= shortest_run(format.many_zeros) {
        format.many_zeros
      } else {
        format.few_zeros
      }

      symbol = if length == 0 { zeros } else { format.repeat_previous }
      run = Word { start: u16(at), size: u8(size), symbol: u8(symbol) }
      runs.words[runs.count] = run
      runs.count += 1
      at += size
    }

    at = end
  }

  runs
}

// Where the first length is that differs from the one at `start`.
inline fn Listing.end_of_run(self, start: Int) -> Int {
  proved require @is_padded() and 0 <= start < @size()
  claim start < result
  claim result <= @size() and every i in start..result { @lengths[i] == @lengths[start] }

  var end = start + 1
  while end < @size() {
    others = masks.bitmask_x32(k => @lengths[end + k] != @lengths[start])
    if others != 0 { return end + others.trailing_zeros() }
    end += row_size
  }

  end
}
