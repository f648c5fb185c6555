// A compressor with a fixed output size, which takes as much input as will fit in each storage
// page.
//
// A page has no header. The number of bytes that it consumed says how to read it: if that's no more
// than the page's size, the page starts with those bytes as they are. Otherwise it starts with a
// raw DEFLATE stream (RFC 1951) of one block. The rest of a page is zeros.

pub module

must be proved
must not panic
must terminate

part volume, volume/history, volume/proofs, volume/read

import ./deflate/draft { Draft }
import ./deflate/fit
import ./deflate/format
import ./deflate/inflate
import ./deflate/rfc
import ./volume/page_map
import ./volume/queue { Queue }

// No page holds more than this many (1032) times its size.
pub const max_ratio = format.max_ratio

// Fills pages of one size. It reuses its memory, but no page depends on an earlier one.
pub type Compressor { pub readonly page_size: Size, pub readonly sector_size: Size, draft: Draft }
  where 1 <= sector_size <= page_size

// How much went into a page.
pub data Fill {
  consumed: Size,  // The bytes of input that the page holds. Keep this, since decoding needs it.
  used: Size,      // The bytes of the page that come before its padding.
}

pub data Page { bytes: List<u8>, consumed: Size, used: Size }

// A sector has to have at least one byte, and fit in a page even if it doesn't compress.
pub data BadSizes { page_size: Int, sector_size: Int }

// The input is shorter than a sector, so a page could take none of it.
pub data NoWholeSector { input_size: Size, sector_size: Size }

// The buffer that was given to be decoded isn't exactly one page.
pub data WrongPageSize { buffer_size: Size, page_size: Size }

// Why a page can't be decoded. There's no checksum, so some damage just gives the wrong bytes.
pub type Damaged = inflate.Damaged

BadSizes is Shown {
  fn text(self) -> Text {
    "a page of {@page_size} bytes can't be filled with sectors of {@sector_size} bytes"
  }
}

NoWholeSector is Shown {
  fn text(self) -> Text {
    "the input has {@input_size} bytes, which is less than a sector of {@sector_size}"
  }
}

WrongPageSize is Shown {
  fn text(self) -> Text {
    "a buffer of {@buffer_size} bytes isn't a page of {@page_size}"
  }
}

// A sector size of 1 lets a page end at any byte.
pub fn Compressor.new(page_size: Size, sector_size: Size) -> Compressor fails BadSizes {
  claim succeeds == (1 <= sector_size <= page_size)
  claim if succeeds {
    result.page_size == page_size and result.sector_size == sector_size
  }

  if not (1 <= sector_size <= page_size) { fail BadSizes { page_size, sector_size } }
  Compressor { page_size, sector_size, draft: Draft.new(page_size) }
}

// How many sectors fit in a page uncompressed.
fn Compressor.plain_sectors(self) -> Size {
  claim result * @sector_size <= @page_size < (result + 1) * @sector_size

  @page_size / @sector_size
}

// Fills a new page with whole sectors from the start of the input, until the next doesn't fit.
pub fn Compressor.fill(edit self, input: [u8]) -> Page fails NoWholeSector {
  claim never panics
  claim terminates
  claim fails == (input.size < @sector_size)
  claim @page_size == old @page_size and @sector_size == old @sector_size
  claim if succeeds {
    result.bytes.size == @page_size
      and is_well_filled(result.bytes, result.consumed, result.used, input, @sector_size)
      and @is_full(input, result.consumed)
      and @can_shorten(input, result.consumed)
  }

  claim if succeeds {
    decode(@page_size, result.bytes, result.consumed) == input[..result.consumed]
  }

  var bytes = List.filled(@page_size, u8(0))
  fill = @fill_into(input, edit bytes)
  Page { bytes, consumed: fill.consumed, used: fill.used }
}

// Does the same as `fill`, but overwrites a page of the caller's.
pub fn Compressor.fill_into(edit self, input: [u8], edit page: [u8]) -> Fill fails NoWholeSector {
  require page.size == @page_size

  claim never panics
  claim terminates
  claim fails == (input.size < @sector_size)
  claim @page_size == old @page_size and @sector_size == old @sector_size
  claim if succeeds {
    is_well_filled(page, result.consumed, result.used, input, @sector_size)
      and @is_full(input, result.consumed)
      and @can_shorten(input, result.consumed)
  } else {
    page == old page
  }

  claim if succeeds {
    decode(@page_size, page, result.consumed) == input[..result.consumed]
  }

  if input.size < @sector_size {
    fail NoWholeSector { input_size: input.size, sector_size: @sector_size }
  }

  // A page is compressed only if it then holds more, which is how `decode` tells the two apart.
  plain_count = min(input.size, @page_size) / @sector_size
  if fit.fit(edit @draft, input, @sector_size, @page_size, plain_count) is some(found) {
    consumed = found.sectors * @sector_size
    return Fill { consumed, used: @draft.write(input, consumed, found.plan, edit page) }
  }

  write_plain(input[..plain_count * @sector_size], edit page)
}

// Cuts the page that was just filled from this input down to its first `size` bytes, without
// matching them again. Fewer bytes can take more bits, and if they don't fit, it returns none and
// leaves the page as it is.
fn Compressor.shorten(edit self, input: [u8], size: Size, edit page: [u8]) -> Fill? {
  proved require page.size == @page_size and size < input.size and @can_shorten(input, size)
  claim @page_size == old @page_size and @sector_size == old @sector_size
  claim @draft.keeps_plans(old @draft, input)
  claim if result is some(fill) {
    fill.consumed == size
      and holds(page, input[..size])
      and fill.used <= @page_size
      and every i in fill.used..@page_size { page[i] == 0 }
  } else {
    page == old page and size > @page_size and @draft.overflows(input, size, 8 * @page_size)
  }

  if size <= @page_size { return write_plain(input[..size], edit page) }
  plan = @draft.plan(input, size)
  if plan.bits > 8 * @page_size { return none }
  Fill { consumed: size, used: @draft.write(input, size, plan, edit page) }
}

// Writes an uncompressed page.
fn write_plain(data: [u8], edit page: [u8]) -> Fill {
  require data.size <= page.size

  page[..data.size].copy_from(data)
  page[data.size..].fill(0)
  Fill { consumed: data.size, used: data.size }
}

// What's proved of every page.
pub spec fn is_well_filled(page: [u8], consumed: Int, used: Int, input: [u8], sector: Int) -> Bool {
  // It takes whole sectors, and at least one.
  0 < sector <= consumed <= input.size
    and consumed % sector == 0
    // Plain storage would have had no room for the next sector, or there isn't one.
    and consumed + sector > min(page.size, input.size)
    // Its data ends within the page, and zeros follow.
    and 0 <= used <= page.size
    and (every i in used..page.size { page[i] == 0 })
    // It holds just the input that it consumed.
    and holds(page, input[..consumed])
    and (consumed > page.size or used == consumed)
}

// The page starts with this data as it is, if there's room, and otherwise with a block of DEFLATE
// that stands for it.
pub spec fn holds(page: [u8], data: [u8]) -> Bool {
  if data.size <= page.size { page[..data.size] == data } else { rfc.holds(page, data) }
}

// The page that was just filled couldn't take another sector.
pub spec fn Compressor.is_full(self, input: [u8], consumed: Size) -> Bool {
  fit.is_full(@draft, input, consumed + @sector_size, @page_size)
}

// If the page that was just filled is compressed, the repeats that were found for it are still
// known.
pub spec fn Compressor.can_shorten(self, input: [u8], consumed: Size) -> Bool {
  consumed <= @page_size or @draft.follows(input)
}

// Returns the input that a page holds, given the `consumed` that came with it. The buffer has to
// be just the page, since a page's size decides whether it's compressed.
pub fn decode(page_size: Size, page: [u8], consumed: Size) -> List<u8>
    fails WrongPageSize | Damaged {
  claim never panics
  claim terminates
  claim (fails WrongPageSize) == (page.size != page_size)
  claim if succeeds { result.size == consumed }
  claim if consumed <= page_size and page.size == page_size {
    succeeds and result == page[..consumed]
  }

  claim every data: List<u8> {
    if page.size == page_size and data.size == consumed and holds(page, data) {
      succeeds and result == data
    }
  }

  prove every data: List<u8> {
    if rfc.holds(page, data) { data.size <= max_ratio * page.size }
  } by {
    rfc.ratio_is_limited(page, data)
  }

  if page.size != page_size { fail WrongPageSize { buffer_size: page.size, page_size } }

  // A wrong number mustn't make this allocate more than any page could hold.
  if consumed.ceil_div(max_ratio) > page.size { fail :wrong_size }
  var output = List.filled(consumed, u8(0))
  decode_into(page_size, page, edit output)
  output
}

// Does the same as `decode`, into a buffer whose size is the page's `consumed`. If the page is
// damaged, that buffer may have been partly overwritten.
pub fn decode_into(page_size: Size, page: [u8], edit output: [u8]) fails WrongPageSize | Damaged {
  claim never panics
  claim never allocates
  claim terminates
  claim (fails WrongPageSize) == (page.size != page_size)
  claim if page.size != page_size { output == old output }
  claim if output.size <= page_size and page.size == page_size {
    succeeds and output == page[..output.size]
  }

  claim every data: List<u8> {
    if page.size == page_size and data.size == output.size and holds(page, data) {
      succeeds and output == data
    }
  }

  if page.size != page_size { fail WrongPageSize { buffer_size: page.size, page_size } }
  read_page(page, edit output)
}

// Decodes a buffer that's known to be exactly one page.
fn read_page(page: [u8], edit output: [u8]) fails Damaged {
  claim if output.size <= page.size { succeeds and output == page[..output.size] }
  claim every data: List<u8> {
    if data.size == output.size and holds(page, data) { succeeds and output == data }
  }

  if output.size <= page.size {
    output.copy_from(page[..output.size])
  } else {
    inflate.inflate(page, edit output)
  }
}
