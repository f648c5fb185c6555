// A compressor with a fixed output size, which takes as much input as will fit in each storage
// page.
//
// A page has no header. The number of bytes that it consumed says how to read it: if that's no more
// than the page's size, the page starts with those bytes as they are. The rest of a page is zeros.

pub module

// Fills pages of one size.
pub type Compressor { pub readonly page_size: Size, pub readonly sector_size: Size }
  where 1 <= sector_size <= page_size

// How much went into a page.
pub data Fill {
  consumed: Size,  // The bytes of input that the page holds. Keep this, since decoding needs it.
  used: Size,      // The bytes of the page that come before its padding.
}

pub data Page { bytes: List<u8>, consumed: Size, used: Size }

// A sector has to have at least one byte, and fit in a page even if it doesn't compress.
pub data BadSizes { page_size: Int, sector_size: Int }

// The input is shorter than a sector, so a page could take none of it.
pub data NoWholeSector { input_size: Size, sector_size: Size }

// The page doesn't hold the number of bytes that was claimed for it.
pub type Damaged = wrong_size

BadSizes is Shown {
  fn text(self) -> Text {
    "a page of {@page_size} bytes can't be filled with sectors of {@sector_size} bytes"
  }
}

NoWholeSector is Shown {
  fn text(self) -> Text {
    "the input has {@input_size} bytes, which is less than a sector of {@sector_size}"
  }
}

Damaged is Shown {
  fn text(self) -> Text {
    "the page doesn't hold the number of bytes that was claimed for it"
  }
}

// A sector size of 1 lets a page end at any byte.
pub fn Compressor.new(page_size: Size, sector_size: Size) -> Compressor fails BadSizes {
  claim succeeds == (1 <= sector_size <= page_size)
  claim if succeeds {
    result.page_size == page_size and result.sector_size == sector_size
  }

  if not (1 <= sector_size <= page_size) { fail BadSizes { page_size, sector_size } }
  Compressor { page_size, sector_size }
}

// Fills a new page with as many whole sectors from the start of the input as will fit.
pub fn Compressor.fill(edit self, input: [u8]) -> Page fails NoWholeSector {
  var bytes = List.filled(@page_size, u8(0))
  fill = @fill_into(input, edit bytes)
  Page { bytes, consumed: fill.consumed, used: fill.used }
}

// Does the same as `fill`, but overwrites a page of the caller's.
pub fn Compressor.fill_into(edit self, input: [u8], edit page: [u8]) -> Fill fails NoWholeSector {
  require page.size == @page_size

  if input.size < @sector_size {
    fail NoWholeSector { input_size: input.size, sector_size: @sector_size }
  }

  plain_size = min(input.size, @page_size) / @sector_size * @sector_size
  page[..plain_size].copy_from(input[..plain_size])
  page[plain_size..].fill(0)
  Fill { consumed: plain_size, used: plain_size }
}

// Returns the input that a page holds, given the `consumed` that came with it.
pub fn decode(page: [u8], consumed: Size) -> List<u8> fails Damaged {
  if consumed > page.size { fail :wrong_size }
  var output = List.filled(consumed, u8(0))
  decode_into(page, edit output)
  output
}

// Does the same as `decode`, into a buffer whose size is the page's `consumed`.
pub fn decode_into(page: [u8], edit output: [u8]) fails Damaged {
  if output.size > page.size { fail :wrong_size }
  output.copy_from(page[..output.size])
}
