// Reads a volume's sectors back, from the pages that its caller stored.

part of fillpage

// The range ends past the last whole sector.
pub data OutOfRange { first: Size, count: Size, sector_count: Int }

// The page at which a read stopped.
pub data BadPage { number: Size, reason: PageFault }

pub type PageFault =
  | not_supplied      // The fetch failed.
  | wrong_size        // It isn't the volume's page size.
  | damaged(Damaged)  // It doesn't decode to its entry's count of sectors.
  | wrong_checksum    // It decodes, but not to what was written.

OutOfRange is Shown {
  fn text(self) -> Text {
    "a read of {@count} sectors from {@first} ends past the volume's {@sector_count}"
  }
}

BadPage is Shown {
  fn text(self) -> Text {
    match @reason {
      :not_supplied => "page {@number} wasn't supplied"
      :wrong_size => "page {@number} has the wrong size"
      :damaged(damage) => "page {@number} doesn't decode: {damage}"
      :wrong_checksum => "page {@number} doesn't match its checksum"
    }
  }
}

// Returns `count` sectors, starting at `first`. It calls `fetch` with the number of each page that
// holds some of them, in order.
pub fn Volume.read<E>(
  self,
  first: Size,
  count: Size,
  fetch: fn(Size) -> List<u8> fails E,
) -> List<u8> fails OutOfRange | BadPage {
  end = first + count
  if end > @sector_count() {
    fail OutOfRange { first, count, sector_count: @sector_count() }
  }

  // The output grows only as pages pass, so a wrong map can't make this allocate its whole range.
  var output = List<u8>(), at: Int = first
  paged = @paged_sectors()
  while at < min(end, paged) {
    number = page_map.page_with(@entries, at)
    entry = @entries[number]
    held = @unpack(number, fetch_page(number, fetch))
    stop = min(end, entry.end())
    output.extend(@sectors_of(held, at - entry.first, stop - entry.first))
    at = stop
  }

  if at < end {
    output.extend(@sectors_of(@waiting.bytes(), at - paged, end - paged))
  }

  output
}

fn fetch_page<E>(number: Size, fetch: fn(Size) -> List<u8> fails E) -> List<u8> fails BadPage {
  fetch(number) catch _ { fail BadPage { number, reason: :not_supplied } }
}

// Returns all that a page holds, if that matches its entry.
fn Volume.unpack(self, number: Size, page: [u8]) -> List<u8> fails BadPage {
  require number < @entries.size

  claim if succeeds { result.size == @entries[number].count * @sector_size() }

  entry = @entries[number]
  if page.size != @page_size() { fail BadPage { number, reason: :wrong_size } }

  var held = List.filled(entry.count * @sector_size(), u8(0))
  decode_into(page, edit held) catch damage { fail BadPage { number, reason: :damaged(damage) } }
  if crc.crc32(0, held) != entry.checksum { fail BadPage { number, reason: :wrong_checksum } }
  held
}

fn Volume.sectors_of(self, bytes: [u8], first: Int, end: Int) -> [u8] {
  proved require 0 <= first <= end and end * @sector_size() <= bytes.size

  bytes[first * @sector_size()..end * @sector_size()]
}
