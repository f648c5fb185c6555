// Reads a volume's sectors back, from the pages that its caller stored.

part of fillpage

// The range ends past the last whole sector.
pub data OutOfRange { first: Size, count: Size, sector_count: Int }

// The page at which a read stopped.
pub data BadPage { number: Size, reason: PageFault }

pub type PageFault =
  | not_supplied      // The fetch failed.
  | wrong_size        // It isn't the volume's page size.
  | damaged(Damaged)  // It doesn't decode to its entry's count of sectors.
  | wrong_checksum    // It decodes, but not to what was written.

OutOfRange is Shown {
  fn text(self) -> Text {
    "a read of {@count} sectors from {@first} ends past the volume's {@sector_count}"
  }
}

BadPage is Shown {
  fn text(self) -> Text {
    match @reason {
      :not_supplied => "page {@number} wasn't supplied"
      :wrong_size => "page {@number} has the wrong size"
      :damaged(damage) => "page {@number} doesn't decode: {damage}"
      :wrong_checksum => "page {@number} doesn't match its checksum"
    }
  }
}

// Returns `count` sectors, starting at `first`. It calls `fetch` with the number of each page that
// holds some of them, in order.
pub fn Volume.read<E>(
  self,
  first: Size,
  count: Size,
  fetch: fn(Size) -> List<u8> fails E,
) -> List<u8> fails OutOfRange | BadPage {
  spec start = first * @sector_size()
  spec size = count * @sector_size()
  spec is_in_range = first + count <= @sector_count()

  claim if succeeds { result.size == size }
  claim (fails OutOfRange) == not is_in_range

  // It gives just what was written if the fetches that it made supplied the pages intact. This
  // covers any fetch, such as one that reads a disk. But it's about calls that only this function
  // sees, so a caller's proof can't use it.
  claim every history: History {
    if is_in_range and @has_history(history) and was_supplied_from(history.pages) {
      succeeds and result == history.written[start..start + size]
    }
  }

  // It also does if the fetch would supply every page intact. A caller can prove that before it
  // reads, as proved.stet does, but only of a fetch that has no effects.
  claim every history: History {
    if is_in_range and @has_history(history) and @is_served_from(history.pages, fetch) {
      succeeds and result == history.written[start..start + size]
    }
  }

  // Whatever is supplied, it gives no byte from a page that doesn't match its entry.
  claim if succeeds {
    every i, byte in result {
      start + i >= @paged_sectors() * @sector_size() or @was_checked(start + i, byte)
    }
  }

  // It only fetches pages that hold some of the range, once each and in order.
  claim before fetch_page(number, _) {
    is_in_range
      and number < @entries.size
      and max(first, @entries[number].first) < min(first + count, @entries[number].end())
      and fetch_page never failed
      and every fetch_page(earlier, _) returned _ { earlier < number }
  }

  end = first + count
  if end > @sector_count() {
    fail OutOfRange { first, count, sector_count: @sector_count() }
  }

  // The output grows only as pages pass, so a wrong map can't make this allocate its whole range.
  var output = List<u8>(), at: Int = first
  paged = @paged_sectors()
  while at < min(end, paged) {
    // These are the claims above, for the sectors before `at`.
    invariant first <= at <= end and output.size == (at - first) * @sector_size()
    invariant @is_right_if_supplied(output, start)
    invariant @is_right_if_served(output, start, fetch)
    invariant every i, byte in output { @was_checked(start + i, byte) }
    invariant fetch_page never failed and @is_past_fetched_pages(at, end)

    number = page_map.page_with(@entries, at)
    entry = @entries[number]
    proof page_map.entries_rise(@entries, @page_size(), @sector_size(), number)
    held = @unpack(number, fetch_page(number, fetch))
    stop = min(end, entry.end())
    output.extend(@sectors_of(held, at - entry.first, stop - entry.first))
    at = stop
  }

  // The rest of the range is still waiting for a page.
  if at < end {
    output.extend(@sectors_of(@waiting.bytes(), at - paged, end - paged))
  }

  output
}

// Claims can't name a closure's calls, so every fetch has to go through this.
fn fetch_page<E>(number: Size, fetch: fn(Size) -> List<u8> fails E) -> List<u8> fails BadPage {
  fetch(number) catch _ { fail BadPage { number, reason: :not_supplied } }
}

// Returns all that a page holds, if that matches its entry.
fn Volume.unpack(self, number: Size, page: [u8]) -> List<u8> fails BadPage {
  require number < @entries.size

  claim if succeeds {
    page.size == @page_size()
      and result.size == @entries[number].count * @sector_size()
      and @entries[number].describes(result)
  }

  claim every history: History {
    if @has_history(history) and page == history.pages[number] {
      succeeds and appears_at(history.written, result, @entries[number].first * @sector_size())
    }
  }

  // This has to come before the allocation. Sizes and entries can be made up, and only a real page
  // of that size limits what's allocated to `max_ratio` times the bytes that were supplied.
  if page.size != @page_size() { fail BadPage { number, reason: :wrong_size } }

  proof stored_page_is_sound(self, number, page)
  entry = @entries[number]
  var held = List.filled(entry.count * @sector_size(), u8(0))
  read_page(page, edit held) catch damage { fail BadPage { number, reason: :damaged(damage) } }
  if not entry.matches(held) { fail BadPage { number, reason: :wrong_checksum } }
  held
}

fn Volume.sectors_of(self, bytes: [u8], first: Int, end: Int) -> [u8] {
  proved require 0 <= first <= end and end * @sector_size() <= bytes.size

  bytes[first * @sector_size()..end * @sector_size()]
}

// Each fetch so far has given the page that it was asked for.
spec fn was_supplied_from(pages: [List<u8>]) -> Bool {
  fetch_page never failed
    and every fetch_page(number, _) returned page { number < pages.size and page == pages[number] }
}

// The fetch would give each of these pages. This only describes a fetch that has no effects.
pub spec fn Volume.is_served_from<E>(
  self,
  pages: [List<u8>],
  fetch: fn(Size) -> List<u8> fails E,
) -> Bool {
  pages.size == @entries.size
    and every number, page in pages { fetch(number) returns supplied and supplied == page }
}

// If the fetches so far gave intact pages, these are the bytes that were written at this offset.
spec fn Volume.is_right_if_supplied(self, bytes: [u8], offset: Int) -> Bool {
  every history: History {
    if @has_history(history) and was_supplied_from(history.pages) {
      appears_at(history.written, bytes, offset)
    }
  }
}

// They are too if the fetch would give intact pages. This can't be merged with the one above, since
// a caller can only use a claim whose proof doesn't mention calls.
spec fn Volume.is_right_if_served<E>(
  self,
  bytes: [u8],
  offset: Int,
  fetch: fn(Size) -> List<u8> fails E,
) -> Bool {
  every history: History {
    if @has_history(history) and @is_served_from(history.pages, fetch) {
      appears_at(history.written, bytes, offset)
    }
  }
}

// This byte was found at this offset of the volume, in data that matches its entry.
spec fn Volume.was_checked(self, offset: Int, byte: u8) -> Bool {
  any Volume.unpack(_, number, _) returned held {
    @entries.get(number) is some(entry)
      and held.size == entry.count * @sector_size()
      and entry.describes(held)
      and held.get(offset - entry.first * @sector_size()) == byte
  }
}

// No page that has been fetched holds any of the sectors from `at` to `end`.
spec fn Volume.is_past_fetched_pages(self, at: Int, end: Int) -> Bool {
  every fetch_page(number, _) returned _ {
    number < @entries.size and min(end, @entries[number].end()) <= at
  }
}
