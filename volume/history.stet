// The terms in which a volume's claims say that nothing that was written is lost.

part of fillpage

// All that was written to a volume, and the bytes of each page that it handed over.
pub spec data History { written: List<u8>, pages: List<List<u8>> }

pub spec fn History.then(self, bytes: [u8], made: [NewPage]) -> History {
  History { written: @written + bytes, pages: @pages + made.map(page => page.bytes) }
}

// Each page holds the sectors that its entry says, and the rest of what was written is waiting.
pub spec fn Volume.has_history(self, history: History) -> Bool {
  paged_size = @paged_sectors() * @sector_size()
  history.pages.size == @entries.size
    and 0 <= paged_size <= history.written.size
    and history.written[paged_size..] == @waiting.bytes()
    and every number, entry in @entries {
      history.pages[number].size == @page_size()
        and is_page_of(history.pages[number], entry, history.written, @sector_size())
    }
}

// The page holds the entry's sectors of what was written, and they pass its checks.
pub spec fn is_page_of(page: [u8], entry: Entry, written: [u8], sector_size: Int) -> Bool {
  opaque

  start = entry.first * sector_size
  end = (entry.first + entry.count) * sector_size
  0 <= start <= end <= written.size
    and holds(page, written[start..end])
    and entry.describes(written[start..end])
}

// Whatever history the volume had before, it now has that with these bytes and pages added.
pub spec fn Volume.continues(self, before: Volume, bytes: [u8], made: [NewPage]) -> Bool {
  @has_sizes_of(before)
    and @entries == before.entries + made.map(page => page.entry)
    and (every i, page in made {
      page.number == before.entries.size + i
        and page.entry.count <= @limit
        and page.entry.hashes is not none
    })
    and every history: History {
      if before.has_history(history) { @has_history(history.then(bytes, made)) }
    }
}

pub spec fn Volume.has_sizes_of(self, other: Volume) -> Bool {
  @page_size() == other.page_size()
    and @sector_size() == other.sector_size()
    and @limit == other.limit
    and @block_size == other.block_size
}

pub spec fn Volume.is_opened_with(
  self,
  page_size: Int,
  sector_size: Int,
  limit: Int,
  entries: [Entry],
  block_size: Int,
) -> Bool {
  @page_size() == page_size
    and @sector_size() == sector_size
    and @limit == limit
    and @block_size == block_size
    and @entries == entries
    and @waiting.size() == 0
}

// How many bytes there are, in pages or waiting.
pub spec fn Volume.byte_count(self) -> Int { @paged_sectors() * @sector_size() + @waiting.size() }
