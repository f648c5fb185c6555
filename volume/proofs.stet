// How each change to a volume continues its history, and what that history says of a page.

part of fillpage

proof fn waiting_continues(before: Volume, after: Volume, bytes: [u8]) {
  require after.has_sizes_of(before), after.entries == before.entries
  require after.waiting.bytes() == before.waiting.bytes() + bytes
  claim after.continues(before, bytes, [])

  prove every history: History {
    if before.has_history(history) { after.has_history(history.then(bytes, [])) }
  }
}

proof fn page_continues(before: Volume, after: Volume, page: NewPage, consumed: Int) {
  require after.has_sizes_of(before), after.entries == before.entries + [page.entry]
  require page.number == before.entries.size, page.bytes.size == before.page_size()
  require consumed == page.entry.count * before.sector_size(),
    0 <= consumed <= before.waiting.size()
  require after.waiting.bytes() == before.waiting.bytes()[consumed..]
  require holds(page.bytes, before.waiting.bytes()[..consumed])
  require page.entry.hashes is not none, page.entry.describes(before.waiting.bytes()[..consumed])
  claim after.continues(before, [], [page])

  start = before.paged_sectors() * before.sector_size()
  prove after.paged_sectors() * before.sector_size() == start + consumed
}

proof fn changes_join(
  first: Volume,
  middle: Volume,
  last: Volume,
  bytes: [u8],
  made: [NewPage],
  more_bytes: [u8],
  more_made: [NewPage],
) {
  require middle.continues(first, bytes, made), last.continues(middle, more_bytes, more_made)
  claim last.continues(first, bytes + more_bytes, made + more_made)

  prove every history: History {
    history.then(bytes, made).then(more_bytes, more_made)
      == history.then(bytes + more_bytes, made + more_made)
  }
}

proof fn adding_continues(
  first: Volume,
  before: Volume,
  after: Volume,
  bytes: [u8],
  made: [NewPage],
  more_bytes: [u8],
) {
  require before.continues(first, bytes, made)
  require after.has_sizes_of(before), after.entries == before.entries
  require after.waiting.bytes() == before.waiting.bytes() + more_bytes
  claim after.continues(first, bytes + more_bytes, made)

  waiting_continues(before, after, more_bytes)
}

proof fn stored_page_is_sound(volume: Volume, number: Size, page: [u8]) {
  require number < volume.entries.size

  spec entry = volume.entries[number]
  spec start = entry.first * volume.sector_size()
  spec end = entry.end() * volume.sector_size()
  claim every history: History {
    if volume.has_history(history) and page == history.pages[number] {
      end <= history.written.size
        and holds(page, history.written[start..end])
        and entry.describes(history.written[start..end])
    }
  }
}
