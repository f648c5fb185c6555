// How each change to a volume continues its history, and what that history says of a page.

part of fillpage

proof fn changes_join(
  first: Volume,
  middle: Volume,
  last: Volume,
  bytes: [u8],
  made: [NewPage],
  more_bytes: [u8],
  more_made: [NewPage],
) {
  require middle.continues(first, bytes, made), last.continues(middle, more_bytes, more_made)
  claim last.continues(first, bytes + more_bytes, made + more_made)

  prove every history: History {
    history.then(bytes, made).then(more_bytes, more_made)
      == history.then(bytes + more_bytes, made + more_made)
  }
}

proof fn stored_page_is_sound(volume: Volume, number: Size, page: [u8]) {
  require number < volume.entries.size

  spec entry = volume.entries[number]
  spec start = entry.first * volume.sector_size()
  spec end = entry.end() * volume.sector_size()
  claim every history: History {
    if volume.has_history(history) and page == history.pages[number] {
      end <= history.written.size
        and holds(page, history.written[start..end])
        and entry.describes(history.written[start..end])
    }
  }
}
