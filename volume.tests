fn entry(first: Size, count: Size, checksum: u32 = 0) -> Entry { Entry { first, count, checksum } }

test "opening refuses bad sizes, and a limit below what fits uncompressed" {
  expect Volume.new(4096, 512, 7) fails LimitTooLow { limit: 7, least: 8 }
  expect Volume.new(4096, 520, 6) fails LimitTooLow { limit: 6, least: 7 }
  expect Volume.new(512, 513, 8) fails BadSizes { page_size: 512, sector_size: 513 }
  expect Volume.new(512, 0, 8) fails BadSizes { page_size: 512, sector_size: 0 }
  expect Volume.new(4096, 512, 8) succeeds
  expect Volume.new(4096, 520, 7) succeeds
}

test "reopening checks the sizes and the limit before the entries" {
  expect Volume.reopen(512, 513, 0, [entry(4, 4)]) fails BadSizes { .. }
  expect Volume.reopen(4096, 512, 7, [entry(4, 4)]) fails LimitTooLow { .. }
}

fn reopened(take entries: List<Entry>) -> Volume { Volume.reopen(16, 4, 6, entries) }

test "reopening names the first bad entry" {
  expect reopened([entry(4, 4)]) fails BadEntry { number: 0, reason: :gap }
  expect reopened([entry(0, 0)]) fails BadEntry { number: 0, reason: :empty }
  expect reopened([entry(0, 4129)]) fails BadEntry { number: 0, reason: :too_large }
  expect reopened([entry(0, 4), entry(3, 4)]) fails BadEntry { number: 1, reason: :overlap }
  expect reopened([entry(0, 4), entry(5, 4)]) fails BadEntry { number: 1, reason: :gap }
  expect reopened([entry(0, 4), entry(4, 0), entry(9, 1)]) fails BadEntry { number: 1, .. }
}

test "reopening accepts the largest entry, whatever the limit, and an empty map" {
  expect reopened([entry(0, 4128)]).entries == [entry(0, 4128)]
  expect reopened([]).entries.is_empty()
}

test "an entry's size is judged exactly, however large or uneven the sizes are" {
  (page_size, sector_size, most) = each((4096, 520, 8128), (1 << 56, 1 << 56, 1032))
  expect Volume.reopen(page_size, sector_size, 8, [entry(0, most)]) succeeds
  too_large = entry(0, each(most + 1, Size.largest()))
  expect Volume.reopen(page_size, sector_size, 8, [too_large]) fails BadEntry {
    reason: :too_large,
    ..,
  }
}

const letters = "abcdefghijklmnopqrstuvwxyzABCDEF"

const letter_pages: List<NewPage> = [
  small_page(0, "abcdefghijklmnop", entry(0, 4, 0x943a_c093)),
  small_page(1, "qrstuvwxyzABCDEF", entry(4, 4, 0xdb0f_4900)),
]

fn zeros(size: Size) -> List<u8> { List.filled(size, u8(0)) }

fn small_page(number: Size, held: [u8], its_entry: Entry) -> NewPage {
  NewPage { number, entry: its_entry, bytes: concat([held, zeros(16 - held.size)]) }
}

fn entries_of(pages: [NewPage]) -> List<Entry> { pages.map(page => page.entry) }

test "a flush leaves part of a sector for a later write to complete" {
  var volume = Volume.new(16, 4, 6)
  expect volume.write("abcdefghij").is_empty()
  expect volume.flush() == [small_page(0, "abcdefgh", entry(0, 2, 0xaeef_2a50))]
  expect volume.flush().is_empty()
  expect volume.write("kl").is_empty()
  expect volume.flush() == [small_page(1, "ijkl", entry(2, 1, 0xe027_b67c))]
}

test "a page comes with the byte that completes the limit's worth" {
  var volume = Volume.new(16, 4, 6)
  for at, byte in letters.bytes {
    expect volume.write([byte]) == letter_pages[..if at == 23 { 1 } else { 0 }]
  }

  expect volume.flush() == letter_pages[1..]
  expect volume.entries == entries_of(letter_pages)
}

test "one write gives the same pages as a byte at a time" {
  var volume = Volume.new(16, 4, 6)
  expect volume.write(letters) == letter_pages[..1]
  expect volume.flush() == letter_pages[1..]
}

test "a page stops at the limit" {
  var volume = Volume.new(4096, 512, 64)
  expect entries_of(volume.write(zeros(150 * 512)))
    == [entry(0, 64, 0x011f_fca6), entry(64, 64, 0x011f_fca6)]
  expect entries_of(volume.flush()) == [entry(128, 22, 0xe32b_3905)]
}

test "with a huge limit, only a flush makes a page" {
  var volume = Volume.new(4096, 512, each(1 << 40, Size.largest()))
  expect volume.write(zeros(10 * 512)).is_empty()
  expect entries_of(volume.flush()) == [entry(0, 10, 0x6b3c_ce6a)]
}

test "numbering carries on after reopening" {
  var volume = reopened(entries_of(letter_pages))
  expect volume.write("ijkl").is_empty()
  expect volume.flush() == [small_page(2, "ijkl", entry(8, 1, 0xe027_b67c))]
}

test "a write that would run out of sector numbers is refused, and changes nothing" {
  var volume = Volume.reopen(1 << 50, 2, 1 << 50, [entry(0, Size.largest() - 1)])
  expect volume.write("abcd") fails TooManySectors {}
  expect volume.write("abc").is_empty()
  expect volume.sector_count() == Size.largest()
}
