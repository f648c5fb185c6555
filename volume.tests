fn entry(first: Size, count: Size, checksum: u32 = 0) -> Entry { Entry { first, count, checksum } }

test "opening refuses bad sizes, and a limit below what fits uncompressed" {
  expect Volume.new(4096, 512, 7) fails LimitTooLow { limit: 7, least: 8 }
  expect Volume.new(4096, 520, 6) fails LimitTooLow { limit: 6, least: 7 }
  expect Volume.new(512, 513, 8) fails BadSizes { page_size: 512, sector_size: 513 }
  expect Volume.new(512, 0, 8) fails BadSizes { page_size: 512, sector_size: 0 }
  expect Volume.new(4096, 512, 8) succeeds
  expect Volume.new(4096, 520, 7) succeeds
}

test "reopening checks the sizes and the limit before the entries" {
  expect Volume.reopen(512, 513, 0, [entry(4, 4)]) fails BadSizes { .. }
  expect Volume.reopen(4096, 512, 7, [entry(4, 4)]) fails LimitTooLow { .. }
}

fn reopened(take entries: List<Entry>) -> Volume { Volume.reopen(16, 4, 6, entries) }

test "reopening names the first bad entry" {
  expect reopened([entry(4, 4)]) fails BadEntry { number: 0, reason: :gap }
  expect reopened([entry(0, 0)]) fails BadEntry { number: 0, reason: :empty }
  expect reopened([entry(0, 4129)]) fails BadEntry { number: 0, reason: :too_large }
  expect reopened([entry(0, 4), entry(3, 4)]) fails BadEntry { number: 1, reason: :overlap }
  expect reopened([entry(0, 4), entry(5, 4)]) fails BadEntry { number: 1, reason: :gap }
  expect reopened([entry(0, 4), entry(4, 0), entry(9, 1)]) fails BadEntry { number: 1, .. }
}

test "reopening accepts the largest entry, whatever the limit, and an empty map" {
  expect reopened([entry(0, 4128)]).entries == [entry(0, 4128)]
  expect reopened([]).entries.is_empty()
}

test "an entry's size is judged exactly, however large or uneven the sizes are" {
  (page_size, sector_size, most) = each((4096, 520, 8128), (1 << 56, 1 << 56, 1032))
  expect Volume.reopen(page_size, sector_size, 8, [entry(0, most)]) succeeds
  too_large = entry(0, each(most + 1, Size.largest()))
  expect Volume.reopen(page_size, sector_size, 8, [too_large]) fails BadEntry {
    reason: :too_large,
    ..,
  }
}
