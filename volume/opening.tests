// Which arguments and entries a volume opens with, and how it carries on after reopening.

import ../fillpage {
  BadBlockSize, BadEntry, BadSizes, Entry, EntryFault, LimitTooLow, OutOfRange, Volume,
}
import ../inputs { prose, zeros }
import ./samples {
  Drive, entries_of, fifty_zeros, letter_pages, letters, old_entry, old_letter_entries,
  old_zero_entries, reopened, small_page, summaries, written,
}

// Flips some bits of one of an entry's numbers.
type Damage = first(Size) | count(Size) | checksum(u32) | of_data(u64) | of_entry(u64)

fn damaged(take saved: Entry, damages: [Damage]) -> Entry {
  for damage in damages {
    match damage {
      :first(bits) => saved.first ^= bits % Size.largest()
      :count(bits) => saved.count ^= bits % Size.largest()
      :checksum(bits) => saved.checksum ^= bits
      :of_data(bits) => if edit saved.hashes is some(hashes) { hashes.of_data ^= bits }
      :of_entry(bits) => if edit saved.hashes is some(hashes) { hashes.of_entry ^= bits }
    }
  }

  saved
}

test "opening refuses bad sizes, and a limit below what fits uncompressed" {
  expect Volume.new(4096, 512, 7) fails LimitTooLow { limit: 7, least: 8 }
  expect Volume.new(4096, 520, 6) fails LimitTooLow { limit: 6, least: 7 }
  expect Volume.new(512, 513, 8) fails BadSizes { page_size: 512, sector_size: 513 }
  expect Volume.new(512, 0, 8) fails BadSizes { page_size: 512, sector_size: 0 }
  expect Volume.new(4096, 512, 8) succeeds
  expect Volume.new(4096, 520, 7) succeeds
}

test "a block has from 1 sector to as many as fit in a page uncompressed" {
  (sector_size, fitting) = each((512, 8), (520, 7))
  for good in [1, fitting] {
    expect Volume.new(4096, sector_size, 20, good).block_size == good
    expect Volume.reopen(4096, sector_size, 20, [], good).block_size == good
  }

  for bad in [0, fitting + 1, Size.largest()] {
    expect Volume.new(4096, sector_size, 20, bad) fails BadBlockSize { block_size, most }
      and (block_size, most) == (bad, fitting)
    expect Volume.reopen(4096, sector_size, 20, [], bad) fails BadBlockSize { .. }
  }
}

test "reopening checks the sizes and the limit before the entries" {
  expect Volume.reopen(512, 513, 0, [old_entry(4, 4)]) fails BadSizes { .. }
  expect Volume.reopen(4096, 512, 7, [old_entry(4, 4)]) fails LimitTooLow { .. }
}

test "the block size is checked after the limit, and before the entries" {
  expect Volume.new(4096, 512, 7, block_size: 9) fails LimitTooLow { .. }
  expect Volume.reopen(4096, 512, 7, [], block_size: 9) fails LimitTooLow { .. }
  expect Volume.reopen(4096, 512, 20, [old_entry(4, 4)], block_size: 9) fails BadBlockSize { .. }
}

test "reopening names the first bad entry" {
  expect reopened([old_entry(4, 4)]) fails BadEntry { number: 0, reason: :gap }
  expect reopened([old_entry(0, 0)]) fails BadEntry { number: 0, reason: :empty }
  expect reopened([old_entry(0, 4129)]) fails BadEntry { number: 0, reason: :too_large }
  expect reopened([old_entry(0, 4), old_entry(3, 4)]) fails BadEntry { number: 1, reason: :overlap }
  expect reopened([old_entry(0, 4), old_entry(5, 4)]) fails BadEntry { number: 1, reason: :gap }
  expect reopened([old_entry(0, 4), old_entry(4, 0), old_entry(9, 1)]) fails BadEntry {
    number: 1,
    ..,
  }
}

test "reopening accepts the largest entry, whatever the limit, and an empty map" {
  expect reopened([old_entry(0, 4128)]).entries == [old_entry(0, 4128)]
  expect reopened([]).entries.is_empty()
}

test "an entry's size is judged exactly, however large or uneven the sizes are" {
  (page_size, sector_size, most) = each((4096, 520, 8128), (1 << 56, 1 << 56, 1032))
  expect Volume.reopen(page_size, sector_size, 8, [old_entry(0, most)]) succeeds
  too_large = old_entry(0, each(most + 1, Size.largest()))
  expect Volume.reopen(page_size, sector_size, 8, [too_large]) fails BadEntry {
    reason: :too_large,
    ..,
  }
}

test "a new entry's other faults are named before its hash" {
  var saved = fifty_zeros().0.entries
  (first, count, reason) =
    each((21, 20, EntryFault.gap), (19, 20, :overlap), (20, 9000, :too_large))
  saved[1] = Entry { ..saved[1], first, count }
  expect Volume.reopen(4096, 512, 20, saved) fails BadEntry(bad)
    and bad == BadEntry { number: 1, reason }
}

test "reopening refuses entries that were made with other sizes" {
  saved = fifty_zeros().0.entries
  (page_size, sector_size) = each((4096, 1024), (8192, 512))
  expect Volume.reopen(page_size, sector_size, 20, saved) fails BadEntry {
    number: 0,
    reason: :wrong_hash,
  }
}

test "a volume's entries reopen at its own sizes, and at no others" {
  own = each((16, 4), (16, 16), (17, 1), (32, 8))
  saved = written(Volume.new(own.0, own.1, 40), letters).0.entries
  for page_size in 1..=33 {
    for sector_size in 1..=page_size {
      if (page_size, sector_size) == own {
        expect Volume.reopen(page_size, sector_size, 40, saved) succeeds
      } else {
        expect Volume.reopen(page_size, sector_size, 40, saved) fails BadEntry { number: 0, .. }
      }
    }
  }
}

test "reopening refuses a changed count or checksum" {
  var saved = fifty_zeros().0.entries
  saved[2].count = each(9, 11)
  expect Volume.reopen(4096, 512, 20, saved) fails BadEntry { number: 2, reason: :wrong_hash }
  saved[2].count = 0
  expect Volume.reopen(4096, 512, 20, saved) fails BadEntry { number: 2, reason: :empty }
  saved[1].checksum ^= 1
  expect Volume.reopen(4096, 512, 20, saved) fails BadEntry { number: 1, reason: :wrong_hash }
}

test "reopening names an entry just when something in it has changed" (
  damages: List<Damage>,
  choice: Size,
) {
  sound = written(Volume.new(64, 8, 20), prose(300) + zeros(300)).0.entries
  number = each(choice % sound.size, sound.size - 1)
  var saved = copy sound
  saved[number] = damaged(sound[number], damages)
  if saved == sound {
    expect Volume.reopen(64, 8, 20, saved) succeeds
  } else {
    expect Volume.reopen(64, 8, 20, saved) fails BadEntry(bad) and bad.number == number
  }
}

test "new entries reopen with another limit and block size, and without the last of them" {
  saved = fifty_zeros().0.entries
  expect Volume.reopen(4096, 512, 64, saved, block_size: 4).sector_count() == 50
  expect Volume.reopen(4096, 512, 20, saved[..1]).sector_count() == 20
}

test "numbering carries on after reopening, from new entries or old" {
  var volume = reopened(each(entries_of(letter_pages), old_letter_entries))
  expect volume.write("ijkl").is_empty()
  expect volume.flush() == [small_page(2, "ijkl", (8, 1, 0xe027_b67c))]
}

test "reopening loses the sectors that were waiting, and the next write takes their place" {
  var volume = Volume.new(16, 4, 6), drive = Drive {}
  drive.store(volume.write("abcdefghijklmnopqrstuvwxyz"))
  expect summaries(volume.entries) == [(0, 4, 0x943a_c093)]
  expect drive.read(volume, 4, 2) == "qrstuvwx".bytes

  volume = reopened(volume.entries)
  expect drive.read(volume, 4, 1) fails OutOfRange { first: 4, count: 1, sector_count: 4 }
  drive.store(volume.write("1234"))
  drive.store(volume.flush())
  expect summaries(volume.entries[1..]) == [(4, 1, 0x9be3_e0a3)]
  expect drive.read(volume, 3, 2) == "mnop1234".bytes
}

test "a reopened volume reads its stored pages, by new entries or old" {
  var drive = Drive {}
  drive.store(letter_pages)
  volume = reopened(each(entries_of(letter_pages), old_letter_entries))
  expect drive.read(volume, 0, 8) == letters.bytes
}

test "a reopened volume reads pages that are over its new limit" {
  var (volume, drive) = written(Volume.new(4096, 512, 64), zeros(150 * 512))
  expect drive.read(Volume.reopen(4096, 512, 8, volume.entries), 0, 150) == zeros(150 * 512)
}

test "a volume can be reopened with another block size, from new entries or old" {
  var (before, drive) = fifty_zeros()
  saved = each(before.entries, old_zero_entries)
  var volume = Volume.reopen(4096, 512, 20, saved, block_size: 4)
  expect drive.read(volume, 0, 50) == zeros(50 * 512)
  drive.store(volume.write(zeros(20 * 512)))
  expect summaries(volume.entries[3..]) == [(50, 18, 0xcbf8_6111)]
}

test "a page that wasn't stored can be kept and stored later, or made again after reopening" {
  (a, b) = (List.filled(4096, u8('a')), List.filled(4096, u8('b')))
  var (volume, drive) = written(Volume.new(4096, 512, 8), a)
  saved = copy volume.entries
  unstored = volume.write(b)
  expect summaries(volume.entries) == [(0, 8, 0x9c99_dc73), (8, 8, 0x41a6_f66b)]

  drive.store(unstored)
  expect drive.read(volume, 0, 16) == a + b

  var again = Volume.reopen(4096, 512, 8, saved)
  expect again.write(b) == unstored

  // Without reopening, the same data lands at later sectors.
  expect summaries(entries_of(volume.write(b))) == [(16, 8, 0x41a6_f66b)]
}
