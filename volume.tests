// Writes to a volume, and reads its sound pages back. volume/ has the tests of opening, old
// entries, blocks and bad pages.

import ./inputs { zeros }
import ./volume/samples {
  Drive, entries_of, fifty_zeros, letter_pages, letters, old_entry, small_page, summaries, written,
}

test "a flush leaves part of a sector for a later write to complete" {
  var volume = Volume.new(16, 4, 6)
  expect volume.write("abcdefghij").is_empty()
  expect volume.flush() == [small_page(0, "abcdefgh", (0, 2, 0xaeef_2a50))]
  expect volume.flush().is_empty()
  expect volume.write("kl").is_empty()
  expect volume.flush() == [small_page(1, "ijkl", (2, 1, 0xe027_b67c))]
}

test "a page comes with the byte that completes the limit's worth" {
  var volume = Volume.new(16, 4, 6)
  for at, byte in letters.bytes {
    expect volume.write([byte]) == letter_pages[..if at == 23 { 1 } else { 0 }]
  }

  expect volume.flush() == letter_pages[1..]
  expect volume.entries == entries_of(letter_pages)
}

test "one write gives the same pages as a byte at a time" {
  var volume = Volume.new(16, 4, 6)
  expect volume.write(letters) == letter_pages[..1]
  expect volume.flush() == letter_pages[1..]
}

test "a page stops at the limit" {
  var volume = Volume.new(4096, 512, 64)
  expect summaries(entries_of(volume.write(zeros(150 * 512))))
    == [(0, 64, 0x011f_fca6), (64, 64, 0x011f_fca6)]
  expect summaries(entries_of(volume.flush())) == [(128, 22, 0xe32b_3905)]
}

test "with a huge limit, only a flush makes a page" {
  var volume = Volume.new(4096, 512, each(1 << 40, Size.largest()))
  expect volume.write(zeros(10 * 512)).is_empty()
  expect summaries(entries_of(volume.flush())) == [(0, 10, 0x6b3c_ce6a)]
}

// The hashes are from the xxHash library for C.
test "what a new entry has is just what README.md says" {
  (twenty, ten): (u64, u64) = (0x5ded_cf1a_d67e_bdbc, 0xd339_b6bf_5af4_3c87)
  expect fifty_zeros().0.entries.filter_map(each => each.hashes) == [
    Hashes { of_data: twenty, of_entry: 0xcf62_0e94_33b9_4d29 },
    Hashes { of_data: twenty, of_entry: 0xca08_2c84_1fd3_2c7a },
    Hashes { of_data: ten, of_entry: 0x6812_6ce8_aeb2_be02 },
  ]
}

test "a write that would run out of sector numbers is refused, and changes nothing" {
  var volume = Volume.reopen(1 << 50, 2, 1 << 50, [old_entry(0, Size.largest() - 1)])
  expect volume.write("abcd") fails TooManySectors {}
  expect volume.write("abc").is_empty()
  expect volume.sector_count() == Size.largest()
}

test "waiting sectors are read with no fetch, but part of one can't be read" {
  var volume = Volume.new(16, 4, 6), drive = Drive {}
  drive.store(volume.write("abcdefghij"))
  expect drive.read(volume, 0, 2) == "abcdefgh".bytes and drive.fetched.is_empty()
  expect drive.read(volume, 2, 1) fails OutOfRange { first: 2, count: 1, sector_count: 2 }
  expect drive.read(volume, 3, 0) fails OutOfRange { first: 3, count: 0, sector_count: 2 }
  expect drive.read(volume, 2, 0).is_empty()
}

test "a read runs on from a page into the waiting sectors" {
  var volume = Volume.new(16, 4, 6), drive = Drive {}
  for byte in letters.bytes[..each(24, 32)] { drive.store(volume.write([byte])) }
  expect drive.read(volume, 3, 2) == "mnopqrst".bytes and drive.fetched == [0]
}

test "a read that's empty or refused fetches nothing" {
  var (volume, drive) = written(Volume.new(16, 4, 6), letters)
  expect drive.read(volume, each(0..=8), 0).is_empty() and drive.fetched.is_empty()
  expect drive.read(volume, each(0, Size.largest()), each(9, Size.largest())) fails OutOfRange {
    ..,
  }

  expect drive.fetched.is_empty()
}

test "a read fetches just its pages, in order, and ignores their padding" {
  var (volume, drive) = written(Volume.new(4096, 512, 64), zeros(150 * 512))
  drive.pages[2][4095] = each(0, 255)
  expect drive.read(volume, 127, 2) == zeros(1024) and drive.fetched == [1, 2]
}

test "a read's failures are shown in plain words" {
  var (volume, drive) = fifty_zeros()
  expect drive.read(volume, 49, 2) fails OutOfRange(fault)
    and "{fault}" == "a read of 2 sectors from 49 ends past the volume's 50"

  drive.pages[1] = zeros(1)
  expect drive.read(volume, 0, 50) fails BadPage(fault) and "{fault}" == "page 1 has the wrong size"

  drive.pages[1] = zeros(4096)
  expect drive.read(volume, 0, 50) fails BadPage(fault)
    and "{fault}" == "page 1 doesn't decode: the page doesn't start as a compressed page does"

  drive.pages.truncate(1)
  expect drive.read(volume, 0, 50) fails BadPage(fault) and "{fault}" == "page 1 wasn't supplied"
}

test "reopening's failures are shown in plain words" {
  saved = fifty_zeros().0.entries
  expect Volume.reopen(4096, 1024, 20, saved) fails BadEntry(fault)
    and "{fault}" == "entry 0 has changed, or was made with another page or sector size"
  expect Volume.reopen(4096, 512, 7, saved) fails LimitTooLow(fault)
    and "{fault}" == "a limit of 7 is below the 8 sectors that fit in a page uncompressed"
  expect Volume.reopen(4096, 512, 20, saved, block_size: 9) fails BadBlockSize(fault)
    and "{fault}" == "a block of 9 sectors isn't from 1 to the 8 that fit in a page uncompressed"
}
