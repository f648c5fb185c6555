// What a read does with a page that's missing, damaged or not the one that it asked for.

import crc
import ../fillpage { BadPage, PageFault, Volume }
import ../inputs { noise, prose, zeros }
import ./samples { Drive, NoSuchPage, letters, old_entry, reopened, small_page, summaries, written }

// Each record is `account n`, zeros, and then a checksum of those.
fn accounts(count: Size, size: Size, checksum_of: fn([u8]) -> List<u8>) -> List<u8> {
  var all = List<u8>()
  for n in 0..count {
    var record = concat(["account {n}"])
    record.grow_to(size - checksum_of([]).size, 0)
    all.append(record + checksum_of(record))
  }

  all
}

fn own_crc32(bytes: [u8]) -> List<u8> { crc.crc32(0, bytes).le_bytes().list() }

fn carryless_product(a: [u8], b: [u8]) -> List<u8> {
  var product = zeros(a.size + b.size)
  for i in 0..8 * a.size {
    for j in 0..8 * b.size {
      product[(i + j) / 8] ^= ((a[i / 8] >> (i % 8)) & (b[j / 8] >> (j % 8)) & 1) << ((i + j) % 8)
    }
  }

  product
}

// Each page reads as itself, and is refused in place of any other.
fn check_pages_are_told_apart(volume: Volume, drive: Drive, input: [u8]) {
  for number, own in volume.entries {
    for supplied, page in drive.pages {
      if supplied == number {
        expect volume.read(own.first, 1, _ => page) == input.chunk(own.first, volume.sector_size())
      } else {
        expect volume.read(own.first, 1, _ => page) fails BadPage(bad)
          and bad == BadPage { number, reason: :wrong_checksum }
      }
    }
  }
}

test "a read says which page is bad and why, and works again with the sound page" {
  var (volume, drive) = written(Volume.new(16, 4, 6), letters)
  cases: List<(Text?, PageFault)> = [
    ("QrstuvwxyzABCDEF", :wrong_checksum),
    ("abcdefghijklmnop", :wrong_checksum),
    ("qrstuvwxyzABCDEF\0", :wrong_size),
    ("qrstuvwxyzABCDE", :wrong_size),
    (none, :not_supplied),
  ]

  for (supplied, expected) in cases {
    expect volume.read(7, 1, _ => (supplied else fail NoSuchPage {}).bytes) fails BadPage {
      number: 1,
      reason,
    } and reason == expected

    expect drive.read(volume, 7, 1) == "CDEF".bytes
  }
}

test "a read stops at the first page that doesn't decode" {
  var (volume, drive) = written(Volume.new(4096, 512, 64), zeros(150 * 512))
  for number in [1, 2] { drive.pages[number].fill(0) }
  expect drive.read(volume, 0, 150) fails BadPage { number: 1, reason: :damaged(:bad_header) }
  expect drive.fetched == [0, 1]
}

test "a map of far more sectors than memory holds fails at its first page" {
  (page_size, sector_size, count) = each((1 << 40, 1, 1 << 50), (1 << 56, 1 << 56, 1032))
  volume = Volume.reopen(page_size, sector_size, 1 << 40, [old_entry(0, count)])
  expect volume.read(0, count, _ => zeros(16)) fails BadPage { number: 0, reason: :wrong_size }
}

test "no flipped bit gives wrong bytes, in a page of text or of noise" {
  input = each(prose(2000), noise(2000))
  var (volume, drive) = written(Volume.new(256, 20, 100), input)
  count = volume.entries[0].count
  for bit in 0..8 * 256 {
    drive.pages[0][bit / 8] ^= 1 << (bit % 8)
    output = drive.read(volume, 0, count) catch BadPage { number: 0, .. } { [] }
    expect output.is_empty() or output == input[..count * 20]
    drive.pages[0][bit / 8] ^= 1 << (bit % 8)
  }
}

test "a read refuses a page that fails its CRC-32, with an old entry or a right hash" {
  held = letters.bytes[..16]
  wrong = each(old_entry(0, 4, 0x943a_c092), small_page(0, held, (0, 4, 0x943a_c092)).entry)
  expect reopened([wrong]).read(0, 1, _ => held) fails BadPage {
    number: 0,
    reason: :wrong_checksum,
  }
}

test "a read refuses another page, although its blocks end in their own CRC-32" {
  input = accounts(4, 4096, own_crc32)
  var (first, drive) = written(Volume.new(4096, 512, 16, block_size: 8), input)
  expect summaries(first.entries) == [(0, 16, 0xccce_3aa5), (16, 16, 0xccce_3aa5)]

  volume = each(first, Volume.reopen(4096, 512, 16, first.entries, block_size: 8))
  expect volume.read(0, 8, _ => drive.pages[1]) fails BadPage { number: 0, reason: :wrong_checksum }
  expect drive.read(volume, 0, 8) == input[..4096]
}

test "uncompressed pages are told apart, although their sectors end in a common CRC" {
  input = each(
    accounts(16, 512, own_crc32),
    accounts(16, 512, bytes => crc.crc32c(0, bytes).le_bytes().list()),
    accounts(16, 512, bytes => crc.crc64(0, bytes).le_bytes().list()),
  )

  (volume, drive) = written(Volume.new(4096, 512, 8), input)
  expect drive.pages == [input[..4096].list(), input[4096..].list()]
  if input == accounts(16, 512, own_crc32) {
    expect summaries(volume.entries) == [(0, 8, 0x3eaa_b82b), (8, 8, 0x3eaa_b82b)]
  }

  check_pages_are_told_apart(volume, drive, input)
}

test "pages are told apart, although their sectors cancel CRC-32 and any other CRC at once" (
  polynomial: u64,
  is_compressed: Bool,
) {
  // What ends in its own CRC is a multiple of that CRC's polynomial, and so is a product with it.
  other = crc.Crc64.of(polynomial)
  with_other = concat([[1], other.update_raw(0, [1]).le_bytes()])
  records = accounts(12, 55, own_crc32)
  input = records.chunks(55).list().flat_map(record => carryless_product(record, with_other))
  expect input.chunks(64).all(sector => other.update_raw(0, sector) == 0)

  (volume, drive) = written(Volume.new(256, 64, if is_compressed { 6 } else { 4 }), input)
  expect volume.entries.all(each => each.checksum == volume.entries[0].checksum)
  check_pages_are_told_apart(volume, drive, input)
}

test "another volume's page is refused, unless it comes with its own entry" {
  var (volume, drive) = written(Volume.new(16, 4, 4), letters)
  (other, other_drive) = written(Volume.new(16, 4, 4), "0123456789abcdef".repeat(2))
  drive.pages[1] = other_drive.pages[1]
  expect drive.read(volume, 3, 2) fails BadPage { number: 1, reason: :wrong_checksum }

  mixed = Volume.reopen(16, 4, 4, [volume.entries[0], other.entries[1]])
  expect drive.read(mixed, 3, 2) == "mnop0123".bytes
}
