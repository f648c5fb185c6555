import codec
import crc
import xxh
import ./inputs { noise, prose, zeros }

// An old entry is one that was saved before there were hashes.
fn old_entry(first: Size, count: Size, checksum: u32 = 0) -> Entry {
  Entry { first, count, checksum }
}

// An entry's first sector, count and CRC-32, for cases that leave its hashes to the slow model.
type Summary = (Size, Size, u32)

fn summaries(entries: [Entry]) -> List<Summary> {
  entries.map(entry => (entry.first, entry.count, entry.checksum))
}

fn entries_of(pages: [NewPage]) -> List<Entry> { pages.map(page => page.entry) }

test "opening refuses bad sizes, and a limit below what fits uncompressed" {
  expect Volume.new(4096, 512, 7) fails LimitTooLow { limit: 7, least: 8 }
  expect Volume.new(4096, 520, 6) fails LimitTooLow { limit: 6, least: 7 }
  expect Volume.new(512, 513, 8) fails BadSizes { page_size: 512, sector_size: 513 }
  expect Volume.new(512, 0, 8) fails BadSizes { page_size: 512, sector_size: 0 }
  expect Volume.new(4096, 512, 8) succeeds
  expect Volume.new(4096, 520, 7) succeeds
}

test "reopening checks the sizes and the limit before the entries" {
  expect Volume.reopen(512, 513, 0, [old_entry(4, 4)]) fails BadSizes { .. }
  expect Volume.reopen(4096, 512, 7, [old_entry(4, 4)]) fails LimitTooLow { .. }
}

test "a block has from 1 sector to as many as fit in a page uncompressed" {
  (sector_size, fitting) = each((512, 8), (520, 7))
  for good in [1, fitting] {
    expect Volume.new(4096, sector_size, 20, good).block_size == good
    expect Volume.reopen(4096, sector_size, 20, [], good).block_size == good
  }

  for bad in [0, fitting + 1, Size.largest()] {
    expect Volume.new(4096, sector_size, 20, bad) fails BadBlockSize { block_size, most }
      and (block_size, most) == (bad, fitting)
    expect Volume.reopen(4096, sector_size, 20, [], bad) fails BadBlockSize { .. }
  }
}

test "the block size is checked after the limit, and before the entries" {
  expect Volume.new(4096, 512, 7, block_size: 9) fails LimitTooLow { .. }
  expect Volume.reopen(4096, 512, 7, [], block_size: 9) fails LimitTooLow { .. }
  expect Volume.reopen(4096, 512, 20, [old_entry(4, 4)], block_size: 9) fails BadBlockSize { .. }
}

fn reopened(take entries: List<Entry>) -> Volume { Volume.reopen(16, 4, 6, entries) }

test "reopening names the first bad entry" {
  expect reopened([old_entry(4, 4)]) fails BadEntry { number: 0, reason: :gap }
  expect reopened([old_entry(0, 0)]) fails BadEntry { number: 0, reason: :empty }
  expect reopened([old_entry(0, 4129)]) fails BadEntry { number: 0, reason: :too_large }
  expect reopened([old_entry(0, 4), old_entry(3, 4)]) fails BadEntry { number: 1, reason: :overlap }
  expect reopened([old_entry(0, 4), old_entry(5, 4)]) fails BadEntry { number: 1, reason: :gap }
  expect reopened([old_entry(0, 4), old_entry(4, 0), old_entry(9, 1)]) fails BadEntry {
    number: 1,
    ..,
  }
}

test "reopening accepts the largest entry, whatever the limit, and an empty map" {
  expect reopened([old_entry(0, 4128)]).entries == [old_entry(0, 4128)]
  expect reopened([]).entries.is_empty()
}

test "an entry's size is judged exactly, however large or uneven the sizes are" {
  (page_size, sector_size, most) = each((4096, 520, 8128), (1 << 56, 1 << 56, 1032))
  expect Volume.reopen(page_size, sector_size, 8, [old_entry(0, most)]) succeeds
  too_large = old_entry(0, each(most + 1, Size.largest()))
  expect Volume.reopen(page_size, sector_size, 8, [too_large]) fails BadEntry {
    reason: :too_large,
    ..,
  }
}

const letters = "abcdefghijklmnopqrstuvwxyzABCDEF"

const letter_pages: List<NewPage> = [
  small_page(0, "abcdefghijklmnop", (0, 4, 0x943a_c093)),
  small_page(1, "qrstuvwxyzABCDEF", (4, 4, 0xdb0f_4900)),
]

const old_letter_entries: List<Entry> = [old_entry(0, 4, 0x943a_c093), old_entry(4, 4, 0xdb0f_4900)]

// An uncompressed page of 16 bytes, with sectors of 4.
fn small_page(number: Size, held: [u8], summary: Summary) -> NewPage {
  (first, count, checksum) = summary
  of_data = xxh.xxh64(held)
  numbers = [16, 4, u64(first), u64(count), u64(checksum), of_data]
  of_entry = xxh.xxh64(numbers.flat_map(each => each.le_bytes().list()))
  entry = Entry { first, count, checksum, hashes: Hashes { of_data, of_entry } }
  NewPage { number, entry, bytes: concat([held, zeros(16 - held.size)]) }
}

test "a flush leaves part of a sector for a later write to complete" {
  var volume = Volume.new(16, 4, 6)
  expect volume.write("abcdefghij").is_empty()
  expect volume.flush() == [small_page(0, "abcdefgh", (0, 2, 0xaeef_2a50))]
  expect volume.flush().is_empty()
  expect volume.write("kl").is_empty()
  expect volume.flush() == [small_page(1, "ijkl", (2, 1, 0xe027_b67c))]
}

test "a page comes with the byte that completes the limit's worth" {
  var volume = Volume.new(16, 4, 6)
  for at, byte in letters.bytes {
    expect volume.write([byte]) == letter_pages[..if at == 23 { 1 } else { 0 }]
  }

  expect volume.flush() == letter_pages[1..]
  expect volume.entries == entries_of(letter_pages)
}

test "one write gives the same pages as a byte at a time" {
  var volume = Volume.new(16, 4, 6)
  expect volume.write(letters) == letter_pages[..1]
  expect volume.flush() == letter_pages[1..]
}

test "a page stops at the limit" {
  var volume = Volume.new(4096, 512, 64)
  expect summaries(entries_of(volume.write(zeros(150 * 512))))
    == [(0, 64, 0x011f_fca6), (64, 64, 0x011f_fca6)]
  expect summaries(entries_of(volume.flush())) == [(128, 22, 0xe32b_3905)]
}

test "with a huge limit, only a flush makes a page" {
  var volume = Volume.new(4096, 512, each(1 << 40, Size.largest()))
  expect volume.write(zeros(10 * 512)).is_empty()
  expect summaries(entries_of(volume.flush())) == [(0, 10, 0x6b3c_ce6a)]
}

test "numbering carries on after reopening, from new entries or old" {
  var volume = reopened(each(entries_of(letter_pages), old_letter_entries))
  expect volume.write("ijkl").is_empty()
  expect volume.flush() == [small_page(2, "ijkl", (8, 1, 0xe027_b67c))]
}

test "a write that would run out of sector numbers is refused, and changes nothing" {
  var volume = Volume.reopen(1 << 50, 2, 1 << 50, [old_entry(0, Size.largest() - 1)])
  expect volume.write("abcd") fails TooManySectors {}
  expect volume.write("abc").is_empty()
  expect volume.sector_count() == Size.largest()
}

// Stores a volume's pages, and records which of them the last read asked for.
data Drive { pages: List<List<u8>> = [], fetched: List<Size> = [] }

data NoSuchPage {}

fn Drive.store(edit self, pages: [NewPage]) {
  for page in pages {
    expect page.number == @pages.size
    @pages.push(page.bytes)
  }
}

fn Drive.read(edit self, volume: Volume, first: Size, count: Size) -> List<u8> {
  @fetched.clear()
  volume.read(first, count, number => {
    @fetched.push(number)
    @pages.get(number) else fail NoSuchPage {}
  })
}

fn written(take volume: Volume, input: [u8]) -> (Volume, Drive) {
  var drive = Drive {}
  drive.store(volume.write(input))
  drive.store(volume.flush())
  (volume, drive)
}

test "waiting sectors are read with no fetch, but part of one can't be read" {
  var volume = Volume.new(16, 4, 6), drive = Drive {}
  drive.store(volume.write("abcdefghij"))
  expect drive.read(volume, 0, 2) == "abcdefgh".bytes and drive.fetched.is_empty()
  expect drive.read(volume, 2, 1) fails OutOfRange { first: 2, count: 1, sector_count: 2 }
  expect drive.read(volume, 3, 0) fails OutOfRange { first: 3, count: 0, sector_count: 2 }
  expect drive.read(volume, 2, 0).is_empty()
}

test "a read runs on from a page into the waiting sectors" {
  var volume = Volume.new(16, 4, 6), drive = Drive {}
  for byte in letters.bytes[..each(24, 32)] { drive.store(volume.write([byte])) }
  expect drive.read(volume, 3, 2) == "mnopqrst".bytes and drive.fetched == [0]
}

test "a read that's empty or refused fetches nothing" {
  var (volume, drive) = written(Volume.new(16, 4, 6), letters)
  expect drive.read(volume, each(0..=8), 0).is_empty() and drive.fetched.is_empty()
  expect drive.read(volume, each(0, Size.largest()), each(9, Size.largest())) fails OutOfRange {
    ..,
  }

  expect drive.fetched.is_empty()
}

test "a read fetches just its pages, in order, and ignores their padding" {
  var (volume, drive) = written(Volume.new(4096, 512, 64), zeros(150 * 512))
  drive.pages[2][4095] = each(0, 255)
  expect drive.read(volume, 127, 2) == zeros(1024) and drive.fetched == [1, 2]
}

test "a read says which page is bad and why, and works again with the sound page" {
  var (volume, drive) = written(Volume.new(16, 4, 6), letters)
  cases: List<(Text?, PageFault)> = [
    ("QrstuvwxyzABCDEF", :wrong_checksum),
    ("abcdefghijklmnop", :wrong_checksum),
    ("qrstuvwxyzABCDEF\0", :wrong_size),
    ("qrstuvwxyzABCDE", :wrong_size),
    (none, :not_supplied),
  ]

  for (supplied, expected) in cases {
    expect volume.read(7, 1, _ => (supplied else fail NoSuchPage {}).bytes) fails BadPage {
      number: 1,
      reason,
    } and reason == expected

    expect drive.read(volume, 7, 1) == "CDEF".bytes
  }
}

test "a read stops at the first page that doesn't decode" {
  var (volume, drive) = written(Volume.new(4096, 512, 64), zeros(150 * 512))
  for number in [1, 2] { drive.pages[number].fill(0) }
  expect drive.read(volume, 0, 150) fails BadPage { number: 1, reason: :damaged(:bad_header) }
  expect drive.fetched == [0, 1]
}

test "no flipped bit gives wrong bytes, in a page of text or of noise" {
  input = each(prose(2000), noise(2000))
  var (volume, drive) = written(Volume.new(256, 20, 100), input)
  count = volume.entries[0].count
  for bit in 0..8 * 256 {
    drive.pages[0][bit / 8] ^= 1 << (bit % 8)
    output = drive.read(volume, 0, count) catch BadPage { number: 0, .. } { [] }
    expect output.is_empty() or output == input[..count * 20]
    drive.pages[0][bit / 8] ^= 1 << (bit % 8)
  }
}

test "a reopened volume reads its stored pages, by new entries or old" {
  var drive = Drive {}
  drive.store(letter_pages)
  volume = reopened(each(entries_of(letter_pages), old_letter_entries))
  expect drive.read(volume, 0, 8) == letters.bytes
}

test "a reopened volume reads pages that are over its new limit" {
  var (volume, drive) = written(Volume.new(4096, 512, 64), zeros(150 * 512))
  expect drive.read(Volume.reopen(4096, 512, 8, volume.entries), 0, 150) == zeros(150 * 512)
}

test "a map of far more sectors than memory holds fails at its first page" {
  volume = Volume.reopen(1 << 40, 1, 1 << 40, [old_entry(0, 1 << 50)])
  expect volume.read(0, 1 << 50, _ => zeros(16)) fails BadPage { number: 0, reason: :wrong_size }
}

test "pages end where blocks start, counting from sector 0 after a flush too" {
  var volume = Volume.new(4096, 512, 20, block_size: 8), drive = Drive {}
  drive.store(volume.write(zeros(50 * 512)))
  expect summaries(volume.entries) == [(0, 16, 0xd8f4_9994), (16, 16, 0xd8f4_9994)]
  drive.store(volume.flush())
  expect summaries(volume.entries[2..]) == [(32, 18, 0xcbf8_6111)]
  expect drive.read(volume, 16, 8) == zeros(4096) and drive.fetched == [1]

  drive.store(volume.write(zeros(20 * 512)))
  expect summaries(volume.entries[3..]) == [(50, 14, 0x3091_37d4)]
  expect drive.read(volume, 64, 6) == zeros(3072) and drive.fetched.is_empty()
  drive.store(volume.flush())
  expect summaries(volume.entries[4..]) == [(64, 6, 0x67e6_c984)]
  expect drive.read(volume, 48, 8) == zeros(4096) and drive.fetched == [2, 3]
}

test "a shortened page still comes with the sector that completes the limit's worth" {
  var volume = Volume.new(4096, 512, 20, block_size: 8)
  for sectors in 1..=50 {
    expect volume.write(zeros(512)).size == if sectors is 20 | 36 { 1 } else { 0 }
  }
}

// The entries of `fifty_zeros`, as they were saved before there were hashes.
const old_zero_entries: List<Entry> = [
  old_entry(0, 20, 0x271d_de9a),
  old_entry(20, 20, 0x271d_de9a),
  old_entry(40, 10, 0x6b3c_ce6a),
]

test "with blocks of 1, or none given, no page is shortened" {
  empty = each(
    Volume.new(4096, 512, 20),
    Volume.new(4096, 512, 20, block_size: 1),
    Volume.reopen(4096, 512, 20, []),
  )
  expected: List<Summary> = [(0, 20, 0x271d_de9a), (20, 20, 0x271d_de9a), (40, 10, 0x6b3c_ce6a)]
  var volume = copy empty, drive = Drive {}
  drive.store(volume.write(zeros(50 * 512)))
  expect summaries(volume.entries) == expected[..2]
  drive.store(volume.flush())
  expect summaries(volume.entries) == expected
  expect drive.read(volume, 16, 8) == zeros(4096) and drive.fetched == [0, 1]
}

test "a volume can be reopened with another block size, from new entries or old" {
  var (before, drive) = fifty_zeros()
  saved = each(before.entries, old_zero_entries)
  var volume = Volume.reopen(4096, 512, 20, saved, block_size: 4)
  expect drive.read(volume, 0, 50) == zeros(50 * 512)
  drive.store(volume.write(zeros(20 * 512)))
  expect summaries(volume.entries[3..]) == [(50, 18, 0xcbf8_6111)]
}

fn Volume.spans(self) -> List<(Size, Size)> { @entries.map(each => (each.first, each.count)) }

test "a flush shortens the pages before its last" {
  input = zeros(12 * 512) + noise(20 * 512)
  expect written(Volume.new(4096, 512, 64), input).0.spans() == [(0, 19), (19, 8), (27, 5)]

  var (volume, drive) = written(Volume.new(4096, 512, 64, block_size: 8), input)
  expect volume.spans() == [(0, 16), (16, 8), (24, 8)]
  expect decode(4096, drive.pages[0], 8192) == input[..8192]
  for block, number in [0, 0, 1, 2] {
    expect drive.read(volume, 8 * block, 8) == input.chunk(block, 4096)
      and drive.fetched == [number]
  }
}

test "a page that's shortened to what fits uncompressed is stored that way" {
  (sector_size, fitting) = each((512, 8), (520, 7))
  input = prose((fitting + 2) * sector_size)
  var volume = Volume.new(4096, sector_size, fitting + 2, block_size: fitting)
  held = input[..fitting * sector_size]
  expect volume.write(input).map(page => page.bytes) == [concat([held, zeros(4096 - held.size)])]
  expect volume.spans() == [(0, fitting)]
}

test "no page is shortened to less than it would hold uncompressed" {
  saved = each(fifty_zeros().0.entries, old_zero_entries)
  var volume = Volume.reopen(4096, 512, 20, saved, block_size: 8)
  _ = volume.write(noise(16 * 512) + zeros(3 * 512) + noise(8 * 512, 2) + zeros(20 * 512))
  expect volume.spans()[3..] == [(50, 8), (58, 8), (66, 10), (76, 20)]

  (thirds, _) = written(Volume.new(4096, 512, 20, block_size: 3), noise(24 * 512))
  expect thirds.spans() == [(0, 8), (8, 8), (16, 8)]
}

test "a page is left as it is if its sectors before the block don't fit by themselves" {
  input = noise(415, 2) + zeros(400 * 64 - 415)
  var aligned = Volume.new(512, 64, 400, block_size: 2), unaligned = Volume.new(512, 64, 400)
  expect aligned.write(input) == unaligned.write(input)
  expect aligned.spans() == [(0, 171)]
}

test "a page ends at a block's start that fits, even if an earlier sector's doesn't" {
  input = noise(400) + zeros(400 * 64 - 400)
  var compressor = Compressor.new(512, 64)
  expect compressor.fill(input).consumed == 276 * 64
  expect compressor.fill(input[..272 * 64]).consumed == 268 * 64

  var (volume, drive) = written(Volume.new(512, 64, 400, block_size: 8), input)
  expect volume.spans() == [(0, 272), (272, 128)]
  expect drive.read(volume, 0, 400) == input
}

// Each record is `account n`, zeros, and then a checksum of those.
fn accounts(count: Size, size: Size, checksum_of: fn([u8]) -> List<u8>) -> List<u8> {
  var all = List<u8>()
  for n in 0..count {
    var record = concat(["account {n}"])
    record.grow_to(size - checksum_of([]).size, 0)
    all.append(record + checksum_of(record))
  }

  all
}

fn own_crc32(bytes: [u8]) -> List<u8> { crc.crc32(0, bytes).le_bytes().list() }

test "a read refuses another page, although its blocks end in their own CRC-32" {
  input = accounts(4, 4096, own_crc32)
  var (first, drive) = written(Volume.new(4096, 512, 16, block_size: 8), input)
  expect summaries(first.entries) == [(0, 16, 0xccce_3aa5), (16, 16, 0xccce_3aa5)]

  volume = each(first, Volume.reopen(4096, 512, 16, first.entries, block_size: 8))
  expect volume.read(0, 8, _ => drive.pages[1]) fails BadPage { number: 0, reason: :wrong_checksum }
  expect drive.read(volume, 0, 8) == input[..4096]
}

// Each page reads as itself, and is refused in place of any other.
fn check_pages_are_told_apart(volume: Volume, drive: Drive, input: [u8]) {
  for number, own in volume.entries {
    for supplied, page in drive.pages {
      if supplied == number {
        expect volume.read(own.first, 1, _ => page) == input.chunk(own.first, volume.sector_size())
      } else {
        expect volume.read(own.first, 1, _ => page) fails BadPage(bad)
          and bad == BadPage { number, reason: :wrong_checksum }
      }
    }
  }
}

test "uncompressed pages are told apart, although their sectors end in a common CRC" {
  input = each(
    accounts(16, 512, own_crc32),
    accounts(16, 512, bytes => crc.crc32c(0, bytes).le_bytes().list()),
    accounts(16, 512, bytes => crc.crc64(0, bytes).le_bytes().list()),
  )

  (volume, drive) = written(Volume.new(4096, 512, 8), input)
  expect drive.pages == [input[..4096].list(), input[4096..].list()]
  if input == accounts(16, 512, own_crc32) {
    expect summaries(volume.entries) == [(0, 8, 0x3eaa_b82b), (8, 8, 0x3eaa_b82b)]
  }

  check_pages_are_told_apart(volume, drive, input)
}

test "pages are told apart, although their sectors cancel CRC-32 and any other CRC at once" (
  polynomial: u64,
  is_compressed: Bool,
) {
  // What ends in its own CRC is a multiple of that CRC's polynomial, and so is a product with it.
  other = crc.Crc64.of(polynomial)
  with_other = concat([[1], other.update_raw(0, [1]).le_bytes()])
  records = accounts(12, 55, own_crc32)
  input = records.chunks(55).list().flat_map(record => carryless_product(record, with_other))
  expect input.chunks(64).all(sector => other.update_raw(0, sector) == 0)

  (volume, drive) = written(Volume.new(256, 64, if is_compressed { 6 } else { 4 }), input)
  expect volume.entries.all(each => each.checksum == volume.entries[0].checksum)
  check_pages_are_told_apart(volume, drive, input)
}

fn carryless_product(a: [u8], b: [u8]) -> List<u8> {
  var product = zeros(a.size + b.size)
  for i in 0..8 * a.size {
    for j in 0..8 * b.size {
      product[(i + j) / 8] ^= ((a[i / 8] >> (i % 8)) & (b[j / 8] >> (j % 8)) & 1) << ((i + j) % 8)
    }
  }

  product
}

// Its three pages hold 20, 20 and 10 sectors.
fn fifty_zeros() -> (Volume, Drive) { written(Volume.new(4096, 512, 20), zeros(50 * 512)) }

test "reopening refuses entries that were made with other sizes" {
  saved = fifty_zeros().0.entries
  (page_size, sector_size) = each((4096, 1024), (8192, 512))
  expect Volume.reopen(page_size, sector_size, 20, saved) fails BadEntry {
    number: 0,
    reason: :wrong_hash,
  }
}

test "reopening refuses a changed count or checksum" {
  var saved = fifty_zeros().0.entries
  saved[2].count = each(9, 11)
  expect Volume.reopen(4096, 512, 20, saved) fails BadEntry { number: 2, reason: :wrong_hash }
  saved[2].count = 0
  expect Volume.reopen(4096, 512, 20, saved) fails BadEntry { number: 2, reason: :empty }
  saved[1].checksum ^= 1
  expect Volume.reopen(4096, 512, 20, saved) fails BadEntry { number: 1, reason: :wrong_hash }
}

// Flips some bits of one of an entry's numbers.
type Damage = first(Size) | count(Size) | checksum(u32) | of_data(u64) | of_entry(u64)

fn damaged(take saved: Entry, damages: [Damage]) -> Entry {
  for damage in damages {
    match damage {
      :first(bits) => saved.first ^= bits % Size.largest()
      :count(bits) => saved.count ^= bits % Size.largest()
      :checksum(bits) => saved.checksum ^= bits
      :of_data(bits) => if edit saved.hashes is some(hashes) { hashes.of_data ^= bits }
      :of_entry(bits) => if edit saved.hashes is some(hashes) { hashes.of_entry ^= bits }
    }
  }

  saved
}

test "reopening names an entry just when something in it has changed" (
  damages: List<Damage>,
  choice: Size,
) {
  sound = written(Volume.new(64, 8, 20), prose(300) + zeros(300)).0.entries
  number = each(choice % sound.size, sound.size - 1)
  var saved = copy sound
  saved[number] = damaged(sound[number], damages)
  if saved == sound {
    expect Volume.reopen(64, 8, 20, saved) succeeds
  } else {
    expect Volume.reopen(64, 8, 20, saved) fails BadEntry(bad) and bad.number == number
  }
}

test "a volume's entries reopen at its own sizes, and at no others" {
  own = each((16, 4), (16, 16), (17, 1), (32, 8))
  saved = written(Volume.new(own.0, own.1, 40), letters).0.entries
  for page_size in 1..=33 {
    for sector_size in 1..=page_size {
      if (page_size, sector_size) == own {
        expect Volume.reopen(page_size, sector_size, 40, saved) succeeds
      } else {
        expect Volume.reopen(page_size, sector_size, 40, saved) fails BadEntry { number: 0, .. }
      }
    }
  }
}

// The hashes are from the xxHash library for C.
test "what a new entry has is just what README.md says" {
  (twenty, ten): (u64, u64) = (0x5ded_cf1a_d67e_bdbc, 0xd339_b6bf_5af4_3c87)
  expect fifty_zeros().0.entries.filter_map(each => each.hashes) == [
    Hashes { of_data: twenty, of_entry: 0xcf62_0e94_33b9_4d29 },
    Hashes { of_data: twenty, of_entry: 0xca08_2c84_1fd3_2c7a },
    Hashes { of_data: ten, of_entry: 0x6812_6ce8_aeb2_be02 },
  ]
}

test "new entries reopen with another limit and block size, and without the last of them" {
  saved = fifty_zeros().0.entries
  expect Volume.reopen(4096, 512, 64, saved, block_size: 4).sector_count() == 50
  expect Volume.reopen(4096, 512, 20, saved[..1]).sector_count() == 20
}

test "a new entry's other faults are named before its hash" {
  var saved = fifty_zeros().0.entries
  (first, count, reason) =
    each((21, 20, EntryFault.gap), (19, 20, :overlap), (20, 9000, :too_large))
  saved[1] = Entry { ..saved[1], first, count }
  expect Volume.reopen(4096, 512, 20, saved) fails BadEntry(bad)
    and bad == BadEntry { number: 1, reason }
}

test "old pages and entries still read, and new ones may follow them" {
  // These were stored before entries had hashes.
  twenty = "edc1010d000000c220fba736c7376000000000000000000040ce01"
  ten = "edc1010d000000c220fba7b6c7070c00000000c83a"
  var drive = Drive {}
  for hex in [twenty, twenty, ten] {
    block = codec.from_hex(hex) else panic("it's hex")
    drive.pages.push(block + zeros(4096 - block.size))
  }

  var volume = Volume.reopen(4096, 512, 20, old_zero_entries)
  expect drive.read(volume, 0, 50) == zeros(50 * 512)
  drive.store(volume.write(zeros(20 * 512)))
  expect volume.entries[..3] == old_zero_entries
  expect summaries(volume.entries[3..]) == [(50, 20, 0x271d_de9a)]

  expect drive.read(Volume.reopen(4096, 512, 20, volume.entries), 0, 70) == zeros(70 * 512)
  expect Volume.reopen(4096, 1024, 20, volume.entries) fails BadEntry {
    number: 3,
    reason: :wrong_hash,
  }
}

test "a read refuses a page that fails its CRC-32, with an old entry or a right hash" {
  held = letters.bytes[..16]
  wrong = each(old_entry(0, 4, 0x943a_c092), small_page(0, held, (0, 4, 0x943a_c092)).entry)
  expect reopened([wrong]).read(0, 1, _ => held) fails BadPage {
    number: 0,
    reason: :wrong_checksum,
  }
}

test "a page that wasn't stored can be kept and stored later, or made again after reopening" {
  (a, b) = (List.filled(4096, u8('a')), List.filled(4096, u8('b')))
  var (volume, drive) = written(Volume.new(4096, 512, 8), a)
  saved = copy volume.entries
  unstored = volume.write(b)
  expect summaries(volume.entries) == [(0, 8, 0x9c99_dc73), (8, 8, 0x41a6_f66b)]

  drive.store(unstored)
  expect drive.read(volume, 0, 16) == a + b

  var again = Volume.reopen(4096, 512, 8, saved)
  expect again.write(b) == unstored

  // Without reopening, the same data lands at later sectors.
  expect summaries(entries_of(volume.write(b))) == [(16, 8, 0x41a6_f66b)]
}
