// The drive, the helpers and the sample volumes that the tests of a volume share.

import xxh
import ../fillpage { Entry, Hashes, NewPage, Volume }
import ../inputs { zeros }

// Stores a volume's pages, and records which of them the last read asked for.
pub data Drive { pages: List<List<u8>> = [], fetched: List<Size> = [] }

pub data NoSuchPage {}

pub fn Drive.store(edit self, pages: [NewPage]) {
  for page in pages {
    expect page.number == @pages.size
    @pages.push(page.bytes)
  }
}

pub fn Drive.read(edit self, volume: Volume, first: Size, count: Size) -> List<u8> {
  @fetched.clear()
  volume.read(first, count, number => {
    @fetched.push(number)
    @pages.get(number) else fail NoSuchPage {}
  })
}

pub fn written(take volume: Volume, input: [u8]) -> (Volume, Drive) {
  var drive = Drive {}
  drive.store(volume.write(input))
  drive.store(volume.flush())
  (volume, drive)
}

pub fn entries_of(pages: [NewPage]) -> List<Entry> { pages.map(page => page.entry) }

// An entry's first sector, count and CRC-32, for cases that leave its hashes to the slow model.
pub type Summary = (Size, Size, u32)

pub fn summaries(entries: [Entry]) -> List<Summary> {
  entries.map(entry => (entry.first, entry.count, entry.checksum))
}

// An old entry is one that was saved before there were hashes.
pub fn old_entry(first: Size, count: Size, checksum: u32 = 0) -> Entry {
  Entry { first, count, checksum }
}

// An uncompressed page of 16 bytes, with sectors of 4.
pub fn small_page(number: Size, held: [u8], summary: Summary) -> NewPage {
  (first, count, checksum) = summary
  of_data = xxh.xxh64(held)
  numbers = [16, 4, u64(first), u64(count), u64(checksum), of_data]
  of_entry = xxh.xxh64(numbers.flat_map(each => each.le_bytes().list()))
  entry = Entry { first, count, checksum, hashes: Hashes { of_data, of_entry } }
  NewPage { number, entry, bytes: concat([held, zeros(16 - held.size)]) }
}

pub fn reopened(take entries: List<Entry>) -> Volume { Volume.reopen(16, 4, 6, entries) }

pub const letters = "abcdefghijklmnopqrstuvwxyzABCDEF"

pub const letter_pages: List<NewPage> = [
  small_page(0, "abcdefghijklmnop", (0, 4, 0x943a_c093)),
  small_page(1, "qrstuvwxyzABCDEF", (4, 4, 0xdb0f_4900)),
]

pub const old_letter_entries: List<Entry> = [
  old_entry(0, 4, 0x943a_c093),
  old_entry(4, 4, 0xdb0f_4900),
]

// Its three pages hold 20, 20 and 10 sectors.
pub fn fifty_zeros() -> (Volume, Drive) { written(Volume.new(4096, 512, 20), zeros(50 * 512)) }

// The entries of `fifty_zeros`, as they were saved before there were hashes.
pub const old_zero_entries: List<Entry> = [
  old_entry(0, 20, 0x271d_de9a),
  old_entry(20, 20, 0x271d_de9a),
  old_entry(40, 10, 0x6b3c_ce6a),
]
