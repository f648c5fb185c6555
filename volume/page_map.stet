// Says which sectors each of a volume's pages holds.

must not panic

import crc
import xxh
import ../deflate/format { max_ratio }

// What a page holds. The checksum is the CRC-32 (RFC 1952) of those sectors, and not of the page.
// An old entry has no hashes.
pub data Entry { first: Size, count: Size, checksum: u32, hashes: Hashes? = none }

// Callers save these, so how they're worked out must never change.
pub data Hashes {
  of_data: u64,   // The XXH64 of the sectors, which no CRC within them can cancel.
  of_entry: u64,  // The XXH64 of the volume's two sizes and the entry's other numbers.
}

// The first entry that a map can't have. Its number is that of its page.
pub data BadEntry { number: Size, reason: EntryFault }

pub type EntryFault = gap | overlap | empty | too_large | wrong_hash

pub BadEntry is Shown {
  fn text(self) -> Text {
    match @reason {
      :gap => "entry {@number} leaves a gap before its first sector"
      :overlap => "entry {@number} overlaps the one before it"
      :empty => "entry {@number} has no sectors"
      :too_large => "entry {@number} has more sectors than a page can hold"
      :wrong_hash => "entry {@number} has changed, or was made with another page or sector size"
    }
  }
}

// The entry for a page that holds these sectors.
pub fn entry_for(first: Size, sectors: [u8], page_size: Size, sector_size: Size) -> Entry {
  proved require sector_size >= 1
  claim result.first == first and result.count == sectors.size / sector_size
  claim result.hashes is not none
  claim result.describes(sectors) and result.is_intact(page_size, sector_size)

  count = sectors.size / sector_size
  checksum = crc.crc32(0, sectors)
  of_data = xxh.xxh64(sectors)
  of_entry = own_hash(page_size, sector_size, first, count, checksum, of_data)
  Entry { first, count, checksum, hashes: Hashes { of_data, of_entry } }
}

fn own_hash(
  page_size: Size,
  sector_size: Size,
  first: Size,
  count: Size,
  checksum: u32,
  of_data: u64,
) -> u64 {
  numbers = [u64(page_size), u64(sector_size), u64(first), u64(count), u64(checksum), of_data]
  var bytes = [u8(0); 48]
  for i, number in numbers { bytes.store_le64(8 * i, number) }
  xxh.xxh64(bytes)
}

// The sectors pass every check that the entry has for them.
pub spec fn Entry.describes(self, sectors: [u8]) -> Bool {
  opaque

  @checksum == crc.crc32_of(0, sectors)
    and if @hashes is some(hashes) { hashes.of_data == xxh.xxh64_spec(sectors, 0) }
}

pub fn Entry.matches(self, sectors: [u8]) -> Bool {
  claim result == @describes(sectors)

  if @hashes is some(hashes) and hashes.of_data != xxh.xxh64(sectors) { return false }
  @checksum == crc.crc32(0, sectors)
}

// The entry passes its own check at these sizes. An old one has none to fail.
pub fn Entry.is_intact(self, page_size: Size, sector_size: Size) -> Bool {
  hashes = @hashes else return true
  hashes.of_entry == own_hash(page_size, sector_size, @first, @count, @checksum, hashes.of_data)
}

// The sector after the last one that the page holds.
pub fn Entry.end(self) -> Int { @first + @count }

// The sector after the last one that these pages hold.
pub fn end_of(entries: [Entry]) -> Int {
  if entries.is_empty() { 0 } else { entries[entries.size - 1].end() }
}

// The entries run on from sector 0, and each is intact, with at least one sector and no more than a
// page can hold.
pub spec fn is_sound(entries: [Entry], page_size: Size, sector_size: Size) -> Bool {
  every number, entry in entries {
    entry.first
        == (if number == 0 { 0 } else { entries[number - 1].first + entries[number - 1].count })
      and entry.count >= 1
      and entry.count * sector_size <= max_ratio * page_size
      and entry.is_intact(page_size, sector_size)
  }
}

pub fn validate(entries: [Entry], page_size: Size, sector_size: Size) fails BadEntry {
  claim succeeds == is_sound(entries, page_size, sector_size)
  claim if fails BadEntry { number, .. } {
    number < entries.size
      and is_sound(entries[..number], page_size, sector_size)
      and not is_sound(entries[..number + 1], page_size, sector_size)
  }

  for number, entry in entries {
    if fault_of(entry, end_of(entries[..number]), page_size, sector_size) is some(reason) {
      fail BadEntry { number, reason }
    }
  }
}

// The first reason to refuse the entry. The hash comes last, as it says least about the fault.
fn fault_of(entry: Entry, expected_first: Int, page_size: Size, sector_size: Size) -> EntryFault? {
  if entry.first > expected_first { return :gap }
  if entry.first < expected_first { return :overlap }
  if entry.count == 0 { return :empty }
  if i128(entry.count) * sector_size > i128(page_size) * max_ratio { return :too_large }
  if not entry.is_intact(page_size, sector_size) { return :wrong_hash }
  none
}

// The number of the page that holds a sector.
pub fn page_with(entries: [Entry], sector: Int) -> Size {
  proved require 0 <= sector < end_of(entries)
  claim result < entries.size and sector < entries[result].end()
  claim result == 0 or entries[result - 1].end() <= sector

  entries.partition_point(entry => entry.end() <= sector)
}

// No page ends after a later one does.
pub proof fn entries_rise(entries: [Entry], page_size: Size, sector_size: Size, number: Int) {
  require is_sound(entries, page_size, sector_size), 0 <= number < entries.size
  claim every later in number..entries.size { entries[number].end() <= entries[later].end() }
  decreases entries.size - number

  if number + 1 < entries.size { entries_rise(entries, page_size, sector_size, number + 1) }
}
