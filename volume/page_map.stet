// Says which sectors each of a volume's pages holds.

must not panic

import crc
import xxh

// What a page holds. Its checks are of those sectors, and not of the page.
pub data Entry {
  first: Size,
  count: Size,
  checksum: u32,           // The CRC-32 (RFC 1952), which a CRC-32 within the sectors can cancel.
  data_hash: u64? = none,  // The XXH64, which no CRC can. An old entry hasn't one.
}

// The first entry that a map can't have. Its number is that of its page.
pub data BadEntry { number: Size, reason: EntryFault }

pub type EntryFault = gap | overlap | empty | too_large

pub BadEntry is Shown {
  fn text(self) -> Text {
    match @reason {
      :gap => "entry {@number} leaves a gap before its first sector"
      :overlap => "entry {@number} overlaps the one before it"
      :empty => "entry {@number} has no sectors"
      :too_large => "entry {@number} has more sectors than a page can hold"
    }
  }
}

// The entry for a page that holds these sectors.
pub fn entry_for(first: Size, sectors: [u8], sector_size: Size) -> Entry {
  proved require sector_size >= 1
  claim result.first == first and result.count == sectors.size / sector_size
  claim result.data_hash is not none and result.describes(sectors)

  Entry {
    first,
    count: sectors.size / sector_size,
    checksum: crc.crc32(0, sectors),
    data_hash: xxh.xxh64(sectors),
  }
}

// The sectors pass every check that the entry has for them.
pub spec fn Entry.describes(self, sectors: [u8]) -> Bool {
  opaque

  @checksum == crc.crc32_of(0, sectors)
    and (@data_hash is none or @data_hash == xxh.xxh64_spec(sectors, 0))
}

pub fn Entry.matches(self, sectors: [u8]) -> Bool {
  claim result == @describes(sectors)

  @checksum == crc.crc32(0, sectors) and (@data_hash is none or @data_hash == xxh.xxh64(sectors))
}

// The sector after the last one that the page holds.
pub fn Entry.end(self) -> Int { @first + @count }

// The sector after the last one that these pages hold.
pub fn end_of(entries: [Entry]) -> Int {
  if entries.is_empty() { 0 } else { entries[entries.size - 1].end() }
}

// The entries run on from sector 0, each with 1 to `max_count` sectors.
pub spec fn is_sound(entries: [Entry], max_count: Int) -> Bool {
  every number, entry in entries {
    entry.first
        == (if number == 0 { 0 } else { entries[number - 1].first + entries[number - 1].count })
      and 1 <= entry.count <= max_count
  }
}

pub fn validate(entries: [Entry], max_count: i128) fails BadEntry {
  claim succeeds == is_sound(entries, max_count)
  claim if fails BadEntry { number, .. } {
    number < entries.size
      and is_sound(entries[..number], max_count)
      and not is_sound(entries[..number + 1], max_count)
  }

  for number, entry in entries {
    if fault_of(entry, end_of(entries[..number]), max_count) is some(reason) {
      fail BadEntry { number, reason }
    }
  }
}

fn fault_of(entry: Entry, expected_first: Int, max_count: i128) -> EntryFault? {
  if entry.first > expected_first { return :gap }
  if entry.first < expected_first { return :overlap }
  if entry.count == 0 { return :empty }
  if entry.count > max_count { return :too_large }
  none
}

// The number of the page that holds a sector.
pub fn page_with(entries: [Entry], sector: Int) -> Size {
  proved require 0 <= sector < end_of(entries)
  claim result < entries.size and sector < entries[result].end()
  claim result == 0 or entries[result - 1].end() <= sector

  entries.partition_point(entry => entry.end() <= sector)
}

// No page ends after a later one does.
pub proof fn entries_rise(entries: [Entry], max_count: Int, number: Int) {
  require is_sound(entries, max_count), 0 <= number < entries.size
  claim every later in number..entries.size { entries[number].end() <= entries[later].end() }
  decreases entries.size - number

  if number + 1 < entries.size { entries_rise(entries, max_count, number + 1) }
}
