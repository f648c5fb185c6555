// Volumes that have old entries, which were saved before there were hashes, among new ones.

import codec
import ../fillpage { BadEntry, BadPage, Volume }
import ../inputs { zeros }
import ./samples { Drive, fifty_zeros, old_entry, old_zero_entries, summaries }

test "old pages and entries still read, and new ones may follow them" {
  // These were stored before entries had hashes.
  twenty = "edc1010d000000c220fba736c7376000000000000000000040ce01"
  ten = "edc1010d000000c220fba7b6c7070c00000000c83a"
  var drive = Drive {}
  for hex in [twenty, twenty, ten] {
    block = codec.from_hex(hex) else panic("it's hex")
    drive.pages.push(block + zeros(4096 - block.size))
  }

  var volume = Volume.reopen(4096, 512, 20, old_zero_entries)
  expect drive.read(volume, 0, 50) == zeros(50 * 512)
  drive.store(volume.write(zeros(20 * 512)))
  expect volume.entries[..3] == old_zero_entries
  expect summaries(volume.entries[3..]) == [(50, 20, 0x271d_de9a)]

  expect drive.read(Volume.reopen(4096, 512, 20, volume.entries), 0, 70) == zeros(70 * 512)
  expect Volume.reopen(4096, 1024, 20, volume.entries) fails BadEntry {
    number: 3,
    reason: :wrong_hash,
  }
}

test "an old entry may lie between two new ones" {
  var (before, drive) = fifty_zeros()
  saved = [before.entries[0], old_zero_entries[1], before.entries[2]].list()
  volume = Volume.reopen(4096, 512, 20, saved)
  expect drive.read(volume, 0, 50) == zeros(50 * 512) and drive.fetched == [0, 1, 2]
}

test "an old entry with a changed checksum reopens, and only its own page is refused" {
  var (before, drive) = fifty_zeros()
  saved = [before.entries[0], old_entry(20, 20, 0x271d_de9b), before.entries[2]].list()
  volume = Volume.reopen(4096, 512, 20, saved)
  expect drive.read(volume, 0, 50) fails BadPage { number: 1, reason: :wrong_checksum }
  expect drive.fetched == [0, 1]
  expect drive.read(volume, 40, 10) == zeros(10 * 512) and drive.fetched == [2]
}
