// Volumes that have old entries, which were saved before there were hashes, among new ones.

import codec
import ../fillpage { BadEntry, Volume }
import ../inputs { zeros }
import ./samples { Drive, old_zero_entries, summaries }

test "old pages and entries still read, and new ones may follow them" {
  // These were stored before entries had hashes.
  twenty = "edc1010d000000c220fba736c7376000000000000000000040ce01"
  ten = "edc1010d000000c220fba7b6c7070c00000000c83a"
  var drive = Drive {}
  for hex in [twenty, twenty, ten] {
    block = codec.from_hex(hex) else panic("it's hex")
    drive.pages.push(block + zeros(4096 - block.size))
  }

  var volume = Volume.reopen(4096, 512, 20, old_zero_entries)
  expect drive.read(volume, 0, 50) == zeros(50 * 512)
  drive.store(volume.write(zeros(20 * 512)))
  expect volume.entries[..3] == old_zero_entries
  expect summaries(volume.entries[3..]) == [(50, 20, 0x271d_de9a)]

  expect drive.read(Volume.reopen(4096, 512, 20, volume.entries), 0, 70) == zeros(70 * 512)
  expect Volume.reopen(4096, 1024, 20, volume.entries) fails BadEntry {
    number: 3,
    reason: :wrong_hash,
  }
}
