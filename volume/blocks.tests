// Where a volume's pages end when it has a block size.

import ../fillpage { Compressor, Volume, decode }
import ../inputs { noise, prose, zeros }
import ./samples { Drive, Summary, fifty_zeros, old_zero_entries, summaries, written }

fn Volume.spans(self) -> List<(Size, Size)> { @entries.map(each => (each.first, each.count)) }

test "pages end where blocks start, counting from sector 0 after a flush too" {
  var volume = Volume.new(4096, 512, 20, block_size: 8), drive = Drive {}
  drive.store(volume.write(zeros(50 * 512)))
  expect summaries(volume.entries) == [(0, 16, 0xd8f4_9994), (16, 16, 0xd8f4_9994)]
  drive.store(volume.flush())
  expect summaries(volume.entries[2..]) == [(32, 18, 0xcbf8_6111)]
  expect drive.read(volume, 16, 8) == zeros(4096) and drive.fetched == [1]

  drive.store(volume.write(zeros(20 * 512)))
  expect summaries(volume.entries[3..]) == [(50, 14, 0x3091_37d4)]
  expect drive.read(volume, 64, 6) == zeros(3072) and drive.fetched.is_empty()
  drive.store(volume.flush())
  expect summaries(volume.entries[4..]) == [(64, 6, 0x67e6_c984)]
  expect drive.read(volume, 48, 8) == zeros(4096) and drive.fetched == [2, 3]
}

test "a shortened page still comes with the sector that completes the limit's worth" {
  var volume = Volume.new(4096, 512, 20, block_size: 8)
  for sectors in 1..=50 {
    expect volume.write(zeros(512)).size == if sectors is 20 | 36 { 1 } else { 0 }
  }
}

test "with blocks of 1, or none given, no page is shortened" {
  empty = each(
    Volume.new(4096, 512, 20),
    Volume.new(4096, 512, 20, block_size: 1),
    Volume.reopen(4096, 512, 20, []),
  )
  expected: List<Summary> = [(0, 20, 0x271d_de9a), (20, 20, 0x271d_de9a), (40, 10, 0x6b3c_ce6a)]
  var volume = copy empty, drive = Drive {}
  drive.store(volume.write(zeros(50 * 512)))
  expect summaries(volume.entries) == expected[..2]
  drive.store(volume.flush())
  expect summaries(volume.entries) == expected
  expect drive.read(volume, 16, 8) == zeros(4096) and drive.fetched == [0, 1]
}

test "a flush shortens the pages before its last" {
  input = zeros(12 * 512) + noise(20 * 512)
  expect written(Volume.new(4096, 512, 64), input).0.spans() == [(0, 19), (19, 8), (27, 5)]

  var (volume, drive) = written(Volume.new(4096, 512, 64, block_size: 8), input)
  expect volume.spans() == [(0, 16), (16, 8), (24, 8)]
  expect decode(4096, drive.pages[0], 8192) == input[..8192]
  for block, number in [0, 0, 1, 2] {
    expect drive.read(volume, 8 * block, 8) == input.chunk(block, 4096)
      and drive.fetched == [number]
  }
}

test "a page that's shortened to what fits uncompressed is stored that way" {
  (sector_size, fitting) = each((512, 8), (520, 7))
  input = prose((fitting + 2) * sector_size)
  var volume = Volume.new(4096, sector_size, fitting + 2, block_size: fitting)
  held = input[..fitting * sector_size]
  expect volume.write(input).map(page => page.bytes) == [concat([held, zeros(4096 - held.size)])]
  expect volume.spans() == [(0, fitting)]
}

test "no page is shortened to less than it would hold uncompressed" {
  saved = each(fifty_zeros().0.entries, old_zero_entries)
  var volume = Volume.reopen(4096, 512, 20, saved, block_size: 8)
  _ = volume.write(noise(16 * 512) + zeros(3 * 512) + noise(8 * 512, 2) + zeros(20 * 512))
  expect volume.spans()[3..] == [(50, 8), (58, 8), (66, 10), (76, 20)]

  (thirds, _) = written(Volume.new(4096, 512, 20, block_size: 3), noise(24 * 512))
  expect thirds.spans() == [(0, 8), (8, 8), (16, 8)]
}

test "a page is left as it is if its sectors before the block don't fit by themselves" {
  input = noise(415, 2) + zeros(400 * 64 - 415)
  var aligned = Volume.new(512, 64, 400, block_size: 2), unaligned = Volume.new(512, 64, 400)
  expect aligned.write(input) == unaligned.write(input)
  expect aligned.spans() == [(0, 171)]
}

test "a page ends at a block's start that fits, even if an earlier sector's doesn't" {
  input = noise(400) + zeros(400 * 64 - 400)
  var compressor = Compressor.new(512, 64)
  expect compressor.fill(input).consumed == 276 * 64
  expect compressor.fill(input[..272 * 64]).consumed == 268 * 64

  var (volume, drive) = written(Volume.new(512, 64, 400, block_size: 8), input)
  expect volume.spans() == [(0, 272), (272, 128)]
  expect drive.read(volume, 0, 400) == input
}
