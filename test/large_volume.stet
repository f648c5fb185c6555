// Runs volumes at sizes where a cost that grew with the map, or with what's waiting, would take
// many minutes.
import fillpage { Volume }
import random

data NoSuchPage {}

fn main() {
  check_volume(page_size: 16, sector_size: 16, limit: 1, pages: 1 << 20)
  for limit in [1 << 17, 1 << 40] {
    check_volume(page_size: 512, sector_size: 512, limit, pages: 1 << 18)
    check_blocks(limit, blocks: 1 << 15)
  }
}

// Writes noise 512 bytes at a time, reopens the volume, and reads it back by sectors and whole.
fn check_volume(page_size: Size, sector_size: Size, limit: Size, pages: Size) {
  var rng = random.new(1)
  input = rng.bytes(pages * page_size)
  var volume = Volume.new(page_size, sector_size, limit)
  drive = write_all(edit volume, input)
  if volume.entries.size != pages { panic("noise should fill each page as it is") }

  volume = Volume.reopen(page_size, sector_size, limit, volume.entries)
  for sector in 0..volume.sector_count() {
    output = volume.read(sector, 1, number => fetch(drive, number))
    if output != input.chunk(sector, sector_size) { panic("a sector didn't read back") }
  }

  whole = volume.read(0, volume.sector_count(), number => fetch(drive, number))
  if whole != input { panic("the volume didn't read back") }
}

// Writes sectors that are a third noise, so that a page has room for two blocks and part of a
// third.
fn check_blocks(limit: Size, blocks: Size) {
  var rng = random.new(1), input = List<u8>()
  for _ in 0..8 * blocks { input.append(rng.bytes(170) + List.filled(342, u8(0))) }
  var volume = Volume.new(4096, 512, limit, block_size: 8)
  drive = write_all(edit volume, input)
  if volume.entries.any(entry => entry.count != 16) { panic("each page should hold two blocks") }

  whole = volume.read(0, volume.sector_count(), number => fetch(drive, number))
  if whole != input { panic("the blocks didn't read back") }
}

fn write_all(edit volume: Volume, input: [u8]) -> List<List<u8>> {
  var drive = List<List<u8>>()
  for piece in input.chunks(512) {
    for page in volume.write(piece) { drive.push(page.bytes) }
  }

  for page in volume.flush() { drive.push(page.bytes) }
  drive
}

fn fetch(drive: [List<u8>], number: Size) -> List<u8> { drive.get(number) else fail NoSuchPage {} }
