import random

fn noise(size: Size, seed: Int = 1) -> List<u8> {
  var rng = random.new(seed)
  rng.bytes(size)
}

test "a sector has to fit in a page" {
  expect Compressor.new(4096, 0) fails BadSizes { page_size: 4096, sector_size: 0 }
  expect Compressor.new(512, 513) fails BadSizes { page_size: 512, sector_size: 513 }
  expect Compressor.new(0, 0) fails BadSizes { .. }
  expect Compressor.new(1, 1) succeeds
}

test "random bytes fill a page just as plain storage would" {
  input = noise(9000)
  var compressor = Compressor.new(4096, each(1, 512, 4096))
  page = compressor.fill(input)
  expect page == Page { bytes: copy input[..4096], consumed: 4096, used: 4096 }
  expect decode(page.bytes, page.consumed) == input[..4096]
}

test "sectors that don't divide the page leave zeros at its end" {
  input = noise(9000)
  var compressor = Compressor.new(4096, 520), page = List.filled(4096, u8(0xff))
  expect compressor.fill_into(input, edit page) == Fill { consumed: 3640, used: 3640 }
  expect page[..3640] == input[..3640] and page[3640..].all(byte => byte == 0)
}

test "part of a sector is never consumed" {
  var compressor = Compressor.new(16, 4)
  expect compressor.fill("abcdefghij").consumed == 8
  expect compressor.fill("ij") fails NoWholeSector { input_size: 2, sector_size: 4 }
  expect compressor.fill("") fails NoWholeSector { input_size: 0, sector_size: 4 }
}
