import ./deflate/model
import ./deflate/plain
import ./deflate/samples { copy_of, literal_of, plan_for }
import ./deflate/token { Distance, Token }
import ./inputs {
  Piece, echoes, noise, prose, records, repeated, rows, short_runs, speckled, versions, zeros,
}

test "a sector has to fit in a page" {
  expect Compressor.new(4096, 0) fails BadSizes { page_size: 4096, sector_size: 0 }
  expect Compressor.new(512, 513) fails BadSizes { page_size: 512, sector_size: 513 }
  expect Compressor.new(0, 0) fails BadSizes { .. }
  expect Compressor.new(1, 1) succeeds
}

test "random bytes fill a page just as plain storage would" {
  input = noise(9000)
  var compressor = Compressor.new(4096, each(1, 512, 4096))
  page = compressor.fill(input)
  expect page == Page { bytes: copy input[..4096], consumed: 4096, used: 4096 }
  expect decode(4096, page.bytes, page.consumed) == input[..4096]
}

test "sectors that don't divide the page leave zeros at its end" {
  input = noise(9000)
  var compressor = Compressor.new(4096, 520), page = List.filled(4096, u8(0xff))
  expect compressor.fill_into(input, edit page) == Fill { consumed: 3640, used: 3640 }
  expect page[..3640] == input[..3640] and page[3640..].all(byte => byte == 0)
}

test "part of a sector is never consumed" {
  var compressor = Compressor.new(16, 4)
  expect compressor.fill("abcdefghij").consumed == 8
  expect compressor.fill("ij") fails NoWholeSector { input_size: 2, sector_size: 4 }
  expect compressor.fill("") fails NoWholeSector { input_size: 0, sector_size: 4 }
}

test "a page is compressed only if it then holds another sector" {
  input = repeated(4608, "a")
  var compressor = Compressor.new(4096, 512)
  expect compressor.fill(input[..each(4096, 4607)])
    == Page { bytes: copy input[..4096], consumed: 4096, used: 4096 }
  expect compressor.fill(input) is Page { consumed: 4608, used: 22, .. }
}

test "the count says whether a page is compressed, and only one last block is read" {
  var page = concat([[0x4b, 0x4c, 0xc4, 0x04, 0, 0], List.filled(10, each(u8(0), 0xff))])
  expect decode(16, page, 20) == repeated(20, "a")
  expect decode(16, page, 16) == page
  expect decode(16, page, 0).is_empty()

  (not_last, stored): (u8, u8) = (0x4a, 0x49)
  page[0] = each(not_last, stored)
  expect decode(16, page, 20) fails :bad_header
}

type PageSize = Int where 1 <= it <= 300
type Pieces = List<Piece> where it.size <= 24

// Fills pages until no whole sector is left, and checks each of them against the spec.
fn check_pages(input: [u8], page_size: Size, sector_size: Size) -> List<Page> {
  var compressor = Compressor.new(page_size, sector_size), pages = List<Page>(), at = 0
  while input.size - at >= sector_size {
    page = compressor.fill(input[at..])
    expect page.bytes.size == page_size and page.bytes[page.used..].all(byte => byte == 0)
    expect page.consumed % sector_size == 0
    expect page.consumed + sector_size > min(page_size, input.size - at)

    held = input[at..at + page.consumed]
    expect decode(page_size, page.bytes, page.consumed) == held
    if page.consumed > page_size {
      block = model.inflate(page.bytes)
      expect block.output == held and block.bits.ceil_div(8) == page.used
    }

    at += page.consumed
    pages.push(page)
  }

  pages
}

test "every page keeps the rules" (pieces: Pieces, page_size: PageSize, sector: u8) {
  _ = check_pages(inputs.joined(pieces), page_size, 1 + Int(sector) % page_size)
}

test "every page keeps the rules when it may end at any byte" (
  pieces: Pieces,
  page_size: PageSize,
) {
  _ = check_pages(inputs.joined(pieces), page_size, 1)
}

test "the smallest pages" {
  input = zeros(600) + prose(200)
  for page_size in 1..=12 {
    for sector_size in [1, page_size] { _ = check_pages(input, page_size, sector_size) }
  }
}

test "a drive's pages, with data of every kind" {
  input = prose(30_000) + noise(9000) + zeros(90_000) + prose(9000, 2)
  _ = check_pages(input, each(512, 4096, 16_384), each(1, 500, 512))
}

test "text leaves at most two bytes of padding, and a page holds more than twice its size" {
  pages = check_pages(prose(100_000), 4096, 1)
  for page in pages[..pages.size - 1] { expect page.used >= 4094 and page.consumed > 8192 }
}

test "zeros come close to the format's limit, with the last copy trimmed to a sector" {
  pages = check_pages(zeros(600_000), 512, 512)
  expect pages[0].consumed > 495 * max_ratio
}

test "a page doesn't depend on what the compressor did before" {
  var compressor = Compressor.new(4096, 512)
  input = prose(20_000)
  first = compressor.fill(input)
  _ = compressor.fill(each(prose(20_000, 2), noise(5000), List.filled(90_000, u8(1))))
  expect compressor.fill(input) == first
}

test "a compressed page refuses the wrong size" {
  var compressor = Compressor.new(512, 1)
  page = compressor.fill(prose(5000))
  wrong = each(513, page.consumed - 1, page.consumed + 1, 512 * max_ratio + 1, 1 << 55)
  expect decode(512, page.bytes, wrong) fails :wrong_size
}

test "a page with more of the drive after it, or a byte short, is refused" {
  input = each(List.filled(8192, u8('a')), noise(4096))
  var compressor = Compressor.new(4096, 512), output = noise(input.size, 2)
  drive = compressor.fill(input).bytes + zeros(4096)
  for buffer_size in [8192, 4097, 4095, 0] {
    expected = WrongPageSize { buffer_size, page_size: 4096 }
    buffer = drive[..buffer_size]
    expect decode(4096, buffer, input.size) fails WrongPageSize(fault) and fault == expected
    expect decode_into(4096, buffer, edit output) fails WrongPageSize(fault) and fault == expected
    expect output == noise(input.size, 2)
  }

  expect decode(4096, drive[..4096], input.size) == input
  decode_into(4096, drive[..4096], edit output)
  expect output == input
}

test "a buffer's size is checked before the count" {
  expect decode(4096, noise(4097), each(0, 1 << 55)) fails WrongPageSize { .. }
}

fn check_against_plain(input: [u8], page_size: Size, sector_size: Size) {
  var compressor = Compressor.new(page_size, sector_size), at = 0
  while input.size - at >= sector_size {
    page = compressor.fill(input[at..])
    expected = plain.fill(input[at..], page_size, sector_size)
    expect page == Page { bytes: expected.bytes, consumed: expected.consumed, used: expected.used }
    at += page.consumed
  }
}

test "generated input gives the plain compressor's pages" (
  pieces: Pieces,
  page_size: PageSize,
  sector: u8,
) {
  input = inputs.joined(pieces).first_items(20 * page_size + 3000).list()
  check_against_plain(input, 20 + page_size, 1 + Int(sector) % page_size)
}

const real_text: [u8] = embed "deflate/plain.tests"

test "a drive's data gives the plain compressor's pages" {
  input = each(
    real_text.list() + rows(40_000),
    noise(21_000) + prose(30_000),
    noise(3600) + prose(900) + noise(14_000, 2) + rows(9000),
    echoes(300_000),
  )

  (page_size, sector_size) = each((4096, 512), (16_384, 4096), (3000, 1))
  check_against_plain(input, page_size, sector_size)
}

test "noise with many short copies fills a page, though it looks compressed" {
  expect check_pages(speckled(20_480, 3, 9), 16_384, 4096).map(page => page.consumed) == [20_480]
}

test "noise that only just fits, or only just doesn't, gives the plain compressor's pages" {
  (page_size, sector_size) = each((4096, 512), (16_384, 4096))
  for period in 6..=20 {
    check_against_plain(speckled(page_size + sector_size, 3, period), page_size, sector_size)
  }
}

test "a page that's filled and decoded in place doesn't depend on what the buffers held" (
  pieces: Pieces,
  page_size: PageSize,
  junk: u8,
) {
  input = prose(3 * page_size) + inputs.joined(pieces)
  var compressor = Compressor.new(page_size, 1), page = List.filled(page_size, junk)
  fill = compressor.fill_into(input, edit page)
  expect compressor.fill(input) == Page { bytes: page, consumed: fill.consumed, used: fill.used }

  var output = noise(fill.consumed, junk)
  decode_into(page_size, page, edit output)
  expect output == input[..fill.consumed]
}

test "a table that follows a compressed file fits in the same page" {
  input = noise(4096, 2) + records(32_768, 16, 4)
  expect check_pages(input, 16_384, 4096).map(page => page.consumed) == [input.size]
}

// The bytes that the input takes as a block whose copies are all from this far back. It needs no
// matcher, so it's a size that's known to be enough.
fn known_size(input: [u8], distance: Distance) -> Size {
  var tokens = List<Token>(), at = 0
  while at < input.size {
    next = input[at..].first_items(258)
    size = if at < distance { 0 } else { next.common_prefix(input[at - distance..]).size }
    tokens.append(if size >= 3 { copy_of(size, distance) } else { literal_of(input[at]) })
    at += if size >= 3 { size } else { 1 }
  }

  plan_for(tokens).bits.ceil_div(8)
}

// A page that's a tenth larger than that has to hold all of the input. The margin is for copies
// that are longer by chance but cost more, which zlib takes too.
fn check_finds_repeats(input: [u8], distance: Distance) {
  var compressor = Compressor.new(known_size(input, distance) * 11 / 10, 1)
  expect compressor.fill(input).consumed == input.size
}

test "records of any size are found to repeat, wherever the noise before them ends" {
  record_size = each(8..=64)
  for noise_size in [0, 500, 2000].list() + List.filled_by(16, i => 4096 + i) {
    for key_size in [4, record_size / 2, record_size - 4] {
      table = records(12_000, record_size, key_size, noise_size)
      check_finds_repeats(noise(noise_size, 9) + table, record_size)
    }
  }
}

test "many copies of one file fit in one page" {
  var input = List<u8>()
  for _ in 0..100 { input.extend(prose(16_384)) }
  expect check_pages(input, 20_480, 4096).map(page => page.consumed) == [input.size]
}

test "a file of any size is found to repeat, whatever it holds and wherever it was changed" {
  size = each(100, 258, 300, 1000, 3000, 4096, 8192, 20_000, 32_767, 32_768)
  file = each(prose(size), noise(size), rows(size), prose(size / 2) + zeros(size - size / 2))
  check_finds_repeats(versions(600_000, file, each(0, size / 2000)), size)
}

test "a MiB of two short runs that take turns fits in one page" {
  input = repeated(1 << 20, List.filled(16, u8(255)) + zeros(16))
  expect check_pages(input, 4096, 512).map(page => page.consumed) == [input.size]
}

test "two runs of any short size are found to repeat" {
  size = each(1..=130)
  check_finds_repeats(repeated(200_000, List.filled(size, u8(255)) + zeros(size)), 2 * size)
}

test "any few short runs are found to repeat, wherever in the page they start" {
  set_time_limit(120s)
  seed = each(0..200)
  pattern = short_runs(seed)
  for before in [[], prose(300 + seed, seed), noise(seed, seed)] {
    check_finds_repeats(before + repeated(400_000, pattern), pattern.size)
  }
}
