// Compares a volume with a slow one that follows the rules word for word.

import xxh
import ../deflate/plain
import ../fillpage { Compressor, Entry, Hashes, NewPage, OutOfRange, Volume }
import ../inputs { Piece, noise, prose, rows, zeros }

// It keeps all that was written, of which the first `paged` bytes are in pages.
data Model {
  page_size: Size,
  sector_size: Size,
  limit: Size,
  block_size: Size = 1,
  written: List<u8> = [],
  paged: Size = 0,
  pages: List<NewPage> = [],
}

fn Model.waiting_sectors(self) -> Size { (@written.size - @paged) / @sector_size }

// Makes the pages of a write or a flush, each with a new compressor.
fn Model.make_pages(edit self, is_flush: Bool) -> List<NewPage> {
  least = if is_flush { 1 } else { @limit }
  before = @pages.size
  while @waiting_sectors() >= least {
    input = @written[@paged..][..min(@waiting_sectors(), @limit) * @sector_size]
    var compressor = Compressor.new(@page_size, @sector_size)
    full = compressor.fill(input)
    takes_last = is_flush and full.consumed / @sector_size == @waiting_sectors()
    if not takes_last and @stopped_at_block(input, full.consumed) is some(shorter) {
      @add_page(shorter.bytes, shorter.consumed)
    } else {
      @add_page(full.bytes, full.consumed)
    }
  }

  copy @pages[before..]
}

// A page that would stop partway through a block stops at that block's start, where it can.
fn Model.stopped_at_block(self, input: [u8], consumed: Size) -> plain.Page? {
  var size: Int = consumed
  while (@paged + size) % (@block_size * @sector_size) != 0 { size -= @sector_size }
  plain_holds_more = size + @sector_size <= min(input.size, @page_size)
  if size == consumed or plain_holds_more { return none }
  plain.fill_exactly(input, size, @page_size)
}

fn Model.add_page(edit self, bytes: [u8], consumed: Size) {
  (first, count) = (@paged / @sector_size, consumed / @sector_size)
  held = @written[@paged..][..consumed]
  (checksum, of_data) = (slow_crc(held), xxh.xxh64(held, 0))

  var numbers = List<u8>()
  for number in [@page_size, @sector_size, first, count, Int(checksum)] {
    numbers.put_le64(u64(number))
  }

  numbers.put_le64(of_data)

  hashes = Hashes { of_data, of_entry: xxh.xxh64(numbers, 0) }
  entry = Entry { first, count, checksum, hashes }
  @pages.push(NewPage { number: @pages.size, entry, bytes })
  @paged += consumed
}

fn slow_crc(bytes: [u8]) -> u32 {
  var register: u32 = 0xffff_ffff
  for byte in bytes {
    register ^= byte
    for _ in 0..8 { register = (register >> 1) ^ ((register & 1) * 0xedb8_8320) }
  }

  ~register
}

fn check_read(volume: Volume, model: Model, first: Size, count: Size) {
  if (first + count) * model.sector_size > model.written.size {
    expect volume.read(first, count, _ => panic("a refused read fetched")) fails OutOfRange { .. }
    return
  }

  var fetched = List<Size>()
  output = volume.read(first, count, number => {
    fetched.push(number)
    model.pages[number].bytes
  })

  expect output == model.written[first * model.sector_size..][..count * model.sector_size]
  holding = model.pages.filter(
    page => max(first, page.entry.first) < min(first + count, page.entry.first + page.entry.count)
  )
  expect fetched == holding.map(page => page.number)
}

type PageSize = Int where 1 <= it <= 100
type Step = write(Piece) | flush | reopen(u8, u8) | read(u16, u16)
type Steps = List<Step> where it.size <= 24

test "any mix of calls agrees with the model" (
  steps: Steps,
  page_size: PageSize,
  sector: u8,
  spare: u8,
  block: u8,
) {
  sector_size = 1 + Int(sector) % page_size
  fitting = page_size / sector_size
  block_size = each(1, 1 + Int(block) % fitting)
  var model = Model { page_size, sector_size, limit: fitting + spare, block_size }
  var volume = Volume.new(page_size, sector_size, model.limit, block_size)
  for step in steps {
    match step {
      :write(piece) => {
        bytes = inputs.joined([piece]).first_items(40 * page_size).list()
        model.written.extend(bytes)
        expect volume.write(bytes) == model.make_pages(is_flush: false)
      }
      :flush => expect volume.flush() == model.make_pages(is_flush: true)
      :reopen(new_spare, new_block) => {
        model.limit = fitting + new_spare
        model.block_size = 1 + Int(new_block) % fitting
        model.written.truncate(model.paged)
        volume =
          Volume.reopen(page_size, sector_size, model.limit, volume.entries, model.block_size)
      }
      :read(a, b) => {
        ends = [Int(a), Int(b)].map(each => each % (model.written.size / sector_size + 2)).sorted()
        check_read(volume, model, ends[0], ends[1] - ends[0])
      }
    }

    expect volume.entries == model.pages.map(page => page.entry)
    expect volume.sector_count() == model.written.size / sector_size
  }

  check_read(volume, model, 0, volume.sector_count())
}

type Pieces = List<Piece> where it.size <= 12

test "how the data is cut into writes changes no page" (
  pieces: Pieces,
  cuts: List<(u8, Bool)>,
  page_size: PageSize,
  sector: u8,
  spare: u8,
  block: u8,
) {
  input = prose(500) + inputs.joined(pieces)
  sector_size = 1 + Int(sector) % page_size
  fitting = page_size / sector_size
  var whole = Volume.new(page_size, sector_size, fitting + spare, each(1, 1 + Int(block) % fitting))
  var cut = copy whole, pages = List<NewPage>(), flushed = 0, at = 0
  for (size, should_flush) in cuts {
    piece = input[at..].first_items(size)
    pages.append(cut.write(piece))
    at += piece.size
    if should_flush {
      expect pages.take() == whole.write(input[flushed..at])
      expect cut.flush() == whole.flush()
      flushed = at
    }
  }

  for byte in input[at..] { pages.append(cut.write([byte])) }
  expect pages == whole.write(input[flushed..])
  expect cut.flush() == whole.flush()
}

test "part of a sector has no effect on the pages of a flush" {
  input = prose(1000)
  for size in 400..1000 by 3 {
    var model = Model { page_size: 400, sector_size: 8, limit: 200, written: input[..size] }
    var volume = Volume.new(400, 8, 200)
    expect volume.write(model.written).is_empty()
    expect volume.flush() == model.make_pages(is_flush: true)
  }
}

test "a drive's data agrees with the model, with blocks of every size" {
  input = prose(20_000) + noise(9000) + zeros(30_000) + rows(20_000)
  (sector_size, limit) = each((128, 9), (128, 20), (128, 100), (130, 30))
  for block_size in 1..=1024 / sector_size {
    var model = Model { page_size: 1024, sector_size, limit, block_size }
    var volume = Volume.new(1024, sector_size, limit, block_size)
    for piece in input.chunks(17_000) {
      model.written.extend(piece)
      expect volume.write(piece) == model.make_pages(is_flush: false)
      expect volume.flush() == model.make_pages(is_flush: true)
    }

    check_read(volume, model, 0, volume.sector_count())
  }
}
