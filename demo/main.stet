// A tiny drive that stores a log in 4 KiB pages, and reads one sector back from the middle.
import fillpage { Compressor }

const page_size = 4096
const sector_size = 512

// A real drive would keep `start` and `consumed` in its page map.
data StoredPage { start: Size, consumed: Size, bytes: List<u8> }

fn store(input: [u8]) -> List<StoredPage> {
  var compressor = Compressor.new(page_size, sector_size), pages = List<StoredPage>(), at = 0
  while at < input.size {
    page = compressor.fill(input[at..])
    Console.print("{page.consumed / sector_size} sectors in {page.used} of {page_size} bytes")
    pages.push(StoredPage { start: at, consumed: page.consumed, bytes: page.bytes })
    at += page.consumed
  }

  pages
}

// A sector is never split between pages, so this only has to decode one.
fn read_sector(pages: [StoredPage], sector: Size) -> List<u8>? {
  start = sector * sector_size
  page = try pages.first_where(page => start < page.start + page.consumed)
  held = fillpage.decode(page_size, page.bytes, page.consumed)
  copy held[start - page.start..][..sector_size]
}

fn main() {
  var log = List<u8>()
  for n in 0..2000 {
    log.extend("request {n} for /photos/{n * n % 97}.jpg took {n * 7 % 40} ms\n")
  }

  // Only whole sectors are consumed, so the last one is padded.
  log.grow_to(log.size.round_up(sector_size), 0)
  pages = store(log)
  Console.print("{pages.size} pages instead of {log.size.ceil_div(page_size)}")

  sector = read_sector(pages, 100) else panic("the log has more sectors than that")
  Console.print("sector 100 has: {sector.lines()[1].utf8_lossy()}")
}
