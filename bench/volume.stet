// Times small writes to a volume against filling, checksumming and hashing a whole file at once.
import cli
import crc
import fillpage { Compressor, Entry, Volume }
import io
import xxh

const page_size = 4096
const sector_size = 512

// Writes a file to a volume, one sector at a time.
data Options {
  file: cli.File,
  limit: Size = 2048,  // the most sectors in a page
  block: Size = 1,     // the sectors in a block
}

Options is cli.Cli { file as "FILE" }

fn main() -> u8 {
  options = cli.read<Options>("volume") catch e { return cli.report(e) }
  input = io.read(options.file.path())
  expected = timed("at once", () => fill_at_once(input, options.limit))
  entries = timed("in writes", () => write_in_pieces(input, options.limit, 1))
  if entries.map(entry => (entry.checksum, entry.hashes?.of_data)) != expected {
    panic("the two ways gave different pages")
  }

  if options.block != 1 {
    aligned = timed("with blocks", () => write_in_pieces(input, options.limit, options.block))
    (before, after) = (split_blocks(entries, options.block), split_blocks(aligned, options.block))
    Console.print("blocks that take two fetches: {after}, against {before} with no block size")
  }

  0
}

fn split_blocks(entries: [Entry], block_size: Size) -> Size {
  entries.count(entry => entry.first % block_size != 0)
}

fn timed<T: Owned, E>(name: Str, run: fn() -> List<T> fails E) -> List<T> {
  start = Clock.monotonic()
  pages = run()
  Console.print("{name}: {pages.size} pages in {(Clock.monotonic() - start).ms()} ms")
  pages
}

fn fill_at_once(input: [u8], limit: Size) -> List<(u32, u64?)> {
  var compressor = Compressor.new(page_size, sector_size)
  var checks = List<(u32, u64?)>()
  var rest = input
  while rest.size >= sector_size {
    page = compressor.fill(rest[..min(rest.size / sector_size, limit) * sector_size])
    checks.push((crc.crc32(0, rest[..page.consumed]), xxh.xxh64(rest[..page.consumed])))
    rest = rest[page.consumed..]
  }

  checks
}

fn write_in_pieces(input: [u8], limit: Size, block_size: Size) -> List<Entry> {
  var volume = Volume.new(page_size, sector_size, limit, block_size)
  for piece in input.chunks(sector_size) { _ = volume.write(piece) }
  _ = volume.flush()
  volume.entries
}
