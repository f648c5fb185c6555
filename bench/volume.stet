// Times small writes to a volume against filling and checksumming a whole file at once.
import cli
import crc
import fillpage { Compressor, Volume }
import io

const page_size = 4096
const sector_size = 512

// Writes a file to a volume, one sector at a time.
data Options {
  file: cli.File,
  limit: Size = 2048,  // the most sectors in a page
}

Options is cli.Cli { file as "FILE" }

fn main() -> u8 {
  options = cli.read<Options>("volume") catch e { return cli.report(e) }
  input = io.read(options.file.path())
  expected = timed("at once", () => fill_at_once(input, options.limit))
  checksums = timed("in writes", () => write_in_pieces(input, options.limit))
  if checksums != expected { panic("the two ways gave different pages") }
  0
}

fn timed<E>(name: Str, run: fn() -> List<u32> fails E) -> List<u32> {
  start = Clock.monotonic()
  checksums = run()
  Console.print("{name}: {checksums.size} pages in {(Clock.monotonic() - start).ms()} ms")
  checksums
}

fn fill_at_once(input: [u8], limit: Size) -> List<u32> {
  var compressor = Compressor.new(page_size, sector_size), checksums = List<u32>(), rest = input
  while rest.size >= sector_size {
    page = compressor.fill(rest[..min(rest.size / sector_size, limit) * sector_size])
    checksums.push(crc.crc32(0, rest[..page.consumed]))
    rest = rest[page.consumed..]
  }

  checksums
}

fn write_in_pieces(input: [u8], limit: Size) -> List<u32> {
  var volume = Volume.new(page_size, sector_size, limit)
  for piece in input.chunks(sector_size) { _ = volume.write(piece) }
  _ = volume.flush()
  volume.entries.map(entry => entry.checksum)
}
