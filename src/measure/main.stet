// Fills pages from a file, checks that each one decodes, and says how full they are and how long
// that took.
import cli
import fillpage { Compressor, Fill }
import io

// Measures how a file fills pages.
data Options {
  file: cli.File,
  page: Size = 4096,   // bytes in a page
  sector: Size = 512,  // bytes in a sector
  out: cli.File?,      // save each page here, after its consumed size as 8 little-endian bytes
}

Options is cli.Cli { file as "FILE" }

fn main() -> u8 {
  options = cli.read<Options>("measure") catch e { return cli.report(e) }
  var compressor = Compressor.new(options.page, options.sector)
  var input = io.read(options.file.path())
  input.grow_to(input.size.round_up(options.sector), 0)

  // No page holds less than plain storage, so this is enough. Writing to all of the memory first
  // keeps page faults out of the times.
  most_pages = input.size.ceil_div(options.page / options.sector * options.sector)
  var pages = List.filled(most_pages * options.page, u8(1)), output = List.filled(input.size, u8(1))
  var fills = List<Fill>(), at = 0
  start = Clock.monotonic()
  while at < input.size {
    fill = compressor.fill_into(input[at..], edit pages.chunk(fills.size, options.page))
    fills.push(fill)
    at += fill.consumed
  }

  filled = Clock.monotonic()
  at = 0
  for number, fill in fills {
    fillpage.decode_into(
      options.page,
      pages.chunk(number, options.page),
      edit output[at..at + fill.consumed],
    )
    at += fill.consumed
  }

  decoded = Clock.monotonic()
  if output != input { panic("the pages didn't decode to the input") }
  if options.out is some(out) { io.save(out.path(), image(pages, options.page, fills)) }

  padding = fills.sum(fill => options.page - fill.used)
  Console.print("{input.size} bytes in {fills.size} pages, with {padding} bytes of padding")
  Console.print(
    "filled at {speed(input.size, filled - start)}, decoded at {speed(input.size, decoded - filled)}"
  )

  0
}

fn image(pages: [u8], page_size: Size, fills: [Fill]) -> List<u8> {
  var bytes = List<u8>()
  for number, fill in fills {
    bytes.put_le64(u64(fill.consumed))
    bytes.extend(pages.chunk(number, page_size))
  }

  bytes
}

fn speed(bytes: Size, time: Duration) -> Text {
  if time.micros() == 0 { "a speed too high to measure" } else { "{bytes / time.micros()} MB/s" }
}
