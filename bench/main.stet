// Times filling and decoding a drive's image, which make_image.py can make.
import cli
import fillpage { Compressor }
import io
import random

const decode_rounds = 3

// Fills pages of two sizes from an image, and decodes them in shuffled order.
data Options { image: cli.File }

Options is cli.Cli { image as "IMAGE" }

data Extent { page: Size, start: Size, consumed: Size }

fn main() -> u8 {
  options = cli.read<Options>("bench") catch e { return cli.report(e) }
  image = io.read(options.image.path())
  if image.size % 4096 != 0 { panic("the image has to be whole sectors of 4 KiB") }

  // Writing to all of the memory first keeps page faults out of the times.
  var drive = List.filled(image.size.round_up(16_384), u8(1))
  total = run(image, 4096, 512, edit drive) + run(image, 16_384, 4096, edit drive)
  Log.line("{total.ms()} ms in all")
  0
}

fn run(image: [u8], page_size: Size, sector_size: Size, edit drive: [u8]) -> Duration {
  start = Clock.monotonic()
  var compressor = Compressor.new(page_size, sector_size), extents = List<Extent>(), at = 0
  while at < image.size {
    fill = compressor.fill_into(image[at..], edit drive.chunk(extents.size, page_size))
    extents.push(Extent { page: extents.size, start: at, consumed: fill.consumed })
    at += fill.consumed
  }

  filling = Clock.monotonic() - start
  var output = List.filled(extents.map(extent => extent.consumed).max() else 0, u8(1))
  var rng = random.new(1)
  decode_start = Clock.monotonic()
  for _ in 0..decode_rounds {
    rng.shuffle(edit extents)
    for extent in extents {
      fillpage.decode_into(
        page_size,
        drive.chunk(extent.page, page_size),
        edit output[..extent.consumed],
      )
    }
  }

  decoding = Clock.monotonic() - decode_start
  for extent in extents {
    held = fillpage.decode(page_size, drive.chunk(extent.page, page_size), extent.consumed)
    if held != image[extent.start..][..extent.consumed] {
      panic("a page didn't decode to its input")
    }
  }

  // Two builds that give the same pages print the same line.
  Console.print("{extents.size} pages of {page_size}: {digest(drive[..extents.size * page_size])}")
  Log.line("filled in {filling.ms()} ms, decoded in {decoding.ms()} ms")
  filling + decoding
}

fn digest(bytes: [u8]) -> Text {
  var hash = u64(0)
  for at in 0..bytes.size by 8 {
    hash = (hash.rotate_left(23) ^ bytes.load_le64(at)) *% 0x9e37_79b9_7f4a_7c15
  }

  hash.hex(16)
}
