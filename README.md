# fillpage
A compressor for storage with fixed pages. It fills each page with as many of your sectors as will fit, and tells you how much it took.

Add it to a Stet program with `stet add PATH_TO_THIS_FOLDER storage/fillpage`.

```stet
import storage/fillpage

fn main() {
  var input = List<u8>()
  for n in 0..5000 { input.extend("line {n} of the log\n") }
  input.grow_to(input.size.round_up(512), 0)  // Only whole sectors are consumed.

  var compressor = fillpage.Compressor.new(page_size: 4096, sector_size: 512), at = 0
  while at < input.size {
    page = compressor.fill(input[at..])

    // Store page.bytes, and keep page.consumed in your page map. Decoding needs just those two.
    held = fillpage.decode(page.bytes, page.consumed)
    Console.print("a page of {page.bytes.size} bytes holds {held.size}")
    at += page.consumed
  }
}
```

| Call | What it does |
|-|-|
| `Compressor.new(page_size, sector_size)` | Any sizes will do, if a sector fits in a page. With sectors of 1 byte, a page may end anywhere. |
| `compressor.fill(input)` | Returns a whole page as `bytes`, the input that it `consumed`, and how much of the page is `used` before its padding. It fails if the input has no whole sector. |
| `decode(page, consumed)` | Returns the input that the page holds, or fails with `Damaged`. |
| `compressor.fill_into(input, edit page)`, `decode_into(page, edit output)` | The same, with your own buffers. |

If you stream, and a page takes every sector that you gave it, it may have had room for more. No page takes more than `max_ratio` (1032) times its size.

demo/main.stet is a tiny drive, which reads one sector back from one page.

## A page
A page has no header, so data that doesn't compress loses nothing. If `consumed` is at most the page's size, the page has those bytes as they are. Otherwise it has one block of raw DEFLATE (RFC 1951), which zlib can read too. Zeros fill the rest. There's no checksum, so a damaged page, or the wrong `consumed`, may give wrong bytes and not a failure.

The input is matched once, into literals and copies. A count of their symbols gives the block's exact size in bits, code table included, without writing it. The compressor moves the end of the block forward or back from one sector boundary to another, trimming the copy that crosses it, until it has one that fits while the next doesn't. On text with 512-byte sectors, that takes up to about four prices, and only the block that it settles on is written.

## Speed
To try a file of your own, build with `stet build src/measure/main.stet -o tmp/measure`, and run `tmp/measure FILE --page 4096 --sector 512`. These are for those sizes, on one core of a 2.7 GHz Xeon. The last column is zlib at level 6, recompressing in a binary search for each page, at under 10 MB/s.

| Input | Plain pages | Pages | Fills at | Decodes at | zlib's pages |
|-|-:|-:|-:|-:|-:|
| Python source, 10 MB | 2481 | 693 | 125 MB/s | 580 MB/s | 683 |
| Changelogs and manuals, 9 MB | 2212 | 823 | 100 MB/s | 450 MB/s | 819 |
| An executable, 7 MB | 1668 | 731 | 90 MB/s | 390 MB/s | 723 |
| Random bytes, 20 MB | 4883 | 4883 | 140 MB/s | 8 GB/s | |
| Zeros, 200 MB | 48829 | 48 | 1.4 GB/s | 4 GB/s | |

## What's proved
These hold for every call of `fill` and `fill_into` that returns a page:
- The page is exactly the page size, and has only zeros after `used`.
- It consumes a whole number of sectors: at least one, and no more than it was given.
- It holds every sector that plain storage would have held.
- If it holds no more than its own size, it decodes to exactly the input that it consumed.

Filling fails just when the input has no whole sector. No page, however damaged, can make decoding panic or loop forever, and what `decode` returns has the size that was claimed.

## What's only tested or checked
- **A compressed page decodes to the input that it consumed.** This is tested on generated input, with this decoder and with a slow one written from the RFC, and on whole files with zlib.
- **A block takes exactly the bits that it was priced at,** so it isn't cut off by the end of the page. This is checked on every call, which would panic otherwise, and tested. That filling never panics, and always ends, is only tested.
- **A page is full.** Tests price the next sector from scratch, and expect it not to fit. That's with the repeats that this matcher finds, and a slower one could fit a little more.
- **A page doesn't depend on earlier ones,** and the decoder accepts the same damaged pages as the slow one.
