# fillpage
A compressor for storage with fixed pages. It fills each page with your sectors until the next doesn't fit, and tells you how much it took.

Add it to a Stet program with `stet add PATH_TO_THIS_FOLDER storage/fillpage`.

```stet
import storage/fillpage

fn main() {
  var input = List<u8>()
  for n in 0..5000 { input.extend("line {n} of the log\n") }
  input.grow_to(input.size.round_up(512), 0)  // Only whole sectors are consumed.

  var compressor = fillpage.Compressor.new(page_size: 4096, sector_size: 512), at = 0
  while at < input.size {
    page = compressor.fill(input[at..])

    // Store page.bytes, and keep page.consumed in your page map. Decoding needs just those two.
    held = fillpage.decode(page.bytes, page.consumed)
    Console.print("a page of {page.bytes.size} bytes holds {held.size}")
    at += page.consumed
  }
}
```

| Call | What it does |
|-|-|
| `Compressor.new(page_size, sector_size)` | Any sizes will do, if a sector fits in a page. With sectors of 1 byte, a page may end anywhere. |
| `compressor.fill(input)` | Returns a whole page as `bytes`, the input that it `consumed`, and how much of the page is `used` before its padding. It fails if the input has no whole sector. |
| `decode(page, consumed)` | Returns the input that the page holds, or fails with `Damaged`. |
| `compressor.fill_into(input, edit page)`, `decode_into(page, edit output)` | The same, with your own buffers. |

If you stream, and a page takes every sector that you gave it, it may have had room for more. No page takes more than `max_ratio` (1032) times its size.

demo/main.stet is a tiny drive, which reads one sector back from one page.

## A page
A page has no header, so data that doesn't compress loses nothing. If `consumed` is at most the page's size, the page has those bytes as they are. Otherwise it has one block of raw DEFLATE (RFC 1951), which zlib can read too. Zeros fill the rest. There's no checksum, so a damaged page, or the wrong `consumed`, may give wrong bytes and not a failure.

The input is matched once, into literals and copies. A count of their symbols gives the block's exact size in bits, code table included, without writing it. The compressor moves the end of the block forward or back from one sector boundary to another, trimming the copy that crosses it, until it has one that fits while the next doesn't. On text with 512-byte sectors, that takes up to about four prices, and only the block that it settles on is written. Input that's already compressed is usually shown not to fit from its statistics, and isn't matched at all.

The decoder reads a block at five places at once. A careful reader, which takes one token at a time, then reads the block's end and names any damage.

## Speed
To try a file of your own, build with `stet build src/measure/main.stet -o tmp/measure`, and run `tmp/measure FILE --page 4096 --sector 512`. These are for those sizes and 32 MB of each kind, on one core of a 2.7 GHz Xeon. Plain storage takes 8192 pages.

| Input | Pages | Fills at | Decodes at |
|-|-:|-:|-:|
| Source text | 2318 | 150 MB/s | 860 MB/s |
| JSON logs | 1565 | 215 MB/s | 1.4 GB/s |
| Database pages | 4707 | 115 MB/s | 470 MB/s |
| Executables | 3264 | 130 MB/s | 580 MB/s |
| Small files, padded to 4 KiB | 1025 | 300 MB/s | 1.3 GB/s |
| Already compressed | 8168 | 500 MB/s | 4.5 GB/s |
| Zeros | 8 | 3.7 GB/s | 5.3 GB/s |

On source text, manuals and an executable, it took at most 3% more pages than zlib at level 6 did when it recompressed in a binary search for each page, at under 10 MB/s.

To time a whole drive, make an image of all those kinds with `bench/make_image.py IMAGE FOLDER…`, build with `stet build bench/main.stet -o tmp/bench`, and run `tmp/bench IMAGE`. It fills 4 KiB and 16 KiB pages, and decodes each page three times in shuffled order, which takes about 9 s for 512 MB.

A compressor holds about 320 KB for 4 KiB pages, and 410 KB for 16 KiB pages. Input that compresses very well takes more, since its literals and copies can come to 32 times the page's size. Filling also uses up to about 80 KB of stack. `decode_into` uses about 50 KB of stack, and no heap.

## What's proved
These hold for every call of `fill` and `fill_into` that returns a page, whatever the compressor did before:
- **The page decodes to exactly the input that it consumed,** by `decode` or `decode_into`, whatever your buffers held.
- It's exactly the page size, and has only zeros after `used`. A compressed page has its whole block, which takes exactly the bits that it was priced at, and has no symbol that DEFLATE forbids.
- It consumes a whole number of sectors: at least one, and no more than it was given.
- It holds every sector that plain storage would have held.
- **It's full,** for one of three reasons. The input has no further sector. Or the block with one more sector, made from the repeats that the matcher found, was priced and is too large. Or that input was judged from its statistics, and then no block that a page can have would fit it, whatever its repeats and codes. That's about the next sector only. Now and then a page could hold several more although it can't hold one more (NOTES.md has the figures).

Filling fails just when the input has no whole sector. No input can make filling panic or loop forever, and no page, however damaged, can do that to decoding. What `decode` returns has the size that was claimed, and `decode_into` doesn't allocate.

The proofs suppose that memory doesn't run out, and rely on the claims of Stet's own libraries. `fill_into` checks on each call that your page has the compressor's page size, and panics if it hasn't.

The claims are in fillpage.stet and proved.stet. deflate/rfc.stet says what a block is: the writer is proved to write one, and the decoder to read any. Most of the lemmas are in deflate/proofs/. Proving from scratch takes about a minute on four cores, and so does `stet add`, since it proves that nothing can panic.

## What's only tested
- **Other programs can read a page.** The proofs go by deflate/rfc.stet, which shares the format's constants with the code, so a misreading of the RFC could be in both. Tests decode pages with a slow reader that shares nothing with them, and whole files with zlib.
- **The compression is good.** A matcher that found no repeats, or codes that were longer than they need be, would still give pages that are full in the sense above. Tests compare code lengths with the textbook's, and the number of pages with zlib's. They also check that tables and repeated files, which are built to a known size, fit in a page that's a tenth larger. A slower matcher could fit more.
- **`used` is just where a compressed page's block ends.** The claims of `fill` and `fill_into` say only that zeros follow it.
- **The matcher's shortcuts change no page.** Tests compare pages byte for byte with those of a plain compressor, in deflate/plain.tests. A change to what a page holds has to be made there too.
- **The same input gives the same page,** whatever the compressor did before.
- **Which damaged pages are refused, and why.** The decoder accepts the same ones as the slow reader, and names the same damage as its careful reader does alone.
