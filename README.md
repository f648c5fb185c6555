# fillpage
A compressor for storage with fixed pages. It fills each page with your sectors until the next doesn't fit, and tells you how much it took. A [volume](#a-volume) also gathers small writes into pages, keeps their map and checksums, and reads any sector back.

Add it to a Stet program with `stet add PATH_TO_THIS_FOLDER storage/fillpage`.

```stet
import storage/fillpage

fn main() {
  var input = List<u8>()
  for n in 0..5000 { input.extend("line {n} of the log\n") }
  input.grow_to(input.size.round_up(512), 0)  // Only whole sectors are consumed.

  var compressor = fillpage.Compressor.new(page_size: 4096, sector_size: 512), at = 0
  while at < input.size {
    page = compressor.fill(input[at..])

    // Store page.bytes, and keep page.consumed in your page map. Decoding needs no other page.
    held = fillpage.decode(4096, page.bytes, page.consumed)
    Console.print("a page of {page.bytes.size} bytes holds {held.size}")
    at += page.consumed
  }
}
```

| Call | What it does |
|-|-|
| `Compressor.new(page_size, sector_size)` | Any sizes will do, if a sector fits in a page. With sectors of 1 byte, a page may end anywhere. |
| `compressor.fill(input)` | Returns a whole page as `bytes`, the input that it `consumed`, and how much of the page is `used` before its padding. It fails if the input has no whole sector. |
| `decode(page_size, page, consumed)` | Returns the input that the page holds. It fails with `WrongPageSize` unless `page` is exactly `page_size` bytes, and then with `Damaged` if it can't be decoded. |
| `compressor.fill_into(input, edit page)`, `decode_into(page_size, page, edit output)` | The same, with your own buffers. `WrongPageSize` leaves `output` alone, but `Damaged` may not. |

If you stream, and a page takes every sector that you gave it, it may have had room for more. A volume waits for more. No page takes more than `max_ratio` (1032) times its size.

demo/main.stet is a tiny drive, which reads one sector back from one page.

## A volume
A volume only grows at its end. It hands you each page once, and you store it, along with its entry.

```stet
import storage/fillpage { Entry, NewPage, Volume }

// This stands for your storage.
data Drive { pages: Map<Size, List<u8>> = Map(), entries: List<Entry> = [] }
data NoSuchPage {}

// Each page is stored before its entry, so that a crash can't leave an entry with no page.
fn Drive.store(edit self, pages: [NewPage]) {
  for page in pages {
    @pages[page.number] = page.bytes
    @entries.push(page.entry)
  }
}

fn main() {
  var drive = Drive {}
  var volume = Volume.new(page_size: 4096, sector_size: 512, limit: 2048), size = 0
  for n in 0..5000 {
    line = "line {n} of the log\n"
    drive.store(volume.write(line))
    size += line.size
  }

  // A flush leaves part of a sector waiting, and a restart would lose that. So pad it first.
  drive.store(volume.write(List.filled(size.round_up(512) - size, u8(0))))
  drive.store(volume.flush())

  // After a restart, the saved entries are all that it needs.
  reopened = Volume.reopen(page_size: 4096, sector_size: 512, limit: 2048, entries: drive.entries)
  bytes = reopened.read(100, 2, number => drive.pages.get(number) else fail NoSuchPage {})
  Console.print("sectors 100 and 101 hold: {bytes.utf8_lossy()}")
}
```

| Call | What it does |
|-|-|
| `Volume.new(page_size, sector_size, limit, block_size)` | Opens an empty volume. `limit` is the most sectors that a new page may hold, and can't be below the number that fit uncompressed. You can leave out [`block_size`](#blocks). |
| `volume.write(bytes)` | Adds the bytes to those that are waiting, and makes pages for as long as `limit` whole sectors are. Each has its `number`, `entry` and `bytes`. |
| `volume.flush()` | Makes pages until no whole sector is waiting. The last may have had room for more. |
| `volume.entries` | Each page's `first` sector, its `count` of sectors, their CRC-32 as `checksum`, and two `hashes`. See [What you save](#what-you-save). |
| `volume.sector_count()` | How many whole sectors there are, in pages or waiting. |
| `volume.read(first, count, fetch)` | Returns those sectors, whether they're in pages or waiting. It calls `fetch(number)` for each page that it needs. It fails with `OutOfRange`, or with a `BadPage` that has the page's `number` and a `reason`: `not_supplied` if your fetch failed, `wrong_size`, `damaged` or `wrong_checksum`. |
| `Volume.reopen(page_size, sector_size, limit, entries, block_size)` | Carries on from your saved entries, and fetches nothing. Give it the same two sizes as before. The limit and the block size may differ. It fails with a `BadEntry` that has the first bad one's `number` and a `reason`: `gap`, `overlap`, `empty`, `too_large`, or else `wrong_hash` if it has changed or was made with other sizes. |

Up to `limit` sectors wait in memory, and a restart loses them. Reading one sector decodes its whole page, which may hold that many too.

**Flushing every sector takes a page for each,** since a flush leaves no whole sector waiting. At 4096/512, that's eight times the pages of plain storage.

### What you save
For each page, save its bytes and then the five numbers of its entry. They're worked out in the same way on every machine and in every run.

| Field | Type | What it is |
|-|-|-|
| `first` | `Size` | The number of the page's first sector. |
| `count` | `Size` | How many sectors it holds. |
| `checksum` | `u32` | The CRC-32 (RFC 1952) of those sectors, as you wrote them. |
| `hashes.of_data` | `u64` | The XXH64 of the same bytes, with a seed of 0. It isn't a CRC, so no CRC in your data can cancel it. |
| `hashes.of_entry` | `u64` | The XXH64, with a seed of 0, of 48 bytes: the page size, the sector size, `first`, `count`, `checksum` and `hashes.of_data`, each as 8 bytes, low byte first. |

A read checks `checksum` and `of_data` against all that a page holds, even for one sector, and fails with `wrong_checksum` if either differs. Reopening checks `of_entry`. The two sizes can't be worked out from it, so keep those too. This is the entry for 20 sectors of zeros at 4096/512:

```stet
hashes = fillpage.Hashes { of_data: 0x5ded_cf1a_d67e_bdbc, of_entry: 0xcf62_0e94_33b9_4d29 }
entry = fillpage.Entry { first: 0, count: 20, checksum: 0x271d_de9a, hashes }
```

**Old entries,** which have just three numbers, still open and read, and may come before or after new ones. Load one with no `hashes`. A new entry that you save or load without its hashes counts as old, with no warning. An old entry misses these:
- If each of your sectors or blocks ends in its own CRC-32, all pages that hold the same number of whole ones have the same checksum. A read then won't notice if you supply one of those pages in place of another.
- Reopening can't tell that it was made with other sizes, or that its checksum has changed. If it's the last entry, its count can change unnoticed too, which renumbers every later sector.

**What a new entry can miss.**
- A wrong page or a changed entry can match by chance. Each hash has 64 bits, so that's far rarer than once in four billion.
- It's no defense against tampering, since anyone can make data that has a given CRC-32 and XXH64.
- It doesn't notice a change that leaves the data as it was, such as one in the padding, or damage to your bytes before you wrote them.
- Lost last entries look like a crash before they were saved, so the rest open as a shorter volume.
- It doesn't say which volume it's from. A page from another of the same sizes passes if it comes with its own entry, and that has the right sectors.

### If storing a page fails
**A page counts as written once it's handed out.** The volume doesn't know whether you stored it, so if you just write its data again, that lands at later sectors. Say that at 4096/512, with a limit of 8, you've stored page 0, which has 4096 bytes of `a`. Writing 4096 of `b` gives page 1, for sectors 8 to 15, and storing that fails. You can recover in either of two ways:
- **Keep the page,** and store it and its entry before any later one. All 16 sectors then read back.
- **Reopen from the entries that you saved,** here just entry 0, and write the `b`s again. You get the same page 1 and entry. Reopening loses what was waiting too, so write all of your data again from the reopened volume's `sector_count()` on.

### Blocks
If you read in blocks of several sectors, a block that lies across two pages takes two fetches and two decodes. To avoid that, give the size of your blocks, in sectors:

```stet
var volume = Volume.new(page_size: 4096, sector_size: 512, limit: 2048, block_size: 8)

// The entries don't have the block size, so give it again. It's 1 if you don't.
reopened = Volume.reopen(4096, 512, 2048, volume.entries, block_size: 8)
```

Both fail with `BadBlockSize` unless it's from 1 to the number of sectors that fit in a page uncompressed. Blocks are always counted from the volume's sector 0. A page that would end partway through one ends at its start instead, and the sectors that it gives up wait for the next page.

**What it costs.** A page gives up less than a block, so the cost is highest where a page has room for just under two. Data that compresses that far saves nothing, and takes nearly twice the pages that it would without blocks. These are for 32 MB of each kind, with the sizes above:

| Input | Pages with blocks of 1 | With blocks of 8 | More pages | Of 8192 blocks, those across two pages |
|-|-:|-:|-:|-:|
| Source text | 1937 | 2199 | 14% | 1686 → 0 |
| JSON logs | 1565 | 1639 | 5% | 1359 → 0 |
| Database pages | 4707 | 7929 | 68% | 3993 → 0 |
| Executables | 3306 | 4512 | 36% | 2865 → 0 |
| Already compressed | 8186 | 8192 | 0.1% | 6467 → 0 |

Writing took about 1.2 times as long for text and logs, and 1.6 to 1.9 times for the database. To try a file of your own, build with `stet build bench/volume.stet -o tmp/volume`, and run `tmp/volume FILE --block 8`.

**When a block can still take two fetches.**
- You flushed partway through it. A flush leaves no whole sector waiting, so its last page isn't shortened. Each further flush within the block can add a fetch.
- Ending at its start would have left the page with less than it holds uncompressed, which no page does. So after a flush at sector 50, random bytes give pages that end at 58, 66 and so on. Every block is then split, until a page has room to reach the next block's start, or you flush at one. To make that rare, flush between blocks, choose a block size that divides the number of sectors that fit uncompressed, and keep the limit at least a block above that number.
- The page's sectors before it don't fit by themselves. That's rare, but fewer sectors can compress to a few more bits.
- It was written with another block size. Old pages are read wherever they end.

## A page
A page has no header, so data that doesn't compress loses nothing. If `consumed` is at most the page's size, the page has those bytes as they are. Otherwise it has one block of raw DEFLATE (RFC 1951), which zlib can read too. Zeros fill the rest. Only a volume's entries have checks, so with `decode` a damaged page, or the wrong `consumed`, may give wrong bytes and not a failure.

The input is matched once, into literals and copies. A count of their symbols gives the block's exact size in bits, code table included, without writing it. The compressor moves the end of the block forward or back from one sector boundary to another, trimming the copy that crosses it, until it has one that fits while the next doesn't. On text with 512-byte sectors, that takes up to about four prices, and only the block that it settles on is written. Input that's already compressed is usually shown not to fit from its statistics, and isn't matched at all.

A repeated pattern of a few short runs, such as stripes, blank records or a square wave, takes about the pages that zlib at level 6 needs. Of some thousands of generated patterns, with samples of up to 16 bytes, none took twice as many. The matcher finds such a pattern by a deeper search, once in 61 copies, which leaves two limits:
- A pattern that's interrupted, or gives way to another, may have to be found again each time. If that happens every few KiB, it took up to 2.7 times zlib's pages.
- That search only keeps a repeat of 258 bytes or more. So it doesn't help records whose runs are mixed with bytes that change more often than that, which took up to 2.3 times.

The decoder reads a block at five places at once. A careful reader, which takes one token at a time, then reads the block's end and names any damage.

## Speed
To try a file of your own, build with `stet build src/measure/main.stet -o tmp/measure`, and run `tmp/measure FILE --page 4096 --sector 512`. These are for those sizes and 32 MB of each kind, on one core of a 2.7 GHz Xeon. Plain storage takes 8192 pages.

| Input | Pages | Fills at | Decodes at |
|-|-:|-:|-:|
| Source text | 2318 | 150 MB/s | 860 MB/s |
| JSON logs | 1565 | 215 MB/s | 1.4 GB/s |
| Database pages | 4707 | 115 MB/s | 470 MB/s |
| Executables | 3264 | 130 MB/s | 580 MB/s |
| Small files, padded to 4 KiB | 1025 | 300 MB/s | 1.3 GB/s |
| Already compressed | 8168 | 500 MB/s | 4.5 GB/s |
| Zeros | 8 | 3.7 GB/s | 5.3 GB/s |

On source text, manuals and an executable, it took at most 3% more pages than zlib at level 6 did when it recompressed in a binary search for each page, at under 10 MB/s.

To time a whole drive, make an image of all those kinds with `bench/make_image.py IMAGE FOLDER…`, build with `stet build bench/main.stet -o tmp/bench`, and run `tmp/bench IMAGE`. It fills 4 KiB and 16 KiB pages, and decodes each page three times in shuffled order, which takes about 9 s for 512 MB.

A compressor holds about 320 KB for 4 KiB pages, and 410 KB for 16 KiB pages. Input that compresses very well takes more, since its literals and copies can come to 32 times the page's size. Filling also uses up to about 80 KB of stack. `decode_into` uses about 50 KB of stack, and no heap.

A volume also copies each byte as it arrives, and moves it at most once more on average. To time that, build with `stet build bench/volume.stet -o tmp/volume`, and run `tmp/volume FILE --limit 2048`. With the sizes above, writing 512 bytes at a time took this many times as long as filling, checksumming and hashing it all at once:

| Limit | JSON logs | Already compressed | Zeros |
|-|-:|-:|-:|
| 2048 (1 MiB) | 1.05 | 1.1 | 1.25 |
| 131,072 (64 MiB), or 2^40 | 1.05 | 1.2 | 1.85 |

With a large limit, the waiting bytes don't fit in the cache, and they need new memory. When the system was slow to supply that, zeros took 4 times as long. Besides its compressor, a volume holds its entries, and up to twice the limit's worth of bytes, which a flush frees. With a million pages, a read finds its page in about a microsecond.

## What's proved
These hold for every call of `fill` and `fill_into` that returns a page, whatever the compressor did before:
- **The page decodes to exactly the input that it consumed,** by `decode` or `decode_into`, whatever your buffers held.
- It's exactly the page size, and has only zeros after `used`. A compressed page has a whole block of DEFLATE, with no symbol that the format forbids.
- It consumes a whole number of sectors: at least one, and no more than it was given.
- It holds every sector that plain storage would have held.
- **It's full:** the input has no further sector, or the page has no room for the next one, compressed as this package does it. How well it compresses is only tested. Now and then a page could hold several more sectors, although it can't hold one more.

Filling fails just when the input has no whole sector. No input can make filling panic or loop forever, and no page, however damaged, can do that to decoding. What `decode` returns has the size that was claimed, and `decode_into` doesn't allocate. **Both fail with `WrongPageSize` just when the buffer isn't the page size that you gave,** and your output is then left alone.

These hold for a volume, with any block size:
- **With its pages intact, a read gives exactly what you wrote,** after any mix of writes, flushes and reopenings. You have to reopen with the same page and sector sizes and all the entries, and what was waiting is lost.
- **Whatever your fetch supplies,** a read gives bytes from a page only if its data has its entry's size, its CRC-32 and, with a new entry, its XXH64, and takes them from the right place in that data. Wrong data can still match: see [What you save](#what-you-save).
- A read fetches only pages that hold some of its sectors, once each and in order. It's refused just when it ends past the last whole sector, and then it fetches nothing.
- New pages are numbered in order, have entries with both hashes, and hold no more than the limit. A write leaves less than the limit's worth waiting, and a flush less than a sector.
- Every page but a flush's last holds at least as many sectors as fit uncompressed.
- A page ends where one of your blocks starts, unless it's a flush's last, or ending there would leave it with fewer sectors than fit uncompressed, or with sectors that compress to more than a page. That's proved of the step that makes each page. That a write never treats its page as a flush's last is only tested.
- A page takes all the whole sectors that are waiting, up to the limit, or is full in the sense above. It may then give up less than a block, to end where one starts.
- Opening and reopening succeed just when the sizes, the limit and the block size are allowed, and the entries run on from sector 0, with none that's empty, is too large for any page, or fails its own hash. A volume's own entries always pass at its own sizes. What that hash covers is only tested.
- A write fails only if it would pass 2^56 sectors, and then it changes nothing.
- No call can panic or loop forever, unless your fetch does.

The proofs suppose that memory doesn't run out, and rely on the claims of Stet's own libraries. `fill_into` checks on each call that your page has the compressor's page size, and panics if it hasn't.

The claims are in fillpage.stet, volume.stet, volume/read.stet and proved.stet, and volume/history.stet and volume/page_map.stet have the terms for a volume's. deflate/rfc.stet says what a block of DEFLATE is: the writer is proved to write one, and the decoder to read any. Most of the lemmas are in deflate/proofs/. Proving from scratch takes about a minute on four cores, and so does `stet add`, since it proves that nothing can panic.

## What's only tested
- **Other programs can read a page.** The proofs go by deflate/rfc.stet, which shares the format's constants with the code, so a misreading of the RFC could be in both. Tests decode pages with a slow reader that shares nothing with them, and whole files with zlib.
- **The compression is good.** A matcher that found no repeats, or codes that were longer than they need be, would still give pages that are full in the sense above. Tests compare code lengths with the textbook's, and the number of pages with zlib's. They also check that tables, repeated files and patterns of runs, which are built to a known size, fit in a page that's a tenth larger. A slower matcher could fit more.
- **`used` is just where a compressed page's block ends.** The claims of `fill` and `fill_into` say only that zeros follow it.
- **The matcher's shortcuts change no page.** Tests compare pages byte for byte with those of a plain compressor, in deflate/plain.tests. A change to what a page holds has to be made there too.
- **The same input gives the same page,** whatever the compressor did before.
- **Which damaged pages are refused, and why.** The decoder accepts the same ones as the slow reader, and names the same damage as its careful reader does alone.
- **A volume's pages are the ones that `fill` makes, or those cut back to a block's start, however you cut your data into writes.** With blocks of 1 they're just `fill`'s, and so is the page that can take a flush's last whole sector. Tests compare them with those of a slow volume, in volume/model.tests, and with those of other cuts.
- **The hashes tell pages apart, and catch a changed entry or other sizes.** The odds rest on XXH64. Tests swap pages whose sectors cancel generated CRCs, flip bits in each of an entry's numbers, reopen at other sizes, and compare hashes with those of the C library.
- **Pages and entries from before there were hashes still read.** A test has some of their bytes.
- **Which page or entry a volume's failure names, and its reason,** and the order in which opening checks its arguments.
