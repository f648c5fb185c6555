# fillpage
fillpage is a Stet package that compresses data for storage with fixed pages, such as a drive. On such storage, compressed data that spills over by one byte wastes nearly a page. So this package starts from the page's size, and fills each page with your sectors until the next one doesn't fit. Each page decodes by itself, and none holds less than it would have held uncompressed.

## A volume or single pages?
**Use a volume** if you append data and want to read any sector back later. It gathers small writes into pages, keeps a map of them, and checks each page that it reads. It only grows at its end.

**Use [single pages](#single-pages)** if you keep your own map and checksums, or need to replace pages. Nothing then checks a page's data for you.

Either way, you store the pages yourself, since the package never touches a disk.

## Try it
Make a program, and add the package to it. Adding it takes about a minute, because Stet proves that it can't panic.

```sh
stet new example tool empty
cd example
stet add PATH_TO_THIS_FOLDER storage/fillpage
```

Put this in src/main.stet. It writes a log to a volume, reopens the volume, and reads a sector back.

```stet
import storage/fillpage { Entry, NewPage, Volume }

// This stands for your storage.
data Drive { pages: Map<Size, List<u8>> = Map(), entries: List<Entry> = [] }
data NoSuchPage {}

// Each page is stored before its entry, so that a crash can't leave an entry with no page.
fn Drive.store(edit self, pages: [NewPage]) {
  for page in pages {
    @pages[page.number] = page.bytes
    @entries.push(page.entry)
  }
}

fn main() {
  var drive = Drive {}
  var volume = Volume.new(page_size: 4096, sector_size: 512, limit: 2048), size = 0
  for n in 0..5000 {
    line = "line {n} of the log\n"
    drive.store(volume.write(line))
    size += line.size
  }

  // A flush leaves part of a sector waiting, and a restart would lose that. So pad it first.
  drive.store(volume.write(List.filled(size.round_up(512) - size, u8(0))))
  drive.store(volume.flush())
  Console.print("{volume.sector_count()} sectors are in {drive.pages.size} pages")

  // After a restart, it needs the same two sizes and the saved entries.
  reopened = Volume.reopen(page_size: 4096, sector_size: 512, limit: 2048, entries: drive.entries)
  sector = reopened.read(100, 1, number => drive.pages.get(number) else fail NoSuchPage {})
  Console.print("sector 100 has: {sector.lines()[1].utf8_lossy()}")
}
```

`stet run` then prints:

```text
203 sectors are in 3 pages
sector 100 has: line 2491 of the log
```

## What's proved
These hold for single pages, whatever the compressor did before:
- **A page decodes to exactly the input that it consumed.** It's exactly the page size, and has only zeros after the bytes that it used.
- It holds a whole number of sectors, and every sector that plain storage would have held. Filling fails just when the input has no whole sector.
- It's full: either the input has no further sector, or the next one doesn't fit when it's compressed as this package does it.
- Decoding refuses a buffer that isn't the page size, and leaves your output alone.

These hold for a volume:
- **With its pages intact, a read gives exactly what you wrote,** after any mix of writes, flushes and reopenings. You have to reopen with the same two sizes and all the entries, and what was waiting is lost.
- **A read gives no bytes from a page that doesn't match its entry** in size, in CRC-32 and, unless the entry is old, in hash.
- A read fetches only pages that hold some of its sectors, once each and in order. It's out of range just when it ends past the last whole sector, and then it fetches nothing.
- New pages are numbered in order, have entries with both hashes, and hold no more than the limit. A write leaves less than the limit's worth waiting, and a flush leaves less than a sector.
- A page is full, or takes all the whole sectors that are waiting, up to the limit. It may then give up less than a [block](#blocks), to end where one starts. Every page but a flush's last holds at least as many sectors as fit uncompressed.
- A page ends where a block starts, unless it's a flush's last, or its sectors before that block are fewer than fit uncompressed or compress to more than a page.
- Opening succeeds just when the sizes, the limit and the block size are allowed, and any entries run on from sector 0, with none that's empty, is too large for a page, or fails its own hash. A volume's own entries always reopen at its own sizes.
- A write fails only if it would take the volume past 2^56 sectors, and then it changes nothing.

**No input and no damaged page can make a call panic or loop forever,** though your own fetch could. `fill_into` checks on each call that your buffer has the page size, and panics if it hasn't. The proofs suppose that memory doesn't run out, and rely on the claims of Stet's own libraries.

## What's only tested
- **The compression is good.** A compressor that found no repeats would still give pages that are full in the sense above. Tests compare the number of pages with zlib's, and with inputs whose compressed size is known.
- **Other programs can read a page.** The proofs go by this package's own account of DEFLATE, so tests also decode pages with zlib and with an independent slow reader. That reader also checks where a compressed page's `used` bytes end, and which damaged pages are refused.
- **The same input always gives the same pages,** whatever the compressor did before, and however you cut your data into writes. Tests compare pages byte for byte with those of a slow compressor and a slow volume. They also check that a write never treats its page as a flush's last.
- **The hashes tell pages apart, and catch a changed entry or the wrong sizes.** The odds rest on XXH64.
- **Pages and entries that were stored before there were hashes still read.**
- **A failure names the right page or entry, and the right reason.**

## A volume
| Call | What it does |
|-|-|
| `Volume.new(page_size, sector_size, limit, block_size)` | Opens an empty volume. A sector has to fit in a page. `limit` is the most sectors that a new page may hold, and can't be below the number that fit uncompressed. You can leave out [`block_size`](#blocks). |
| `volume.write(bytes)` | Adds the bytes to those that are waiting, and makes pages for as long as `limit` whole sectors are waiting. Each page has its `number`, `entry` and `bytes`. |
| `volume.flush()` | Makes pages until no whole sector is waiting. |
| `volume.entries` | Lists each page's entry, in order. |
| `volume.sector_count()` | Counts the whole sectors, in pages or waiting. |
| `volume.read(first, count, fetch)` | Returns those sectors, and calls `fetch(number)` for each page that it needs. It fails with `OutOfRange`, or with a `BadPage` that has a `number` and a `reason`: `not_supplied` if your fetch failed, `wrong_size`, `damaged` or `wrong_checksum`. |
| `Volume.reopen(page_size, sector_size, limit, entries, block_size)` | Carries on from your saved entries, and fetches nothing. The limit and the block size may differ from before. It fails with a `BadEntry` that has the first bad one's `number` and a `reason`: `gap`, `overlap`, `empty`, `too_large` for any page, or `wrong_hash` if it has changed or was made with other sizes. |

**Up to `limit` sectors wait in memory, and a restart loses them.** Reading one sector decodes its whole page, which may hold that many too.

**Flushing every sector takes a page for each.** With pages of 4096 bytes and sectors of 512, that's eight times the pages of plain storage.

### What you save
Save the page size and the sector size. For each page, save its bytes and then the five numbers of its entry, which are worked out in the same way on every machine.

| Field | Type | What it is |
|-|-|-|
| `first` | `Size` | The number of the page's first sector. |
| `count` | `Size` | How many sectors it holds. |
| `checksum` | `u32` | The CRC-32 (RFC 1952) of those sectors, as you wrote them. |
| `hashes.of_data` | `u64` | The XXH64 of the same bytes, with a seed of 0. |
| `hashes.of_entry` | `u64` | The XXH64, with a seed of 0, of the page size, the sector size, `first`, `count`, `checksum` and `hashes.of_data`, each as 8 bytes, low byte first. |

A read checks `checksum` and `of_data` against all that a page holds, and fails with `wrong_checksum` if either differs. Reopening checks `of_entry`. This loads the entry for 20 sectors of zeros, at the example's sizes:

```stet
hashes = fillpage.Hashes { of_data: 0x5ded_cf1a_d67e_bdbc, of_entry: 0xcf62_0e94_33b9_4d29 }
entry = fillpage.Entry { first: 0, count: 20, checksum: 0x271d_de9a, hashes }
```

**An entry that you load without its hashes counts as old, with no warning.** Old entries still open and read, and may come before or after new ones, but they [miss more](#known-limits).

### If storing a page fails
**A page counts as written once it's handed out.** The volume doesn't know whether you stored it, so if you just write its data again, that data lands at later sectors. You can recover in either of two ways:
- **Keep the page,** and store it and its entry before any later one.
- **Reopen from the entries that you saved.** That loses what was waiting too, so write all of your data again from the reopened volume's `sector_count()` on.

### Blocks
If you read in blocks of several sectors, a block that lies across two pages takes two fetches. To avoid that, give a `block_size`, from 1 sector to as many as fit in a page uncompressed. A page that would end partway through a block then ends at that block's start, and the sectors that it gives up begin the next page. Blocks are counted from sector 0. The entries don't have the block size, so give it again when you reopen, or it will be 1.

**Blocks [cost pages](#size-and-speed),** most of all where a page has room for just under two. Such data then saves nothing, and takes nearly twice the pages that it would without blocks.

A block can still be split in four cases:
- You flushed partway through it, since a flush's last page isn't shortened.
- Ending at its start would have left the page with less than it holds uncompressed. So after a flush at sector 50, with blocks of 8, random bytes give pages that end at 58, 66 and so on, and every block is split. To make that rare, flush between blocks, choose a block size that divides the number of sectors that fit uncompressed, and keep the limit at least a block above that number.
- The page's sectors before it don't fit by themselves. That's rare, but fewer sectors can take a few more bits.
- It was written with another block size.

## Single pages
```stet
import storage/fillpage

fn main() {
  var input = List<u8>()
  for n in 0..5000 { input.extend("line {n} of the log\n") }
  input.grow_to(input.size.round_up(512), 0)  // Only whole sectors are consumed.

  var compressor = fillpage.Compressor.new(page_size: 4096, sector_size: 512), at = 0
  while at < input.size {
    page = compressor.fill(input[at..])

    // Store page.bytes, and keep page.consumed in your page map. Decoding needs no other page.
    held = fillpage.decode(4096, page.bytes, page.consumed)
    Console.print("a page of {page.bytes.size} bytes holds {held.size}")
    at += page.consumed
  }
}
```

| Call | What it does |
|-|-|
| `Compressor.new(page_size, sector_size)` | Accepts any sizes at which a sector fits in a page. With sectors of 1 byte, a page may end anywhere. |
| `compressor.fill(input)` | Returns a whole page as `bytes`, the input that it `consumed`, and how much of the page is `used` before its padding. |
| `decode(page_size, page, consumed)` | Returns the input that the page holds. It fails with `WrongPageSize` unless `page` is exactly `page_size` bytes, and otherwise with `Damaged` if it can't be decoded. |
| `compressor.fill_into(input, edit page)`, `decode_into(page_size, page, edit output)` | Do the same with your own buffers. After `Damaged`, `output` may be partly overwritten. |

**A damaged page, or the wrong `consumed`, may give wrong bytes and no failure,** since a page has no header and no checksum. If `consumed` is at most the page's size, the page has those bytes as they are, even if they would compress. Otherwise it has one block of raw DEFLATE (RFC 1951).

If you stream, and a page takes every sector that you gave it, it may have had room for more.

## Known limits
**Any entry can miss these:**
- A wrong page or a changed entry can match by chance. With hashes of 64 bits, that's far rarer than once in four billion.
- It's no defense against tampering, since anyone can make data that has a given CRC-32 and XXH64.
- It doesn't notice a change in a page's padding, or damage to your bytes before you wrote them.
- If the last entries are lost, the rest open as a shorter volume.
- A page from another volume of the same sizes passes if it comes with its own entry, and that entry has the right sectors.

**An old entry also misses these:**
- If each of your sectors or blocks ends in its own CRC-32, pages that hold the same number of them have the same checksum, and one passes for another.
- Reopening can't tell that it was made with other sizes, or that its checksum has changed. If it's the last entry, its count can change unnoticed too, which renumbers every later sector.

**Compression has these limits:**
- No page holds more than `max_ratio` (1032) times its size.
- Now and then a page stops because one more sector doesn't fit, although several more would.
- A repeated pattern of short runs, such as stripes or blank records, takes about the pages that zlib at level 6 needs, and none of the thousands that were tried took twice as many. But one that's interrupted every few KiB took up to 2.7 times as many, and one whose runs are mixed with bytes that change more often than every 258 took up to 2.3 times.

## Size and speed
Each row is for one file of 32 MB, with pages of 4096 bytes and sectors of 512, on one core of a Xeon. Plain storage takes 8192 pages. The last two columns are for a volume with a limit of 2048.

| Input | Pages | Fills at | Decodes at | Pages with blocks of 8 | Split blocks that this avoids |
|-|-:|-:|-:|-:|-:|
| Source text | 1884 | 155 MB/s | 890 MB/s | 2145 | 1626 |
| JSON logs | 1565 | 195 MB/s | 1.4 GB/s | 1639 | 1359 |
| Database pages | 4707 | 100 MB/s | 430 MB/s | 7929 | 3993 |
| Executables | 3523 | 100 MB/s | 490 MB/s | 4657 | 3112 |
| Small files, padded to 4 KiB | 1143 | 250 MB/s | 1.6 GB/s | 1245 | 930 |
| Already compressed | 8169 | 440 MB/s | 5.4 GB/s | 8190 | 7629 |
| Zeros | 8 | 4.3 GB/s | 8.1 GB/s | 32, because of the limit | 0 |

The logs, the database and the zeros are generated. The other four are made from the files that a machine has, so your numbers for them will differ. On text and an executable, the package took at most 3% more pages than zlib at level 6 did by recompressing until each page was full.

Writing to a volume 512 bytes at a time takes up to 1.3 times as long as filling and hashing all at once, and blocks of 8 make that up to 1.9 times as long again. A limit of 64 MiB's worth or more is slower: zeros took 1.85 times as long as all at once, or 4 times when the system was slow to supply memory.

A compressor holds about 320 KB for 4 KiB pages, and 410 KB for 16 KiB pages. Input that compresses very well can add 32 times the page's size. A volume also holds its entries, and up to twice the limit's worth of bytes, which a flush frees. Filling uses up to about 80 KB of stack. `decode_into` uses about 50 KB, and is proved not to allocate.

To measure a file of your own, build one of these with `stet build PROGRAM -o tmp/bench`, and run `tmp/bench FILE`.

| Program | What it measures |
|-|-|
| src/measure/main.stet | Single pages, with `--page` and `--sector`. |
| bench/volume.stet | A volume, with `--limit` and `--block`. |
| bench/main.stet | A whole drive's image, from `bench/make_image.py IMAGE FOLDER…`. With `--megabytes 32 --only KIND`, that script makes the files above. |

## Where the code is
- fillpage.stet fills and decodes single pages, and demo/ has a tiny drive that uses them.
- volume.stet opens and writes a volume, and volume/ has its reads, its page map and most of its tests.
- deflate/ has the compressor and the decoder. The input is matched once, and fit.stet moves the page's end from one sector to another, pricing each try without writing it.
- The claims above are in fillpage.stet, volume.stet, volume/read.stet and proved.stet. deflate/rfc.stet tells them what DEFLATE is. That file, deflate/plain.tests and both model.tests check the code, so they stay separate from it.

To check a change, run `stet prove --thorough` and then `stet test --thorough --scripts`.
