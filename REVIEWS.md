# Reviews

## 2027-01-08, at da7e5b3
**No bug found.** The gaps below could hurt a user, but each follows from a rule that the owner gave. Sizes are page/sector/limit.

### What I tried
All of it went through a caller that isn't committed, with zlib as the judge of pages and checksums.
- The ticket's cases, sizes of 0 and 2^56, and the README's three examples in a new project after `stet add`.
- 12,000 random mixes of writes, flushes, reads and reopenings, with pages of 1 byte to 16 KiB, and changing limits and block sizes. Reads and fetches were exact. The 500,000 pages were `fill`'s, or cut back as NOTES.md says, and the same when the writes were cut differently. About 50,000 were cut back, and 43 that were due to be were left whole, all with sectors of 16 bytes or less. That fits the README's rare case of fewer sectors taking more bits.
- 53,000 pages from a used compressor and from a new one, which were the same. 208,000 pages with a flipped bit or cut short, where `decode` agreed with zlib every time.
- 42 kinds of data, such as counters, repeated sectors and sparse tables, against zlib at level 6. The worst was a CSV of mostly zeros, with 15% more pages for 16 MB (129 against 112).
- The same data at other sizes, up to pages of 16 MiB and a limit of 2^56. Nothing was slow: 528 MB took under 4 s to write, with blocks or without.

### For the owner to decide, worst first
1. **If your blocks end in their own CRC-32, a read accepts the wrong page, and gives other sectors' data with no failure.**
   - At 4096/512/16 with blocks of 8, write four blocks, for n from 0 to 3. Each is `account n`, zeros up to 4092 bytes, and the CRC-32 of those, low byte first. The entries are (0, 16, ccce3aa5) and (16, 16, ccce3aa5).
   - Read 8 from 0, with a fetch that supplies page 1, as after a misdirected write. It succeeds, and gives `account 2`. With zeros in place of the four CRCs, it fails on page 0's checksum, as a user would expect.
   - Any run of such blocks has a CRC-32 that depends only on its length, so ending pages at blocks makes this far more likely. I wrote 4 MiB of such blocks, each with 2500 random bytes, and supplied each page in place of the one before it. With blocks of 1, none of 682 reads gave wrong data. With blocks of 8, all 1023 did. Sectors that end in their own CRC-32 do it with blocks of 1 too.
   - The ticket on volumes chose this checksum, and the page does match its entry, so I don't count it as a bug. Should an entry tell such pages apart?
2. **A block size can do nothing for data that doesn't compress.** This is the open question in NOTES.md. At 4096/512/2048 with blocks of 8, one flush after the first sector of 4 MiB of random bytes split all 1024 blocks. With a limit of 8, it does that to zeros too. A block size that doesn't divide the sectors of an uncompressed page needs no flush: at 4096/520, 864 of 2016 blocks of 4 were split. May a page hold less than plain storage, to avoid that?
3. **Flushing each sector takes eight times the pages of packed plain storage.** At 4096/512/2048 with blocks of 8, 64 sectors of zeros, each flushed, took 64 pages, and a block took 8 fetches. The ticket asks for that, but it also begins "I write and flush 512-byte sectors". If that means each one, no block size helps.
4. **Reopening can't tell that it has the wrong sizes, or has lost entries.** A volume of 512-byte sectors reopened with 1024, and took a write. The old pages then failed to read at 1024, and the new one at 512. Reopened from just its first entry, a volume of ten pages handed out a new page 1, which the README's example would store over the old one. Should the saved map have the sizes, or its own length?

Two gaps that the owner has settled are as the README says. Outside a volume, 44% of flipped bits in a page of text gave wrong bytes from `decode`, while a volume's read let none of the same 4560 through. And a page may stop although a later boundary would fit, which I couldn't make happen at 4096/512.

## 2027-01-08, at 5449545, a second look
**One bug found.** It wastes pages, and loses no data.

### Bug: two short runs that take turns use up to 22 times the pages
**Input.** 16 bytes of 255 and then 16 of 0, over and over, at 4096/512:

```sh
python3 -c "open('tmp/stripes', 'wb').write((b'\xff' * 16 + bytes(16)) * 2**19)"
stet build src/measure/main.stet -o tmp/measure && tmp/measure tmp/stripes
```

**The right answer** is about 10 pages for those 16 MiB, and `fill` should take all of the first 1 MiB in one. SPEC.md says that a page takes "as much input as will fit", and rule 5 that it stops only where the next sector doesn't. zlib at level 4 or 6 puts that 1 MiB in one block of 2562 bytes, and this package's own `decode` reads it back from a page of 4096. The README allows that a slower matcher could fit more, but this is the plainest of repeats, and two misses that took twice the pages were mended as bugs (106b29e and 5d15c64).

**What it did.** It took 178 pages. Given the first 1 MiB, `fill` consumed 94,720 bytes and used 4084. A volume with a limit of 2048 and blocks of 8 took 179 pages, where 16 would do. With runs of 12 bytes it takes about 10 pages, as zlib does. Every length of run from 13 to 128 takes at least twice zlib's pages, and 13 takes 22 times. Blank records, test tones and striped pictures do it too, and 16384/4096 is no better:

| 16 MiB of this, repeated, at 4096/512 | Pages, about | With zlib at level 6 |
|-|-:|-:|
| A blank record of 32 spaces and 32 zero bytes | 105 | 12 |
| A blank record of 20 spaces and 20 `0` digits | 169 | 12 |
| A square wave of 16-bit samples: 24 of 16000, and 24 of -16000 | 80 | 14 |
| A checkerboard of 16-pixel squares, 4096 wide, at a byte a pixel | 177 | 10 |
| The first 44 bytes of `abcabcabc…` | 135 | 12 |

### What else I tried
In each comparison, zlib also read the pages back, and all were right. The worst cases leave out inputs that took only a few pages.
- Up to 2 MiB of each of 846 real files, at 4096/512 and 16384/4096. In all they took 1% more pages than with zlib, and the worst 26% more.
- 3000 generated layouts of records, and 14 kinds of repeated row at 141 widths. Two layouts and one kind of row took over twice zlib's pages, and those led to the bug. The worst of the rest took 1.8 times.
- The measuring command, with an empty file, a folder, pipes, links, a name that isn't UTF-8, and bad or huge sizes. `--out` replaces the input if you name that. A page of 1 TiB runs it out of memory.
- Development, AVX2 and JavaScript builds, and volumes in 16 tasks at once, which all gave the same pages. valgrind found nothing.
- 5 GiB in one page of 16 MiB, which took 1.2 s to fill. Six hard kinds of data, with pages of 64 bytes to 1 MiB and sectors of 1 byte, were never slow.

### For the owner to decide, worst first
1. **`decode` gives wrong bytes, with no failure, if it's handed more than the page.** At 4096/512, a sound page of decimal numbers consumed 7680 bytes. Given that page and the next as one buffer of 8192, or all of the drive from that page on, `decode` succeeded with wrong bytes, since it took them for an uncompressed page. That's an easy slip, as `fill` does take `input[at..]`, and NOTES.md says that the decoder ignores what follows the block. A volume checks the size. Should `decode` be told the page size too?
2. **If storing a page fails, the volume has already moved on.** At 4096/512/8, I wrote 8 random sectors and dropped page 0, as a failed store would. A flush gave nothing, and writing them again gave page 1, at sector 8. The caller has to keep the page and store it again, or reopen from the entries that were saved. The README's example has a store that can't fail. Should it say what to do?
3. **A damaged count in the last entry renumbers all later sectors.** With that volume's last entry changed from (8, 8) to (8, 9), it reopened, and the next write began at sector 17 and not 16. The README says that no checksum covers the map. This belongs with gap 4 of the review above.
