# Reviews

## 2027-01-08, at da7e5b3
**No bug found.** The gaps below could hurt a user, but each follows from a rule that the owner gave. Sizes are page/sector/limit.

### What I tried
All of it went through a caller that isn't committed, with zlib as the judge of pages and checksums.
- The ticket's cases, sizes of 0 and 2^56, and the README's three examples in a new project after `stet add`.
- 12,000 random mixes of writes, flushes, reads and reopenings, with pages of 1 byte to 16 KiB, and changing limits and block sizes. Reads and fetches were exact. The 500,000 pages were `fill`'s, or cut back as NOTES.md says, and the same when the writes were cut differently. About 50,000 were cut back, and 43 that were due to be were left whole, all with sectors of 16 bytes or less. That fits the README's rare case of fewer sectors taking more bits.
- 53,000 pages from a used compressor and from a new one, which were the same. 208,000 pages with a flipped bit or cut short, where `decode` agreed with zlib every time.
- 42 kinds of data, such as counters, repeated sectors and sparse tables, against zlib at level 6. The worst was a CSV of mostly zeros, with 15% more pages for 16 MB (129 against 112).
- The same data at other sizes, up to pages of 16 MiB and a limit of 2^56. Nothing was slow: 528 MB took under 4 s to write, with blocks or without.

### For the owner to decide, worst first
1. **If your blocks end in their own CRC-32, a read accepts the wrong page, and gives other sectors' data with no failure.**
   - At 4096/512/16 with blocks of 8, write four blocks, for n from 0 to 3. Each is `account n`, zeros up to 4092 bytes, and the CRC-32 of those, low byte first. The entries are (0, 16, ccce3aa5) and (16, 16, ccce3aa5).
   - Read 8 from 0, with a fetch that supplies page 1, as after a misdirected write. It succeeds, and gives `account 2`. With zeros in place of the four CRCs, it fails on page 0's checksum, as a user would expect.
   - Any run of such blocks has a CRC-32 that depends only on its length, so ending pages at blocks makes this far more likely. I wrote 4 MiB of such blocks, each with 2500 random bytes, and supplied each page in place of the one before it. With blocks of 1, none of 682 reads gave wrong data. With blocks of 8, all 1023 did. Sectors that end in their own CRC-32 do it with blocks of 1 too.
   - The ticket on volumes chose this checksum, and the page does match its entry, so I don't count it as a bug. Should an entry tell such pages apart?
2. **A block size can do nothing for data that doesn't compress.** This is the open question in NOTES.md. At 4096/512/2048 with blocks of 8, one flush after the first sector of 4 MiB of random bytes split all 1024 blocks. With a limit of 8, it does that to zeros too. A block size that doesn't divide the sectors of an uncompressed page needs no flush: at 4096/520, 864 of 2016 blocks of 4 were split. May a page hold less than plain storage, to avoid that?
3. **Flushing each sector takes eight times the pages of packed plain storage.** At 4096/512/2048 with blocks of 8, 64 sectors of zeros, each flushed, took 64 pages, and a block took 8 fetches. The ticket asks for that, but it also begins "I write and flush 512-byte sectors". If that means each one, no block size helps.
4. **Reopening can't tell that it has the wrong sizes, or has lost entries.** A volume of 512-byte sectors reopened with 1024, and took a write. The old pages then failed to read at 1024, and the new one at 512. Reopened from just its first entry, a volume of ten pages handed out a new page 1, which the README's example would store over the old one. Should the saved map have the sizes, or its own length?

Two gaps that the owner has settled are as the README says. Outside a volume, 44% of flipped bits in a page of text gave wrong bytes from `decode`, while a volume's read let none of the same 4560 through. And a page may stop although a later boundary would fit, which I couldn't make happen at 4096/512.
