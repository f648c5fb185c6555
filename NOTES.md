# Notes

## Rules that must always hold
1. My output never spills over the page.
2. Each page gives me back exactly the input that it said it took, with no help from any other page.
3. A page never ends in the middle of one of my sectors.
4. A page never holds less than it would have held uncompressed, even to end where a block starts.
5. A page is full: it stops only where the input ends, or where the next sector doesn't fit, even if a later boundary would. A volume's page may also stop at its limit or a flush, or at the start of the block that it would otherwise end partway through.
6. A damaged page can't crash or hang my program.
7. Decoding never gives me bytes from a buffer that isn't the page size that I gave.
8. A volume's own entries always reopen at its own sizes. With its pages intact, a read gives exactly what I wrote to those sectors, after any mix of writes, flushes and reopenings, and whichever version of the package stored them.
9. I get the same pages and entries however I cut my data into writes, given flushes at the same places.
10. A read never gives me bytes from a page that doesn't match its entry: its CRC-32 and, if the entry is new, its hash too.
11. Reopening never accepts a new entry that fails its own hash, which covers its other numbers and the page and sector sizes.

## Other rules
- The decoder reads one last block of DEFLATE, with fixed or dynamic codes, and refuses any other stream. It ignores the rest of the page, so padding needn't read back as zeros.
- A volume makes each page from just the whole sectors that are waiting, up to its limit. Later bytes, such as part of a sector, have no effect on that page.
- A read stops at the first bad page. However a fetch fails, its own failure isn't passed on.
- Opening checks the sizes, then the limit, then the block size, and then any entries. A bad entry is given the first reason that applies, of `gap`, `overlap`, `empty`, `too_large` and `wrong_hash`.
