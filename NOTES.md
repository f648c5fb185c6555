# Notes

## Open questions about the spec
- **May a page hold less than it would uncompressed, to end where a block starts?** The ticket on blocks doesn't name rule 4, so the rule is kept, and such a page isn't shortened. At 4096/512 with blocks of 8, after a flush at sector 50, random bytes give pages of (50, 8), (58, 8) and so on, and each block takes two fetches until a page compresses enough or a flush ends on a block. The alternative is one page of (50, 6), which would put the rest in step.
- **May an old entry follow a new one?** The ticket only says that new ones may follow old. It's accepted, with an old entry's checks, so a volume that an older program has added to still opens. Refusing it would catch a new entry that has lost both its hashes, unless it's the first new one.

## Rules that must always hold
1. My output never spills over the page.
2. Each page gives me back exactly the input that it said it took, with no help from any other page.
3. A page never ends in the middle of one of my sectors.
4. A page never holds less than it would have held uncompressed.
5. A page is full: it stops only where the input ends, or where the next sector doesn't fit, even if a later boundary would. A volume's page may also stop at its limit or a flush, or at the start of the block that it would otherwise end partway through.
6. A damaged page can't crash or hang my program.
7. With its pages intact, a read gives exactly what I wrote to those sectors, after any mix of writes, flushes and reopenings.
8. I get the same pages and entries however I cut my data into writes, given flushes at the same places.
9. A read never gives me bytes from a page that doesn't match its entry: its CRC-32 and, if the entry is new, its hash too.
10. Reopening never accepts a new entry that fails its own hash, which covers its other numbers and the page and sector sizes.
11. A volume's own entries always reopen at its own sizes, and every page and entry that I've already stored still reads exactly.
12. Decoding never gives me bytes from a buffer that isn't the page size that I gave.

## Other rules
- A sector can't be larger than a page, since a sector that didn't compress would fit nowhere.
- The count of consumed bytes is kept outside the page, and checks of the data only in a volume's entries.
- Part of a sector is never consumed. Input with no whole sector is refused, so a loop that fills pages can't spin without moving.
- Input whose whole sectors all fit in one page as they are is stored uncompressed, even if it would compress.
- The decoder ignores the rest of the page after the block, so padding needn't read back as zeros.
- The decoder reads only what a page can have, which is one block with fixed or dynamic codes. It refuses other DEFLATE streams.
- A volume's limit can't be below the number of sectors that fit in a page uncompressed.
- A volume's block size is from 1 sector, which is the default, to the number that fit in a page uncompressed. Blocks are counted from sector 0. The size isn't saved, and old pages are accepted wherever they end.
- A write makes a page whenever the limit's worth of whole sectors is waiting, from just those sectors. A flush makes pages from the whole sectors that are left, and part of a sector has no effect on them.
- A page that would end partway through a block ends at that block's start, and the sectors that it gives up begin the next page. It's left as it is if it takes a flush's last whole sector, if rule 4 would be broken, or if the fewer sectors compress to more than a page.
- A read fetches just the pages that hold its sectors, once each and in order, and stops at the first bad one. A range that ends past the last whole sector is refused before any fetch.
- However a fetch fails, its page counts as not supplied. The fetch's own failure isn't passed on.
- Reopening refuses the first entry that leaves a gap, overlaps, has no sector, has more than 1032 times the page's size in bytes, or fails its own hash, and gives the first of those reasons that applies. It checks the sizes first, then the limit, then the block size, and then the entries.
- A sector's number is a `Size`, so a write that would take a volume past 2^56 sectors is refused, and changes nothing.
