# Notes

## Open questions about the spec
- **Where is a page's claim kept?** A page of random bytes has to hold as much as plain storage, so it has no room for a header, not even one bit. The caller keeps `consumed` in its page map, and passes it to `decode`. "Decodes alone" is taken to mean from the page and that one number, with no other page and no other state.
- **What about input that ends partway through a sector?** The spec says that consumption always ends on a boundary, so a partial sector is never consumed. The caller pads it, or waits for more.
- **Does "as much input as will fit" mean the very most?** A page stops where the next sector doesn't fit. But a longer block can be a few bits smaller, so a later boundary sometimes fits again. In the worst case found, 415 random bytes and then zeros, a page of 512 bytes took 20 sectors of 512 where 24 fit. On mixed data, no page of 7,000 was short with sectors of 512 bytes or more. With sectors of 1 byte, about 3% were, which cost 0.004% of the input in 4 KiB pages. The alternative is to price every boundary some way past the first that fails, which would slow every page.
- **Should a damaged page always be refused?** The spec asks for no checksum, and a plain page has no room for one. In a page of text, 45% of single flipped bits gave wrong bytes with no failure. A wrong `consumed` that's at most the page's size is never noticed. The caller has to keep a checksum in its page map. The alternative is for `fill` to return one, and `decode` to require it.

## Rules that must always hold
1. My output never spills over the page.
2. Each page gives me back exactly the input that it said it took, with no help from any other page.
3. A page never ends in the middle of one of my sectors.
4. A page never holds less than it would have held uncompressed.
5. A page is full: it stops only where the input ends, or where the next sector doesn't fit.
6. A damaged page can't crash or hang my program.

## Other rules
- A sector can't be larger than a page, since a sector that didn't compress would fit nowhere.
- Input with no whole sector is refused, so a loop that fills pages can't spin without moving.
- Input whose whole sectors all fit in one page as they are is stored uncompressed, even if it would compress.
- The decoder ignores what follows the block, so padding needn't read back as zeros.
- The decoder reads only what a page can have, which is one block with fixed or dynamic codes. It refuses other DEFLATE streams.
