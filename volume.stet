// A volume takes writes of any size, turns them into pages, and reads any sector back. Its caller
// stores the pages.

part of fillpage

pub type Entry = page_map.Entry
pub type Hashes = page_map.Hashes
pub type BadEntry = page_map.BadEntry
pub type EntryFault = page_map.EntryFault

// A run of sectors that only grows at its end.
pub type Volume {
  compressor: Compressor,
  pub readonly limit: Size,           // The most sectors that a new page may hold.
  pub readonly block_size: Size,      // New pages try to end at multiples of this many sectors.
  pub readonly entries: List<Entry>,  // One for each page, in order. Save these to reopen it.
  waiting: Queue,                     // What has been written, and is in no page yet.
}
  claim is_sound_map(@entries, @compressor.page_size, @compressor.sector_size)
  claim @limit >= @compressor.plain_sectors()
  claim 1 <= @block_size <= @compressor.plain_sectors()
  claim @waiting.size() <= @limit * @compressor.sector_size
  claim @waiting.size() == 0
    or page_map.end_of(@entries) + @waiting.size() / @compressor.sector_size <= Size.largest()

// A page for the caller to store under its number.
pub data NewPage { number: Size, entry: Entry, bytes: List<u8> }

// With this limit, a page would hold less than plain storage does.
pub data LimitTooLow { limit: Size, least: Size }

// A block has to have at least one sector, and fit in a page even if it doesn't compress.
pub data BadBlockSize { block_size: Size, most: Size }

// A sector's number has to fit in a Size. In practice, only a made-up map comes near that.
pub data TooManySectors {}

LimitTooLow is Shown {
  fn text(self) -> Text {
    "a limit of {@limit} is below the {@least} sectors that fit in a page uncompressed"
  }
}

BadBlockSize is Shown {
  fn text(self) -> Text {
    "a block of {@block_size} sectors isn't from 1 to the {@most} that fit in a page uncompressed"
  }
}

TooManySectors is Shown {
  fn text(self) -> Text { "a volume can't number more than 2^56 sectors" }
}

// The entries run on from sector 0, each with at least one sector and no more than a page can hold.
// Each new one has the hash that its numbers and these sizes give.
pub spec fn is_sound_map(entries: [Entry], page_size: Size, sector_size: Size) -> Bool {
  sector_size >= 1 and page_map.is_sound(entries, page_size, sector_size)
}

spec fn Volume.waiting_sectors(self) -> [u8] {
  @waiting.bytes()[..@waiting.size() / @sector_size() * @sector_size()]
}

// Each page holds at least as many sectors as fit in it uncompressed.
pub spec fn Volume.none_below_plain(self, pages: [NewPage]) -> Bool {
  every page in pages { page.entry.count >= @compressor.plain_sectors() }
}

// The page that was just filled ends where a block starts, unless its sectors before that block are
// fewer than plain storage holds, or were priced and are too large for a page.
spec fn Volume.avoids_splitting(self, input: [u8], first: Int, count: Int) -> Bool {
  before_block = (first + count) / @block_size * @block_size - first
  size = before_block * @sector_size()
  before_block == count
    or before_block < @compressor.plain_sectors()
    or (size > @page_size() and @compressor.draft.overflows(input, size, 8 * @page_size()))
}

// The page that was just filled is full, or it ends where a block starts, and would be full with
// less than a block more.
spec fn Volume.is_full_to_a_block(self, input: [u8], first: Int, count: Int) -> Bool {
  any full_count in count..count + @block_size {
    (full_count == count or (first + count) % @block_size == 0)
      and fit.is_full(@compressor.draft, input, (full_count + 1) * @sector_size(), @page_size())
  }
}

// Opens an empty volume, in which no page will hold more than `limit` sectors. Where they can,
// its pages end between blocks of `block_size` sectors, which are counted from sector 0.
pub fn Volume.new(page_size: Size, sector_size: Size, limit: Size, block_size: Size = 1) -> Volume
    fails BadSizes | LimitTooLow | BadBlockSize {
  claim succeeds
    == (Compressor.new(page_size, sector_size) returns sized
      and 1 <= block_size <= sized.plain_sectors() <= limit)
  claim if succeeds {
    result.is_opened_with(page_size, sector_size, limit, [], block_size)
  }

  compressor = Compressor.new(page_size, sector_size)
  plain_sectors = compressor.plain_sectors()
  if limit < plain_sectors { fail LimitTooLow { limit, least: plain_sectors } }
  if not (1 <= block_size <= plain_sectors) {
    fail BadBlockSize { block_size, most: plain_sectors }
  }

  Volume { compressor, limit, block_size, entries: [], waiting: Queue.of([]) }
}

// Opens a volume from its saved entries. The two sizes have to be the ones that it was written
// with, but the limit and the block size may differ.
pub fn Volume.reopen(
  page_size: Size,
  sector_size: Size,
  limit: Size,
  take entries: List<Entry>,
  block_size: Size = 1,
) -> Volume fails BadSizes | LimitTooLow | BadBlockSize | BadEntry {
  claim succeeds
    == (Volume.new(page_size, sector_size, limit, block_size) succeeds
      and is_sound_map(entries, page_size, sector_size))
  claim if succeeds {
    result.is_opened_with(page_size, sector_size, limit, entries, block_size)
  }

  empty = Volume.new(page_size, sector_size, limit, block_size)
  page_map.validate(entries, page_size, sector_size)
  Volume { ..empty, entries }
}

pub fn Volume.page_size(self) -> Size { @compressor.page_size }
pub fn Volume.sector_size(self) -> Size { @compressor.sector_size }

// How many whole sectors there are, in pages or waiting.
pub fn Volume.sector_count(self) -> Int { @paged_sectors() + @waiting.size() / @sector_size() }

// Adds bytes at the end, and returns a page for each time that the limit's worth was waiting.
pub fn Volume.write(edit self, bytes: [u8]) -> List<NewPage> fails TooManySectors {
  claim fails == (((old self).byte_count() + bytes.size) / @sector_size() > 1 << 56)
  claim if fails { identical(self, old self) }
  claim if succeeds {
    @continues(old self, bytes, result) and @waiting.size() / @sector_size() < @limit
  }

  claim if succeeds { @none_below_plain(result) }

  if @paged_sectors() + (@waiting.size() + bytes.size) / @sector_size() > Size.largest() {
    fail TooManySectors {}
  }

  // The queue is only topped up to the limit, so a large write is never copied whole.
  var pages = List<NewPage>(), rest = bytes
  spec var done = bytes[..0]
  while (@waiting.size() + rest.size) / @sector_size() >= @limit {
    invariant bytes == done + rest and @continues(old self, done, pages)
    invariant @paged_sectors() + (@waiting.size() + rest.size) / @sector_size() <= Size.largest()
    decreases @waiting.size() + rest.size

    room = @limit * @sector_size() - @waiting.size()
    @waiting.add(rest[..room])
    spec done = done + rest[..room]
    rest = rest[room..]

    spec topped_up = self
    page = @make_page(is_flushing: false)
    proof changes_join(old self, topped_up, self, done, pages, [], [page])
    pages.push(page)
  }

  @waiting.add(rest)
  pages
}

// Returns pages for all the whole sectors that are waiting. Part of a sector keeps waiting.
pub fn Volume.flush(edit self) -> List<NewPage> {
  claim @continues(old self, [], result) and @waiting.size() < @sector_size()
  claim result.is_empty() or @none_below_plain(result[..result.size - 1])

  var pages = List<NewPage>()
  while @waiting.size() >= @sector_size() {
    invariant @waiting.size() < @sector_size() or @none_below_plain(pages)
    decreases @waiting.size()

    spec before = self
    page = @make_page(is_flushing: true)
    proof changes_join(old self, before, self, [], pages, [], [page])
    pages.push(page)
  }

  // This frees the queue's memory, which is a lot if the limit is large.
  @waiting = Queue.of(@waiting.bytes())
  pages
}

// Moves the oldest waiting sectors into a page.
fn Volume.make_page(edit self, is_flushing: Bool) -> NewPage {
  require @waiting.size() >= @sector_size()
  proved require is_flushing or @waiting.size() == @limit * @sector_size()

  claim @continues(old self, [], [result])
  claim @paged_sectors() == (old self).paged_sectors() + result.entry.count
    and result.entry.count >= 1
  claim @waiting.size() == old @waiting.size() - result.entry.count * @sector_size()
  spec offered = (old self).waiting_sectors()
  claim (is_flushing and @waiting.size() < @sector_size())
    or (@none_below_plain([result])
      and @avoids_splitting(offered, result.entry.first, result.entry.count))
  claim @is_full_to_a_block(offered, result.entry.first, result.entry.count)

  @add_page(@fill_page(is_flushing))
}

// Fills a page from the waiting sectors, and ends it at the start of a block where it can.
fn Volume.fill_page(edit self, is_flushing: Bool) -> Page {
  require @waiting.size() >= @sector_size()
  spec offered = (old self).waiting_sectors()
  spec count = result.consumed / (old @sector_size())

  claim @has_sizes_of(old self)
  claim count >= 1 and result.consumed == count * @sector_size()
  claim result.consumed <= min(offered.size, max_ratio * @page_size())
  claim result.bytes.size == @page_size() and holds(result.bytes, offered[..result.consumed])
  claim result.consumed == offered.size or count >= @compressor.plain_sectors()
  claim (is_flushing and result.consumed == offered.size)
    or @avoids_splitting(offered, @paged_sectors(), count)
  claim @is_full_to_a_block(offered, @paged_sectors(), count)

  // Filling mustn't see part of a sector, since that could change which copies it finds.
  input = @waiting.bytes()[..@waiting.size() / @sector_size() * @sector_size()]
  var page = @compressor.fill(input) catch _ { panic("a whole sector is waiting") }
  if is_flushing and page.consumed == input.size { return page }

  full_count = page.consumed / @sector_size()
  kept = @shortened_count(full_count) else return page
  shorter = @compressor.shorten(input, kept * @sector_size(), edit page.bytes) else return page
  prove fit.is_full(@compressor.draft, input, (full_count + 1) * @sector_size(), @page_size())
  prove @is_full_to_a_block(input, @paged_sectors(), kept)
  Page { bytes: page.bytes, consumed: shorter.consumed, used: shorter.used }
}

// Gives a page of the oldest waiting sectors its number and its entry. They then wait no longer.
fn Volume.add_page(edit self, take filled: Page) -> NewPage {
  require @sector_size() <= filled.consumed <= @waiting.size()
  proved require filled.consumed % @sector_size() == 0
    and filled.consumed <= max_ratio * @page_size()
  proved require filled.bytes.size == @page_size()
    and holds(filled.bytes, @waiting.bytes()[..filled.consumed])
  claim @continues(old self, [], [result])
  claim result.entry.first == (old self).paged_sectors()
    and result.entry.count == filled.consumed / @sector_size()
  claim @waiting.size() == old @waiting.size() - filled.consumed

  sectors = @waiting.bytes()[..filled.consumed]
  entry = page_map.entry_for(@paged_sectors(), sectors, @page_size(), @sector_size())
  page = NewPage { number: @entries.size, entry, bytes: filled.bytes }
  @entries.push(entry)
  @waiting.remove_first(filled.consumed)
  page
}

// If `count` sectors would end the next page partway through a block, returns how many of them come
// before that block, unless the page would then hold less than plain storage does.
fn Volume.shortened_count(self, count: Size) -> Size? {
  kept = count - (@paged_sectors() + count) % @block_size
  if @compressor.plain_sectors() <= kept < count { kept } else { none }
}

fn Volume.paged_sectors(self) -> Int { page_map.end_of(@entries) }
