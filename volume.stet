// A volume takes writes of any size, turns them into pages, and reads any sector back. Its caller
// stores the pages.

part of fillpage

pub type Entry = page_map.Entry
pub type BadEntry = page_map.BadEntry
pub type EntryFault = page_map.EntryFault

// A run of sectors that only grows at its end.
pub type Volume {
  compressor: Compressor,
  pub readonly limit: Size,           // The most sectors that a new page may hold.
  pub readonly entries: List<Entry>,  // One for each page, in order. Save these to reopen it.
}

// With this limit, a page would hold less than plain storage does.
pub data LimitTooLow { limit: Size, least: Size }

LimitTooLow is Shown {
  fn text(self) -> Text {
    "a limit of {@limit} is below the {@least} sectors that fit in a page uncompressed"
  }
}

// Opens an empty volume, in which no page will hold more than `limit` sectors.
pub fn Volume.new(page_size: Size, sector_size: Size, limit: Size) -> Volume
    fails BadSizes | LimitTooLow {
  compressor = Compressor.new(page_size, sector_size)
  least = page_size / sector_size
  if limit < least { fail LimitTooLow { limit, least } }
  Volume { compressor, limit, entries: [] }
}

// Opens a volume from its saved entries. The two sizes have to be the ones that it was written
// with, but the limit may differ.
pub fn Volume.reopen(
  page_size: Size,
  sector_size: Size,
  limit: Size,
  take entries: List<Entry>,
) -> Volume fails BadSizes | LimitTooLow | BadEntry {
  empty = Volume.new(page_size, sector_size, limit)
  page_map.validate(entries, i128(page_size) * max_ratio / sector_size)
  Volume { ..empty, entries }
}

pub fn Volume.page_size(self) -> Size { @compressor.page_size }
pub fn Volume.sector_size(self) -> Size { @compressor.sector_size }
