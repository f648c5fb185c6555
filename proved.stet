// Rules about several calls, which are proved on the functions that callers use.

import ./fillpage { Compressor, History, Volume }

// Whatever a compressor has done before, and whatever the two buffers held, a page that's filled in
// place decodes in place to exactly the input that it consumed.
pub fn page_reads_back(
  edit compressor: Compressor,
  input: [u8],
  edit page: [u8],
  edit output: [u8],
) -> Bool {
  require page.size == compressor.page_size, compressor.sector_size <= input.size <= output.size
  claim succeeds and result

  consumed = compressor.fill_into(input, edit page).consumed
  fillpage.decode_into(compressor.page_size, page, edit output[..consumed])
  output[..consumed] == input[..consumed]
}

// Reopening takes the new limit and block size.
pub type Call = write(List<u8>) | flush | reopen(Size, Size)

pub data NoPage {}

// After any mix of calls on an empty volume, any of its sectors read back as they were written.
pub fn volume_reads_back(take volume: Volume, calls: [Call], first: Size, count: Size) -> Bool {
  proved require volume.is_opened_with(
    volume.page_size(),
    volume.sector_size(),
    volume.limit,
    [],
    volume.block_size,
  )
  claim succeeds and result

  sector_size = volume.sector_size()
  var written = List<u8>(), pages = List<List<u8>>()
  for call in calls {
    // Every call keeps this, and it's all that a read needs.
    invariant volume.sector_size() == sector_size and volume.has_history(History { written, pages })

    make_call(edit volume, call, edit written, edit pages)
  }

  if first + count > written.size / sector_size { return true }
  prove volume.sector_count() == written.size / sector_size
  output = volume.read(first, count, number => pages.get(number) else fail NoPage {})
  output == written[first * sector_size..(first + count) * sector_size]
}

// Records what was written and the pages that came back. A call that's refused adds nothing.
fn make_call(edit volume: Volume, call: Call, edit written: List<u8>, edit pages: List<List<u8>>) {
  proved require volume.has_history(History { written, pages })
  claim volume.has_history(History { written, pages })
  claim volume.sector_size() == (old volume).sector_size()

  match call {
    :write(bytes) => {
      made = volume.write(bytes) catch _ { return }
      written.extend(bytes)
      pages.append(made.map(page => page.bytes))
    }
    :flush => pages.append(volume.flush().map(page => page.bytes))
    :reopen(limit, block_size) => {
      saved = copy volume.entries
      volume = Volume.reopen(
        volume.page_size(),
        volume.sector_size(),
        limit,
        saved,
        block_size,
      ) catch _ {
        return
      }

      // A restart loses what was waiting.
      written.truncate(volume.sector_count() * volume.sector_size())
    }
  }
}

// This has the claims of `read` proved for any fetch, and not just for those in this package.
pub fn read_with_any_fetch(
  volume: Volume,
  first: Size,
  count: Size,
  fetch: fn(Size) -> List<u8> fails NoPage,
) -> List<u8> {
  volume.read(first, count, fetch)
}
