// Rules about several calls, which are proved on the functions that callers use.

import ./fillpage { Compressor }

// Whatever a compressor has done before, and whatever the two buffers held, a page that's filled in
// place decodes in place to exactly the input that it consumed.
pub fn page_reads_back(
  edit compressor: Compressor,
  input: [u8],
  edit page: [u8],
  edit output: [u8],
) -> Bool {
  require page.size == compressor.page_size, compressor.sector_size <= input.size <= output.size
  claim succeeds and result

  consumed = compressor.fill_into(input, edit page).consumed
  fillpage.decode_into(page, edit output[..consumed])
  output[..consumed] == input[..consumed]
}
