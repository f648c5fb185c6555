import ../inputs { Piece, noise, prose, zeros }

type PageSize = Int where 1 <= it <= 300
type SectorSize = Int where 1 <= it <= 40

// The plain way to price a cut, which compresses from scratch.
fn fits_from_scratch(input: [u8], size: Size, page_size: Size) -> Bool {
  var draft = Draft.new(page_size)
  draft.plan(input, size).bits <= 8 * page_size
}

fn check_is_full(input: [u8], sector_size: Size, page_size: Size) -> Fit? {
  var draft = Draft.new(page_size)
  plain = page_size / sector_size
  found = fit(edit draft, input, sector_size, page_size, plain)
  size = (found?.sectors else plain) * sector_size
  expect found is none or fits_from_scratch(input, size, page_size)
  expect size + sector_size > input.size
    or not fits_from_scratch(input, size + sector_size, page_size)

  found
}

test "the block fits, and one with another sector wouldn't" (
  pieces: List<Piece>,
  sector_size: SectorSize,
  page_size: PageSize,
) {
  _ = check_is_full(inputs.joined(pieces), sector_size, page_size)
}

test "text takes only a few trials" {
  sector_size = each(1, 512)
  found = check_is_full(prose(30_000, each(1, 2, 3)), sector_size, 4096) else panic("no fit")
  expect found.trials <= if sector_size == 1 { 8 } else { 4 }
}

test "input that changes its kind partway takes a logarithmic number of trials" {
  input = each(
    zeros(150_000),
    noise(80) + zeros(150_000),
    prose(100) + zeros(150_000),
    zeros(20_000) + noise(1000),
    zeros(20_000) + prose(1000),
  )

  found = check_is_full(input, 1, 128) else panic("no fit")
  expect found.trials <= trusted_trials + 2 * u64(input.size).bit_width()
}

test "random bytes don't beat plain storage" {
  expect check_is_full(noise(9000), each(1, 512), 4096) is none
}
