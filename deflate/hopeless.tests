import ../inputs { noise, prose }
import ./plain

test "noise is hopeless for a drive's pages, and text isn't" {
  (size, page_size) = each((1024, 512), (4608, 4096), (20_480, 16_384))
  expect is_hopeless(noise(size), 8 * page_size)
  expect not is_hopeless(prose(size), 8 * page_size)
}

test "even counts aren't enough, if the input repeats" {
  expect not is_hopeless(noise(4000) + noise(608), 8 * 4096)
  expect not is_hopeless(List.filled_by(4608, i => u8.wrap(i)), 8 * 4096)
}

// Noise whose bytes have only so many values, and in which some short copies have been made.
fn near_noise(size: Size, values: Int, copies: Int, seed: Int) -> List<u8> {
  var input = noise(size, seed).map(byte => u8(Int(byte) % values))
  for n in 0..copies {
    input.copy_items(n * 37 % (size / 2), size - 6 * (n + 1), 3 + n % 4)
  }

  input
}

test "the repeats are never undercounted" (seed: u8, copies: u8) {
  input = near_noise(1600 + Int(seed), 256 - Int(seed), copies, seed)
  distinct = Set.of(List.filled_by(input.size - 2, at => copy input[at..at + 3])).size
  expect most_repeats<small_filter>(input) >= input.size - 2 - distinct
  expect most_repeats<large_filter>(input) >= input.size - 2 - distinct
}

test "the largest page that's called hopeless is stored plainly by the plain compressor too" (
  seed: u8,
  copies: u8,
) {
  input = near_noise(1024, 256 - Int(seed) / 2, copies % 40, seed)
  var page_size = input.size - 1
  while page_size >= 512 and not is_hopeless(input, 8 * page_size) { page_size -= 1 }
  if page_size >= 512 { expect plain.fill(input, page_size, 512).consumed == 512 }
}
