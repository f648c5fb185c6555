import ../inputs { noise, prose, speckled }
import ./plain

test "noise is hopeless for a drive's pages, and text isn't" {
  (size, page_size) = each((1024, 512), (4608, 4096), (20_480, 16_384))
  expect is_hopeless(noise(size), 8 * page_size)
  expect not is_hopeless(prose(size), 8 * page_size)
}

test "even counts aren't enough, if the input repeats" {
  expect not is_hopeless(noise(4000) + noise(608), 8 * 4096)
  expect not is_hopeless(List.filled_by(4608, i => u8.wrap(i)), 8 * 4096)
}

// Noise whose bytes have only so many values, and in which some short copies have been made.
fn near_noise(size: Size, values: Int, copies: Int, seed: Int) -> List<u8> {
  var input = noise(size, seed).map(byte => u8(Int(byte) % values))
  for n in 0..copies {
    input.copy_items(n * 37 % (size / 2), size - 6 * (n + 1), 3 + n % 4)
  }

  input
}

test "the repeats are never undercounted" (seed: u8, copies: u8) {
  input = near_noise(1600 + Int(seed), 256 - Int(seed), copies, seed)
  distinct = Set.of(List.filled_by(input.size - 2, at => copy input[at..at + 3])).size
  expect most_repeats<small_filter>(input) >= input.size - 2 - distinct
  expect most_repeats<large_filter>(input) >= input.size - 2 - distinct
}

test "the largest page that's called hopeless is stored plainly by the plain compressor too" (
  seed: u8,
  copies: u8,
) {
  input = near_noise(1024, 256 - Int(seed) / 2, copies % 40, seed)
  var page_size = input.size - 1
  while page_size >= 512 and not is_hopeless(input, 8 * page_size) { page_size -= 1 }
  if page_size >= 512 { expect plain.fill(input, page_size, 512).consumed == 512 }
}

// The entropy of the bytes that no copy could cover, which every block has to spell as literals.
fn literal_entropy(input: [u8]) -> F64 {
  var seen = Set<(u8, u8, u8)>(), is_covered = List.filled(input.size, false)
  for at in 0..input.size - 2 {
    three = (input[at], input[at + 1], input[at + 2])
    if seen.has(three) { is_covered[at..at + 3].fill(true) }
    seen.add(three)
  }

  var counts = [0; 256], bits = 0.0
  for at, byte in input { counts[byte] += Int(not is_covered[at]) }
  for count in counts {
    if count > 0 { bits += F64(count) * (F64(counts.sum()) / F64(count)).log2() }
  }

  bits
}

// Finds where the answer turns, since that's where a bound that's too bold would show.
fn check_is_sound(input: [u8]) {
  var hopeless = -1, hopeful = 9 * input.size
  while hopeless + 1 < hopeful {
    bits = (hopeless + hopeful) / 2
    if is_hopeless(input, bits) { hopeless = bits } else { hopeful = bits }
  }

  expect F64(hopeless) < literal_entropy(input)
}

test "input is only hopeless if the bytes that no copy could cover are too many" {
  size = each(1024, max_small_size, max_small_size + 1, 20_480, max_size)
  (copied, period) = each((0, 1), (3, 9), (3, 30), (4, 16), (8, 40))
  check_is_sound(speckled(size, copied, period))
}

test "that holds however the copies and the bytes' values are spread" (
  seed: u8,
  copied: u8,
  period: u8,
  values: u8,
) {
  input = speckled(600 + 9 * Int(seed), 3 + copied % 4, 7 + Int(period), seed)

  // The sample is left even, so that it's the full test that decides.
  rest = input[sample_size..].map(byte => u8(Int(byte) % (256 - Int(values))))
  check_is_sound(input[..sample_size].list() + rest)
}
