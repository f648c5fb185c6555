type Tally = List<u16> where 2 <= it.size <= 128
type Limit = Int where 7 <= it <= max_length

fn lengths_for(counts: [Int], limit: Int) -> List<Length> {
  var lengths = List<Length>.filled(counts.size, 0)
  choose_lengths(counts, limit, edit lengths)
  lengths
}

fn is_complete(lengths: [Length]) -> Bool {
  lengths.sum(length => if length == 0 { 0 } else { 1 << (15 - Int(length)) }) == 1 << 15
}

fn total_bits(counts: [Int], lengths: [Length]) -> Int {
  var bits = 0
  for symbol, count in counts { bits += count * Int(lengths[symbol]) }
  bits
}

// Huffman's method as the textbooks give it. Each merge adds a bit to everything below it.
fn fewest_bits(counts: [Int]) -> Int {
  var weights = counts.filter(count => count > 0), bits = 0
  if weights.size == 1 { return weights[0] }
  while weights.size > 1 {
    weights.sort()
    merged = weights[0] + weights[1]
    weights.remove_range(0, 2)
    weights.push(merged)
    bits += merged
  }

  bits
}

test "every counted symbol gets a code, within the limit, and with no gaps" (
  tally: Tally,
  limit: Limit,
) {
  counts = tally.map(count => Int(count))
  lengths = lengths_for(counts, limit)
  expect is_complete(lengths)
  for symbol, length in lengths {
    expect length <= limit and (length > 0 or counts[symbol] == 0)
  }

  if lengths.all(length => length < limit) {
    expect total_bits(counts, lengths) == fewest_bits(counts)
  }
}

test "a code has at least two symbols" {
  expect lengths_for([0, 0, 0], 7) == [1, 1, 0]
  expect lengths_for([9, 0, 0], 7) == [1, 1, 0]
  expect lengths_for([0, 9, 0], 7) == [1, 1, 0]
  expect lengths_for([0, 0, 9], 7) == [1, 0, 1]
}

test "Fibonacci counts, which make the deepest tree, are kept to the limit" {
  var counts: List<Int> = [1, 1]
  for i in 2..each(9, 17, 19, 60) { counts.push(counts[i - 1] + counts[i - 2]) }
  limit = each(7, 15)
  lengths = lengths_for(counts, limit)
  expect is_complete(lengths) and lengths.all(length => 1 <= length <= limit)
  expect lengths.reversed().is_sorted()
}

test "the example in RFC 1951" {
  var codes = [u16(0); 8]
  assign_codes([3, 3, 3, 3, 3, 2, 4, 4], edit codes)

  // The RFC has 010, 011, 100, 101, 110, 00, 1110 and 1111, with the first bit on the left.
  expect codes == [0b010, 0b110, 0b001, 0b101, 0b011, 0b00, 0b0111, 0b1111]
}
