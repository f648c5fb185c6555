import ../inputs { Piece, echoes, noise, prose, repeated, rows, short_runs, versions, zeros }
import ./model
import ./plain
import ./samples { block_of, copy_of, literal_of }

fn Matcher.all_tokens(edit self, input: [u8], batch: Size = 100) -> List<Token> {
  @restart()
  while @cursor.at < input.size { @extend(input, batch) }
  copy @tokens()
}

fn tokens_of(input: [u8], batch: Size = 100) -> List<Token> {
  var matcher = Matcher.new(4096)
  matcher.all_tokens(input, batch)
}

test "the tokens spell the input, however many are asked for at a time" (pieces: List<Piece>) {
  input = inputs.joined(pieces)
  tokens = tokens_of(input)
  expect model.inflate(block_of(tokens)).output == input
  expect tokens_of(input, 1) == tokens
}

test "a run is one literal and then the longest copies" {
  expect tokens_of(List.filled(600, u8(7)))
    == literal_of(7) + copy_of(258, 1) + copy_of(258, 1) + copy_of(83, 1)
}

test "a copy is put off if the next byte starts a longer one" {
  tokens = tokens_of("abcd-bcdefghijk+abcdefghijk")
  expect tokens.last_items(3) == literal_of('a') + copy_of(10, 12)
}

test "a copy reaches back as far as the format allows, and no further" {
  start = noise(40)
  distance = each(32_767, 32_768, 32_769, 65_536, 65_537)
  input = start + zeros(distance - 40) + start
  tokens = tokens_of(input)
  expect model.inflate(block_of(tokens)).output == input
  expect (tokens[tokens.size - 2].size() == 40) == (distance <= 32_768)
}

test "positions may wrap around, and earlier input leaves no trace" {
  input = prose(40_000) + zeros(40_000) + prose(60_000)
  var matcher = Matcher.new(4096)
  _ = matcher.all_tokens(prose(70_000, 2))
  tokens = matcher.all_tokens(input)
  expect tokens == tokens_of(input)
  expect model.inflate(block_of(tokens)).output == input
}

test "three bytes are copied only from nearby" {
  distance = each(4, 1024, 1025)
  tokens = tokens_of(concat(["abc", zeros(distance - 3), "abc!"]))
  expect tokens[..tokens.size - 1].ends_with(copy_of(3, distance)) == (distance <= 1024)
}

test "a repeat is still found after a long stretch with none" {
  start = noise(3000)
  tokens = tokens_of(start + start)
  expect tokens.count(each => not each.is_distance()) <= 3000 + max_step + 3000.ceil_div(max_copy)
}

fn check_against_plain(input: [u8]) {
  var matcher = plain.Matcher.new(input, 4096), expected = List<Token>(), number = 0
  while matcher.token(number) is some(each) {
    expected.append(
      if each.distance == 0 { literal_of(each.byte) } else { copy_of(each.size, each.distance) }
    )
    number += 1
  }

  expect tokens_of(input) == expected
}

test "generated input gives the plain matcher's tokens" (pieces: List<Piece>) {
  check_against_plain(inputs.joined(pieces))
}

test "long input gives the plain matcher's tokens" {
  seed = each(1..=4)
  check_against_plain(echoes(200_000, seed) + noise(5000, seed) + rows(9000, seed))
}

test "input that ends anywhere gives the plain matcher's tokens" {
  input = each(prose(400), rows(400), zeros(400), noise(400))
  for size in 0..input.size { check_against_plain(input[..size]) }
}

test "a copy can be put off past the positions that are linked" {
  // Each byte of the last line starts a copy that's one longer than the one before.
  line = noise(70)
  var input = List<u8>()
  for start in 0..30 { input.extend(line[start..2 * start + 4]) }
  for gap in 0..100 {
    check_against_plain(input + noise(gap % 31, 2) + input[..gap] + line + noise(80, 3))
  }
}

test "three bytes are copied from a skipped position, through a link that has wrapped around" {
  start = noise(250)
  window = start + zeros(32_768 - 250)
  input = concat([window, window, start, "?", start[160..163], "!", noise(99, 2)])
  expect tokens_of(input).has(Token.distance(91))
  check_against_plain(input)
}

test "the zeros of sparse sectors are seldom copied from an earlier sector" {
  var input = List<u8>()
  for sector in 0..100 { input.append(noise(4, sector) + zeros(508)) }
  expect tokens_of(input).count(each => each.is_distance() and each.value >= 256) < 30
}

test "versions of a file give the plain matcher's tokens, wherever they end" (seed: u8, cut: u16) {
  size = 10 + 7 * Int(seed)
  file = if seed % 2 == 0 { prose(size, seed) } else { noise(size, seed) }
  check_against_plain(versions(2 * size + Int(cut) % 4000, file, seed % 5, seed))
}

type Stretches = List<(u16, u16)> where it.size <= 4

test "patterns of runs give the plain matcher's tokens, wherever they end" (stretches: Stretches) {
  check_against_plain(stretches.flat_map(((seed, size)) => repeated(size % 4000, short_runs(seed))))
}

test "a long run of wide samples doesn't make it forget the pattern's distance" {
  pattern = repeated(400, [1, 0, 0, 0]) + repeated(400, [2, 0, 0, 0])
  input = repeated(40_000, pattern)
  expect tokens_of(input).count(each => 0 < each.size() < max_copy) < 30
  check_against_plain(input)
}
