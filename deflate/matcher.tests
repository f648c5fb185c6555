import ../inputs { Piece, noise, prose }
import ./model
import ./samples { block_of, copy_of, literal_of }

fn Matcher.all_tokens(edit self, input: [u8], batch: Size = 100) -> List<Token> {
  @restart()
  while @at < input.size { @extend(input, batch) }
  copy @tokens()
}

fn tokens_of(input: [u8], batch: Size = 100) -> List<Token> {
  var matcher = Matcher.new(4096)
  matcher.all_tokens(input, batch)
}

test "the tokens spell the input, however many are asked for at a time" (pieces: List<Piece>) {
  input = inputs.joined(pieces)
  tokens = tokens_of(input)
  expect model.inflate(block_of(tokens)).output == input
  expect tokens_of(input, 1) == tokens
}

test "a run is one literal and then the longest copies" {
  expect tokens_of(List.filled(600, u8(7)))
    == literal_of(7) + copy_of(258, 1) + copy_of(258, 1) + copy_of(83, 1)
}

test "a copy is put off if the next byte starts a longer one" {
  tokens = tokens_of("abcd-bcdefghijk+abcdefghijk")
  expect tokens.last_items(3) == literal_of('a') + copy_of(10, 12)
}

test "a copy reaches back as far as the format allows, and no further" {
  start = noise(40)
  distance = each(32_767, 32_768, 32_769, 65_536, 65_537)
  input = start + List.filled(distance - 40, u8(0)) + start
  tokens = tokens_of(input)
  expect model.inflate(block_of(tokens)).output == input
  expect (tokens[tokens.size - 2].size() == 40) == (distance <= 32_768)
}

test "positions may wrap around, and earlier input leaves no trace" {
  input = prose(40_000) + List.filled(40_000, u8(0)) + prose(60_000)
  var matcher = Matcher.new(4096)
  _ = matcher.all_tokens(prose(70_000, 2))
  tokens = matcher.all_tokens(input)
  expect tokens == tokens_of(input)
  expect model.inflate(block_of(tokens)).output == input
}

test "three bytes are copied only from nearby" {
  distance = each(4, 1024, 1025)
  tokens = tokens_of(concat(["abc", List.filled(distance - 3, u8(0)), "abc!"]))
  expect tokens[..tokens.size - 1].ends_with(copy_of(3, distance)) == (distance <= 1024)
}

test "a repeat is still found after a long stretch with none" {
  start = noise(3000)
  tokens = tokens_of(start + start)
  expect tokens.count(each => not each.is_distance()) <= 3000 + max_step + 3000.ceil_div(max_copy)
}
