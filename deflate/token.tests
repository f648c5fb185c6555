test "every size of copy is its symbol's base and extra bits" {
  for size in min_copy..=max_copy {
    token = Token.repeat(size, 1)
    expect format.copy_bases[token.symbol - first_copy_symbol] + token.size_extra == size
    expect Int(token.size_extra) < 1 << symbol_extra_bits[token.symbol]
  }

  // Symbol 284 could spell 258 too, but the format gives that size a symbol of its own.
  expect Token.repeat(257, 1).symbol == 284 and Token.repeat(258, 1).symbol == 285
}

test "every distance is its symbol's base and extra bits" {
  for distance in 1..=max_distance {
    token = Token.repeat(3, distance)
    expect format.distance_bases[token.distance_symbol] + token.distance_extra == distance
    expect Int(token.distance_extra) < 1 << distance_extra_bits[token.distance_symbol]
  }
}

test "a trimmed copy keeps its distance" (size: CopySize, distance: Distance) {
  if size < max_copy {
    expect Token.repeat(max_copy, distance).trimmed(size) == Token.repeat(size, distance)
  }
}
