fn Token.extra(self) -> Int { Int(@value) - Int(bases[@slot]) }

test "every size of copy is its symbol's base and extra bits" {
  for size in min_copy..=max_copy {
    token = Token.copy_size(size)
    expect format.copy_bases[token.slot - first_copy_symbol] + token.extra() == size
    expect 0 <= token.extra() < 1 << extra_bits[token.slot] and token.size() == size
  }

  // Symbol 284 could spell 258 too, but the format gives that size a symbol of its own.
  expect Token.copy_size(257).slot == 284 and Token.copy_size(258).slot == 285
}

test "every distance is its symbol's base and extra bits" {
  for distance in 1..=max_distance {
    token = Token.distance(distance)
    expect format.distance_bases[token.slot - first_distance_slot] + token.extra() == distance
    expect 0 <= token.extra() < 1 << extra_bits[token.slot] and token.size() == 0
  }
}

test "no token can have a symbol that DEFLATE forbids" {
  forbidden = [286, 287, first_distance_slot + 30, first_distance_slot + 31]
  for slot in 0..slot_count { expect (Slot.of(slot) is none) == forbidden.has(slot) }
  expect Slot.of(slot_count) is none
}
