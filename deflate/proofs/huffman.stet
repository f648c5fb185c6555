part of huffman

// The space that the leaves with a depth below `end` take.
spec fn space_above(leaves: [Int], end: Int) -> Int {
  require 0 <= end <= leaves.size

  if end == 0 {
    0
  } else {
    space_above(leaves, end - 1) + leaves[end - 1] * code.span(end - 1)
  }
}

proof fn space_with(leaves: [Int], depth: Int, count: Int, end: Int) {
  require 0 <= depth < leaves.size, 0 <= end <= leaves.size

  about space_above(leaves.with_item_at(depth, count), end)
  claim space_above(leaves.with_item_at(depth, count), end)
    == space_above(leaves, end)
      + if depth < end { (count - leaves[depth]) * code.span(depth) } else { 0 }
}

// There are this many leaves, at depths from 1 to the limit.
spec fn has_leaves(leaves: [Int], count: Int, limit: Int) -> Bool {
  leaves.sum() == count
    and every depth, each in leaves { each >= 0 and (each == 0 or 1 <= depth <= limit) }
}

// The leaves take all of the space. If they take more, it's only because of those at the limit.
spec fn is_repairable(leaves: [Int], limit: Int) -> Bool {
  require 0 <= limit < leaves.size

  space_above(leaves, limit) <= code_space <= space_above(leaves, limit + 1)
}

spec fn weight_of(keys: [u64]) -> Int { keys.sum(key => Int(key >> symbol_bits)) }

spec fn keys_for(keys: [u64], symbol: Int) -> Int { keys.count(key => symbol_of(key) == symbol) }

proof fn order_is_ignored(a: [u64], b: [u64]) {
  require is_permutation(a, b)
  claim weight_of(a) == weight_of(b)
  claim every symbol in 0..symbol_slots { keys_for(a, symbol) == keys_for(b, symbol) }
}
