// Builds the prefix codes that DEFLATE uses (RFC 1951, section 3.2.2).

import sorted/numbers
import ./format { Length, max_length, symbol_slots }

// A sort key has a symbol's count above the symbol itself.
const symbol_bits = 9

const no_weight = 1 << 60

type Weight = Int where 0 <= it <= no_weight

// Gives each symbol a length, so that the symbols that were counted take few bits: the fewest
// possible, unless that needs a code longer than the limit. The code has no gaps, since other
// decoders refuse those, so if fewer than two symbols were counted, others get codes as well.
pub fn choose_lengths(counts: [Int], limit: Int, edit lengths: [Length]) {
  require 1 <= limit <= max_length, 2 <= counts.size <= min(symbol_slots, 1 << limit)
  require lengths.size == counts.size

  lengths.fill(0)
  var keys = [u64(0); symbol_slots], used = 0
  for symbol, count in counts {
    keys[used] = (u64(count) << symbol_bits) | u64(symbol)
    used += Int(count != 0)
  }

  if used < 2 {
    lengths[0] = 1
    lengths[if used == 1 { max(symbol_of(keys[0]), 1) } else { 1 }] = 1
    return
  }

  numbers.sort_u64s(edit keys[..used])
  var leaves = leaves_by_depth(keys[..used], limit)
  repair_overflow(edit leaves, limit)

  // The rarest symbols come first, and get the longest codes.
  var next = 0
  for length in reverse 1..=limit {
    for key in keys[next..next + leaves[length]] { lengths[symbol_of(key)] = u8(length) }
    next += leaves[length]
  }
}

fn symbol_of(key: u64) -> Int { Int(key & ((1 << symbol_bits) - 1)) }

// Builds a Huffman tree on the sorted keys, and counts its leaves at each depth. Those that are
// deeper than the limit are counted at the limit.
fn leaves_by_depth(keys: [u64], limit: Int) -> [Int; max_length + 1] {
  require 2 <= keys.size <= symbol_slots, 1 <= limit <= max_length

  // Branches are made in order of weight, so the two lightest nodes are always among the first two
  // leaves and the first two branches. Each list ends with weights too large to be chosen.
  var leaf_weights: [Weight; symbol_slots + 2] = [no_weight; symbol_slots + 2]
  var branch_weights: [Weight; symbol_slots + 2] = [no_weight; symbol_slots + 2]
  for leaf, key in keys { leaf_weights[leaf] = Int(key >> symbol_bits) }

  // Which list wins is hard to predict, so this has no jumps. A leaf wins a tie.
  var first_children = [u16(0); symbol_slots], next_branch = 0
  root = keys.size - 2
  for branch in 0..=root {
    first_children[branch] = u16(next_branch)
    next_leaf = 2 * branch - next_branch
    (leaf_0, leaf_1) = (leaf_weights[next_leaf], leaf_weights[next_leaf + 1])
    (branch_0, branch_1) = (branch_weights[next_branch], branch_weights[next_branch + 1])
    branch_weights[branch] = min(leaf_0 + min(leaf_1, branch_0), branch_0 + branch_1)
    next_branch += Int(branch_0 < leaf_1) + Int(branch_1 < leaf_0)
  }

  // The branches at each depth are side by side, just before those that are one level up. Each of
  // those has two children, and the ones that aren't branches are leaves.
  var leaves = [0; max_length + 1], start = root, end = root + 1, depth = 1
  while start < end {
    first_child = Int(first_children[start])
    leaves[min(depth, limit)] += 2 * (end - start) - (start - first_child)
    (start, end, depth) = (first_child, start, depth + 1)
  }

  leaves
}

// Leaves that were raised to the limit need more codes than there are. Each pass makes room for one
// of them, by moving the deepest leaf that's above the limit down a level, to be its sibling.
fn repair_overflow(edit leaves: [Int; max_length + 1], limit: Int) {
  require 1 <= limit <= max_length

  var needed = 0
  for length in 1..=limit { needed += leaves[length] << (limit - length) }
  for _ in (1 << limit)..needed {
    depth = leaves[..limit].find_last_where(count => count > 0) else panic("too many symbols")
    leaves[depth] -= 1
    leaves[depth + 1] += 2
    leaves[limit] -= 1
  }
}

// Gives each symbol that has a length its code, with the bit that's sent first in the lowest place.
// If the lengths need more codes than there are, some of the codes will clash.
pub fn assign_codes(lengths: [Length], edit codes: [u16]) {
  require codes.size == lengths.size

  // Codes are counted in the top bits of a u16, so reversing it brings one to the bottom. The count
  // wraps to 0 after the last code.
  var spans = [u16(0); max_length + 1], next = [u16(0); max_length + 1]
  for length in lengths { spans[length] +%= span(length) }
  for length in 1..max_length { next[length + 1] = next[length] +% spans[length] }
  for symbol, length in lengths {
    codes[symbol] = next[length].reverse_bits()
    next[length] +%= span(length)
  }
}

// How many of the 16-bit strings start with one code of this length. It's 0 for no code.
fn span(length: Length) -> u16 { u16.wrap(0x1_0000 >> Int(length)) }
