// Builds the prefix codes that DEFLATE uses (RFC 1951, section 3.2.2).

must not panic

part proofs/huffman

import sorted/numbers
import ./code { code_space }
import ./format { Length, max_length, symbol_slots }

// A sort key has a symbol's count above the symbol itself.
const symbol_bits = 9

// No input has this many bytes, so no symbol comes up more often.
pub const max_count = 1 << 50

const no_weight = 1 << 60

type Weight = Int where 0 <= it <= no_weight

// Gives each symbol a length, so that the symbols that were counted take few bits: the fewest
// possible, unless that needs a code longer than the limit. The code has no gaps, since other
// decoders refuse those, so if fewer than two symbols were counted, others get codes as well.
pub fn choose_lengths(counts: [Int], limit: Int, edit lengths: [Length]) {
  require 1 <= limit <= max_length, 2 <= counts.size <= min(symbol_slots, 1 << limit)
  require lengths.size == counts.size
  proved require every count in counts { 0 <= count <= max_count }

  claim code.is_complete(lengths)
  claim every symbol, length in lengths {
    length <= limit and if counts[symbol] > 0 { length > 0 } else { length == 0 or symbol <= 1 }
  }

  lengths.fill(0)
  var keys = [u64(0); symbol_slots], used = 0
  for symbol, count in counts {
    invariant 0 <= used <= symbol and weight_of(keys[..used]) <= used * max_count
    invariant every key in keys[..used] { symbol_of(key) < symbol and counts[symbol_of(key)] > 0 }
    invariant every other in 0..counts.size {
      keys_for(keys[..used], other) == Int(other < symbol and counts[other] > 0)
    }

    keys[used] = (u64(count) << symbol_bits) | u64(symbol)
    used += Int(count != 0)
  }

  if used < 2 {
    lengths[0] = 1
    lengths[if used == 1 { max(symbol_of(keys[0]), 1) } else { 1 }] = 1
    return
  }

  prove every other in 0..counts.size { keys_for(keys[..used], other) == Int(counts[other] > 0) }
  spec unsorted = keys[..used]
  numbers.sort_u64s(edit keys[..used])
  proof order_is_ignored(keys[..used], unsorted)
  prove every key in keys[..used] { symbol_of(key) < counts.size }
  var leaves = leaves_by_depth(keys[..used], limit)
  repair_overflow(edit leaves, limit)

  // The rarest symbols come first, and get the longest codes.
  hand_out(keys[..used], leaves, limit, edit lengths)
}

inline fn hand_out(keys: [u64], leaves: [Int; max_length + 1], limit: Int, edit lengths: [Length]) {
  proved require 1 <= limit <= max_length and has_leaves(leaves, keys.size, limit)
  proved require every key in keys { symbol_of(key) < lengths.size }
  proved require every symbol, length in lengths { length == 0 and keys_for(keys, symbol) <= 1 }

  claim code.space_of(lengths) == space_above(leaves, limit + 1)
  claim every symbol, length in lengths {
    length <= limit and (length > 0) == (keys_for(keys, symbol) > 0)
  }

  var next = 0
  for length in reverse 1..limit + 1 {
    invariant 0 <= next and next + leaves[..length].sum() == keys.size
    invariant code.space_of(lengths) + space_above(leaves, length) == space_above(leaves, limit + 1)
    invariant every symbol, each in lengths {
      each <= limit and (each > 0) == (keys_for(keys[..next], symbol) > 0)
    }

    spec before = code.space_of(lengths)
    for at in next..next + leaves[length] {
      invariant code.space_of(lengths) == before + (at - next) * code.span(length)
      invariant every symbol, each in lengths {
        each <= limit and (each > 0) == (keys_for(keys[..at], symbol) > 0)
      }

      lengths[symbol_of(keys[at])] = u8(length)
    }

    next += leaves[length]
  }
}

fn symbol_of(key: u64) -> Int { Int(key & ((1 << symbol_bits) - 1)) }

// Builds a Huffman tree on the sorted keys, and counts its leaves at each depth. Those that are
// deeper than the limit are counted at the limit.
fn leaves_by_depth(keys: [u64], limit: Int) -> [Int; max_length + 1] {
  require 2 <= keys.size <= symbol_slots, 1 <= limit <= max_length
  proved require weight_of(keys) < no_weight
  claim has_leaves(result, keys.size, limit) and is_repairable(result, limit)

  // Branches are made in order of weight, so the two lightest nodes are always among the first two
  // leaves and the first two branches. Each list ends with weights too large to be chosen.
  var leaf_weights: [Weight; symbol_slots + 2] = [no_weight; symbol_slots + 2]
  var branch_weights: [Weight; symbol_slots + 2] = [no_weight; symbol_slots + 2]
  for leaf, key in keys {
    invariant leaf_weights[..leaf].sum() == weight_of(keys[..leaf])
    invariant every i in leaf..leaf_weights.size { leaf_weights[i] == no_weight }

    leaf_weights[leaf] = Int(key >> symbol_bits)
  }

  // Which list wins is hard to predict, so this has no jumps. A leaf wins a tie.
  var first_children = [u16(0); symbol_slots], next_branch = 0
  root = keys.size - 2
  for branch in 0..root + 1 {
    invariant 0 <= next_branch <= max(branch - 1, 0) and 2 * branch - next_branch <= keys.size
    invariant branch_weights[next_branch..branch].sum()
        + leaf_weights[2 * branch - next_branch..keys.size].sum()
      < no_weight
    invariant every i in branch..branch_weights.size { branch_weights[i] == no_weight }
    invariant every i in 0..branch { first_children[i] <= max(i - 1, 0) }
    invariant every i in 1..branch { 0 <= first_children[i] - first_children[i - 1] <= 2 }
    invariant branch == 0 or 0 <= next_branch - first_children[branch - 1] <= 2

    first_children[branch] = u16(next_branch)
    next_leaf = 2 * branch - next_branch
    (leaf_0, leaf_1) = (leaf_weights[next_leaf], leaf_weights[next_leaf + 1])
    (branch_0, branch_1) = (branch_weights[next_branch], branch_weights[next_branch + 1])
    branch_weights[branch] = min(leaf_0 + min(leaf_1, branch_0), branch_0 + branch_1)
    next_branch += Int(branch_0 < leaf_1) + Int(branch_1 < leaf_0)
  }

  // The branches at each depth are side by side, just before those that are one level up. Each of
  // those has two children, and the ones that aren't branches are leaves.
  var leaves = [0; max_length + 1], start = root, end = root + 1, depth = 1
  while start < end {
    invariant 0 <= start <= end <= root + 1 and 1 <= depth <= root + 2 - end
    invariant start == if end > root { next_branch } else { Int(first_children[end]) }
    invariant has_leaves(leaves, keys.size - (2 * end - start), min(depth - 1, limit))
    invariant space_above(leaves, limit) <= code_space
    invariant if depth <= limit {
      space_above(leaves, limit + 1) + 2 * (end - start) * code.span(depth) == code_space
    } else {
      space_above(leaves, limit + 1) + (end - start) * code.span(limit) >= code_space
    }

    decreases end

    first_child = Int(first_children[start])
    leaves[min(depth, limit)] += 2 * (end - start) - (start - first_child)
    (start, end, depth) = (first_child, start, depth + 1)
  }

  leaves
}

// Leaves that were raised to the limit need more codes than there are. Each pass makes room for one
// of them, by moving the deepest leaf that's above the limit down a level, to be its sibling.
fn repair_overflow(edit leaves: [Int; max_length + 1], limit: Int) {
  require 1 <= limit <= max_length
  spec count = (old leaves).sum()
  proved require has_leaves(leaves, count, limit) and is_repairable(leaves, limit)
  proved require count <= 1 << limit
  claim has_leaves(leaves, count, limit) and space_above(leaves, limit + 1) == code_space

  var needed = 0
  for length in 1..limit + 1 {
    invariant needed * code.span(limit) == space_above(leaves, length)
    invariant 0 <= needed <= length << 30

    needed += leaves[length] << (limit - length)
  }

  for made in 0..needed - (1 << limit) {
    invariant has_leaves(leaves, count, limit) and space_above(leaves, limit) <= code_space
    invariant space_above(leaves, limit + 1) == (needed - made) * code.span(limit)

    prove any each in leaves[..limit] { each > 0 }
    depth = leaves[..limit].find_last_where(each => each > 0) else never
    leaves[depth] -= 1
    leaves[depth + 1] += 2
    leaves[limit] -= 1
  }
}

// Gives each symbol that has a length its code, with the bit that's sent first in the lowest place.
// If the lengths need more codes than there are, some of the codes will clash.
pub fn assign_codes(lengths: [Length], edit codes: [u16]) {
  require codes.size == lengths.size
  claim every symbol, length in lengths {
    length == 0 or codes[symbol] == code.code_of(lengths, symbol)
  }

  // Codes are counted in the top bits of a u16, so reversing it brings one to the bottom. The count
  // wraps to 0 after the last code.
  var spans = [u16(0); max_length + 1], next = [u16(0); max_length + 1]
  for symbol, length in lengths {
    invariant every k in 1..=max_length {
      spans[k] == 2 * code.space_at(lengths[..symbol], k) % 0x1_0000
    }

    spans[length] +%= span(length)
  }

  for length in 1..max_length {
    invariant every k in 1..=length { next[k] == 2 * code.space_below(lengths, k) % 0x1_0000 }

    next[length + 1] = next[length] +% spans[length]
  }

  for symbol, length in lengths {
    invariant every k in 1..=max_length {
      next[k] == 2 * (code.space_below(lengths, k) + code.space_at(lengths[..symbol], k)) % 0x1_0000
    }

    invariant every i in 0..symbol { lengths[i] == 0 or codes[i] == code.code_of(lengths, i) }

    codes[symbol] = next[length].reverse_bits()
    next[length] +%= span(length)
  }
}

// How many of the 16-bit strings start with one code of this length. It's 0 for no code.
fn span(length: Length) -> u16 {
  claim result == 2 * code.span(length)

  u16.wrap(0x1_0000 >> Int(length))
}
