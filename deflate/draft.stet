// A block that's still being fitted to its page. It can grow, back up and be cut at any byte.
//
// The input is only matched once. Tokens that the draft backs out of are kept, in case it comes
// forward again, and moving over one only changes a count.

import ./block { Counts, Plan }
import ./format { Lengths, min_copy }
import ./matcher { Matcher }
import ./token { Token, slot_count }

// Input is matched in batches of these sizes. A page matches up to one of the smallest in vain, and
// the tokens of the largest are still in the cache when they're counted.
const min_batch = 128
const max_batch = 2048

// How many tokens are counted between two looks at whether they've gone far enough.
const group_size = 8

// The first `counted` tokens are in the counts, and stand for the input before `position`.
pub type Draft { matcher: Matcher, counts: Counts, counted: Size, position: Size }

pub fn Draft.new(page_size: Size) -> Draft {
  Draft { matcher: Matcher.new(page_size), counts: Counts.new(), counted: 0, position: 0 }
}

// Starts a new block. Each call until the next restart has to be given the same input.
pub fn Draft.restart(edit self) {
  @matcher.restart()
  @counts = Counts.new()
  @counted = 0
  @position = 0
}

// Returns the plan, with its exact size, for a block of the input's first `size` bytes.
pub fn Draft.plan(edit self, input: [u8], size: Size) -> Plan {
  require size <= input.size

  @move_to(input, size)
  (tail, tail_size) = @tail(input, size)
  for each in tail[..tail_size] { @counts.add(each) }
  plan = Plan.of(@counts)
  for each in tail[..tail_size] { @counts.remove(each) }
  plan
}

// Writes the block that `plan` priced for this size, and returns the bytes that it takes. The draft
// has to be restarted afterward.
pub fn Draft.write(edit self, input: [u8], size: Size, plan: Plan, edit page: [u8]) -> Size {
  require size <= input.size, plan.bits <= 8 * page.size
  claim result <= page.size and every i in result..page.size { page[i] == 0 }

  @move_to(input, size)
  (tail, tail_size) = @tail(input, size)
  plan.write(@matcher.tokens()[..@counted], tail[..tail_size], edit page)
}

// Counts just those literals and copies that end within the first `size` bytes.
simd fn Draft.move_to(edit self, input: [u8], size: Size) {
  @position = size - @spend(input, size - @position, 1, each => each.size())
}

// What it takes to get from the counted tokens to `size`, which is partway through the next copy.
// That's trimmed to fit, or spelled out if too little of it is left to be a copy.
fn Draft.tail(self, input: [u8], size: Size) -> ([Token; 2], Size) {
  left = size - @position
  if left >= min_copy {
    return ([Token.copy_size(left), @matcher.tokens()[@counted + 1]], 2)
  }

  var tail = [Token.literal(0); 2]
  for i, byte in input[@position..size] { tail[i] = Token.literal(byte) }
  (tail, left)
}

// Guesses where the block would end if it were `spare_bits` longer than it is now, or shorter if
// that's negative, supposing that it kept these codes.
pub simd fn Draft.guess_end(edit self, input: [u8], lengths: Lengths, spare_bits: Int) -> Size {
  // A symbol that has no code yet would get a long one, and a place in the table.
  var prices = [u8(0); slot_count]
  for slot, length in block.by_slot(lengths) {
    prices[slot] = token.extra_bits[slot] + if length == 0 { format.max_length } else { length }
  }

  before = @counted
  _ = @spend(input, spare_bits, 8, each => prices[each.slot])
  moved = size_of(@matcher.tokens()[min(before, @counted)..max(before, @counted)])
  @position += if @counted < before { -moved } else { moved }
  @position
}

simd fn size_of(tokens: [Token]) -> Int {
  var size = 0
  for each in tokens { size += each.size() }
  size
}

// Counts as many more literals and copies as the budget pays for, or takes some back if it's
// negative, and returns what's left of it. A byte of input seldom costs more than `byte_cost`.
inline fn Draft.spend(
  edit self,
  input: [u8],
  budget: Int,
  byte_cost: Int,
  cost: fn(Token) -> u16,
) -> Int {
  var counted = @counted, left = budget
  while left >= 0 {
    if counted + group_size > @matcher.tokens().size {
      @matcher.extend(input, (left / byte_cost).clamp(min_batch, max_batch))
    }

    tokens = @matcher.tokens()
    if counted == tokens.size { break }
    if counted + group_size > tokens.size {
      @counts.add(tokens[counted])
      left -= cost(tokens[counted])
      counted += 1
    }

    while left >= 0 and counted + group_size <= tokens.size {
      var total = 0
      for k in 0..group_size {
        @counts.add(tokens[counted + k])
        total += cost(tokens[counted + k])
      }

      left -= total
      counted += group_size
    }
  }

  // The two tokens of a copy stay together.
  tokens = @matcher.tokens()
  while counted > 0 and (left < 0 or (counted < tokens.size and tokens[counted].is_distance())) {
    counted -= 1
    @counts.remove(tokens[counted])
    left += cost(tokens[counted])
  }

  @counted = counted
  left
}
