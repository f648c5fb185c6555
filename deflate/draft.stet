// A block that's still being fitted to its page. It can grow, back up and be cut at any byte.
//
// The input is only matched once. Tokens that the draft backs out of are kept, in case it comes
// forward again, and moving over one only changes a count.

must not panic

part proofs/draft

import ./block { Counts, Plan }
import ./format { Lengths, min_copy }
import ./matcher { Matcher }
import ./rfc
import ./token { Token, slot_count }

// Input is matched in batches of these sizes. A page matches up to one of the smallest in vain, and
// the tokens of the largest are still in the cache when they're counted.
const min_batch = 128
const max_batch = 2048

// How many tokens are counted between two looks at whether they've gone far enough.
const group_size = 8

// The first `counted` tokens are in the counts, and stand for the input before `position`.
pub type Draft { matcher: Matcher, counts: Counts, counted: Size, position: Size }

// It has been given only this input since it was restarted.
pub spec fn Draft.follows(self, input: [u8]) -> Bool {
  @has_counted(input) and @position == rfc.size_of(@matcher.tokens()[..@counted])
}

// This is the plan for the input's first `size` bytes, with the repeats that the draft has found.
pub spec fn Draft.has_plan(self, input: [u8], size: Int, plan: Plan) -> Bool {
  opaque

  @matcher.follows(input)
    and 0 <= size <= rfc.size_of(@matcher.tokens())
    and is_plan_of(cut(@matcher.tokens(), input, size), plan)
}

// A block of the input's first `size` bytes, with those repeats, takes more than this many bits.
pub spec fn Draft.overflows(self, input: [u8], size: Int, bits: Int) -> Bool {
  any plan: Plan { @has_plan(input, size, plan) and plan.bits > bits }
}

// Matching more input changes no plan.
pub spec fn Draft.keeps_plans(self, before: Draft, input: [u8]) -> Bool {
  every size: Size {
    every plan: Plan {
      if before.has_plan(input, size, plan) { @has_plan(input, size, plan) }
    }
  }
}

pub fn Draft.new(page_size: Size) -> Draft {
  Draft { matcher: Matcher.new(page_size), counts: Counts.new(), counted: 0, position: 0 }
}

// Starts a new block. Each call until the next restart has to be given the same input.
pub fn Draft.restart(edit self) {
  claim every input: List<u8> { @follows(input) }

  @matcher.restart()
  @counts = Counts.new()
  @counted = 0
  @position = 0
}

// Returns the plan, with its exact size, for a block of the input's first `size` bytes.
pub fn Draft.plan(edit self, input: [u8], size: Size) -> Plan {
  require size <= input.size
  proved require @follows(input)
  claim @follows(input) and @keeps_plans(old self, input) and @has_plan(input, size, result)

  @move_to(input, size)
  (tail, tail_size) = @tail(input, size)
  spec whole = @matcher.tokens()[..@counted]
  for i in 0..tail_size {
    invariant @counts.are_of(whole + tail[..i])

    spec before = @counts
    @counts.add(tail[i])
    proof block.counts_after_add(before, @counts, whole + tail[..i], tail[i])
  }

  proof block.counts_are_possible(@counts, whole + tail[..tail_size])
  plan = Plan.of(@counts)
  proof block.price_is_exact(plan, @counts, whole + tail[..tail_size])
  for i in reverse 0..tail_size {
    invariant @counts.are_of(whole + tail[..i])

    @counts.remove(tail[i])
  }

  proof plans_are_kept(old self, self, input)
  proof cut_is_found(@matcher.tokens(), @counted, input, size)
  plan
}

// Writes the block that `plan` priced for this size, and returns the bytes that it takes.
pub fn Draft.write(edit self, input: [u8], size: Size, plan: Plan, edit page: [u8]) -> Size {
  require size <= input.size, plan.bits <= 8 * page.size
  proved require @follows(input) and @has_plan(input, size, plan)
  claim result <= page.size and every i in result..page.size { page[i] == 0 }
  claim result == plan.bits.ceil_div(8) and rfc.holds(page, input[..size])
  claim @follows(input) and @keeps_plans(old self, input)

  @move_to(input, size)
  (tail, tail_size) = @tail(input, size)
  spec tokens = @matcher.tokens()[..@counted] + tail[..tail_size]
  proof {
    plans_are_kept(old self, self, input)
    cut_is_found(@matcher.tokens(), @counted, input, size)
    cut_spells(@matcher.tokens(), @counted, input, size)
  }

  used = plan.write(@matcher.tokens()[..@counted], tail[..tail_size], edit page)
  proof rfc.block_holds(page, plan.header(), tokens, input, size)
  used
}

// Counts just those literals and copies that end within the first `size` bytes.
simd fn Draft.move_to(edit self, input: [u8], size: Size) {
  proved require @follows(input) and size <= input.size
  claim @follows(input) and (old self).matcher.tokens().is_prefix_of(@matcher.tokens())
  claim is_cut(@matcher.tokens(), @counted, size)

  left = @spend(input, size - @position, 1, each => each.size())
  @position = size - left
}

// What it takes to get from the counted tokens to `size`, which is partway through the next copy.
// That's trimmed to fit, or spelled out if too little of it is left to be a copy.
fn Draft.tail(self, input: [u8], size: Size) -> ([Token; 2], Size) {
  proved require @follows(input)
    and size <= input.size
    and is_cut(@matcher.tokens(), @counted, size)
  claim result.1 <= 2 and result.0[..result.1] == tail_of(@matcher.tokens(), @counted, input, size)

  left = size - @position
  if left >= min_copy {
    return ([Token.copy_size(left), @matcher.tokens()[@counted + 1]], 2)
  }

  var tail = [Token.literal(0); 2]
  for i, byte in input[@position..size] { tail[i] = Token.literal(byte) }
  (tail, left)
}

// Guesses where the block would end if it were `spare_bits` longer than it is now, or shorter if
// that's negative, supposing that it kept these codes.
pub simd fn Draft.guess_end(edit self, input: [u8], lengths: Lengths, spare_bits: Int) -> Size {
  proved require @follows(input) and spare_bits.abs() <= 1 << 60
  claim @follows(input) and @keeps_plans(old self, input)

  // A symbol that has no code yet would get a long one, and a place in the table.
  var prices = [u8(0); slot_count]
  for slot, length in block.by_slot(lengths) {
    prices[slot] = token.extra_bits[slot] + if length == 0 { format.max_length } else { length }
  }

  before = @counted
  _ = @spend(input, spare_bits, 8, each => prices[each.slot])
  proof {
    tokens = @matcher.tokens()
    rfc.sizes_grow(tokens, min(before, @counted), max(before, @counted))
  }

  moved = size_of(@matcher.tokens()[min(before, @counted)..max(before, @counted)])
  @position += if @counted < before { -moved } else { moved }
  proof plans_are_kept(old self, self, input)
  @position
}

simd fn size_of(tokens: [Token]) -> Int {
  proved require rfc.size_of(tokens) <= 1 << 48
  claim result == rfc.size_of(tokens)

  var size = 0
  for number, each in tokens {
    invariant size == rfc.size_of(tokens[..number])

    size += each.size()
  }

  size
}

// Counts as many more literals and copies as the budget pays for, or takes some back if it's
// negative, and returns what's left of it. A byte of input seldom costs more than `byte_cost`.
inline fn Draft.spend(
  edit self,
  input: [u8],
  budget: Int,
  byte_cost: Int,
  cost: fn(Token) -> u16,
) -> Int {
  spec known = (old self).matcher.tokens()
  spec funds = budget + known[..old @counted].sum(each => cost(each))
  proved require @has_counted(input) and budget.abs() <= 1 << 60 and byte_cost >= 1
  claim @has_counted(input) and known.is_prefix_of(@matcher.tokens()) and @position == old @position
  claim result == funds - @matcher.tokens()[..@counted].sum(each => cost(each))
  claim (result >= 0 or @counted == 0)
    and pays_for_no_more(@matcher.tokens(), @counted, input, result, cost)

  var counted = @counted, left = budget
  while left >= 0 {
    invariant @matcher.follows(input) and known.is_prefix_of(@matcher.tokens())
    invariant left == funds - @matcher.tokens()[..counted].sum(each => cost(each))
    invariant min(budget, -group_size * max_cost) <= left <= budget
    decreases (1 << 48) - counted

    spec earlier = @matcher.tokens()
    if counted + group_size > @matcher.tokens().size {
      @matcher.extend(input, (left / byte_cost).clamp(min_batch, max_batch))
    }

    tokens = @matcher.tokens()
    prove tokens[..counted] == earlier[..counted] and known.is_prefix_of(tokens)
    if counted == tokens.size {
      prove tokens == earlier and rfc.size_of(tokens) == input.size
      break
    }

    if counted + group_size > tokens.size {
      count(edit @counts, tokens, counted)
      left -= cost(tokens[counted])
      counted += 1
    }

    spec second = counted
    while left >= 0 and counted + group_size <= tokens.size {
      invariant second <= counted <= tokens.size and @counts.are_of(tokens[..counted])
      invariant left == funds - tokens[..counted].sum(each => cost(each))

      var total = 0
      for k in 0..group_size {
        invariant left - total == funds - tokens[..counted + k].sum(each => cost(each))

        count(edit @counts, tokens, counted + k)
        total += cost(tokens[counted + k])
      }

      left -= total
      counted += group_size
    }
  }

  // The two tokens of a copy stay together.
  tokens = @matcher.tokens()
  while counted > 0 and (left < 0 or (counted < tokens.size and tokens[counted].is_distance())) {
    invariant 0 <= counted <= tokens.size and @counts.are_of(tokens[..counted])
    invariant left == funds - tokens[..counted].sum(each => cost(each))
    invariant left < 0 or pays_for_no_more(tokens, counted, input, left, cost)

    counted -= 1
    uncount(edit @counts, tokens, counted)
    left += cost(tokens[counted])
  }

  proof if tokens.size > 0 { rfc.token_is_true(tokens, 0, input) }
  @counted = counted
  left
}

inline fn count(edit counts: Counts, tokens: [Token], number: Int) {
  proved require 0 <= number < tokens.size and counts.are_of(tokens[..number])
  claim counts.are_of(tokens[..number + 1])

  counts.add(tokens[number])
}

inline fn uncount(edit counts: Counts, tokens: [Token], number: Int) {
  proved require 0 <= number < tokens.size and counts.are_of(tokens[..number + 1])
  claim counts.are_of(tokens[..number])

  counts.remove(tokens[number])
}
