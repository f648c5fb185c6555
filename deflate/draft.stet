// A block that's still being fitted to its page. It can grow, back up and be cut at any byte.
//
// The input is only matched once. Tokens that the draft backs out of are kept, in case it comes
// forward again, and moving over one only changes two counts.

import ./block { Counts, Plan }
import ./format { Lengths, distance_slots, min_copy, symbol_slots }
import ./matcher { Matcher }
import ./token { Token }

// Up to about this many tokens are matched in vain for each page.
const batch_size = 64

// The first `counted` tokens are in the counts, and stand for the input before `position`.
pub type Draft {
  matcher: Matcher,
  tokens: List<Token>,
  counts: Counts,
  counted: Size,
  position: Size,
}

pub fn Draft.new(page_size: Size) -> Draft {
  Draft {
    matcher: Matcher.new(page_size),
    tokens: [],
    counts: Counts.new(),
    counted: 0,
    position: 0,
  }
}

// Starts a new block. Each call until the next restart has to be given the same input.
pub fn Draft.restart(edit self) {
  @matcher.restart()
  @tokens.clear()
  @counts = Counts.new()
  @counted = 0
  @position = 0
}

// Returns the plan, with its exact size, for a block of the input's first `size` bytes.
pub fn Draft.plan(edit self, input: [u8], size: Size) -> Plan {
  require size <= input.size

  @move_to(input, size)
  (tail, tail_size) = @tail(input, size)
  for each in tail[..tail_size] { @counts.add(each) }
  plan = Plan.of(@counts)
  for each in tail[..tail_size] { @counts.remove(each) }
  plan
}

// Writes the block that `plan` priced for this size, and returns the bytes that it takes. The draft
// has to be restarted afterward.
pub fn Draft.write(edit self, input: [u8], size: Size, plan: Plan, edit page: [u8]) -> Size {
  require size <= input.size, plan.bits <= 8 * page.size
  claim result <= page.size and every i in result..page.size { page[i] == 0 }

  @move_to(input, size)
  (tail, tail_size) = @tail(input, size)
  @tokens.truncate(@counted)
  @tokens.extend(tail[..tail_size])
  plan.write(@tokens, edit page)
}

// Counts just those tokens that end within the first `size` bytes.
fn Draft.move_to(edit self, input: [u8], size: Size) {
  @back_up_while((_, end) => end > size)
  @advance_while(input, (_, end) => end <= size)
}

// What it takes to get from the counted tokens to `size`, which is partway through the next copy.
// That's trimmed to fit, or spelled out if too little of it is left to be a copy.
fn Draft.tail(self, input: [u8], size: Size) -> ([Token; min_copy - 1], Size) {
  var tail = [Token.literal(0); min_copy - 1]
  left = size - @position
  if left >= min_copy {
    tail[0] = @tokens[@counted].trimmed(left)
    return (tail, 1)
  }

  for i, byte in input[@position..size] { tail[i] = Token.literal(byte) }
  (tail, left)
}

// Guesses where the block would end if it were `spare_bits` longer than it is now, or shorter if
// that's negative, supposing that it kept these codes.
pub fn Draft.guess_end(edit self, input: [u8], lengths: Lengths, spare_bits: Int) -> Size {
  prices = Prices.of(lengths)
  var spare = spare_bits
  @back_up_while((each, _) => {
    if spare >= 0 { return false }
    spare += prices.of_token(each)
    true
  })

  @advance_while(input, (each, _) => {
    spare -= prices.of_token(each)
    spare >= 0
  })

  @position
}

// In both of these, the test is given a token and the position where it ends.
inline fn Draft.advance_while(edit self, input: [u8], is_wanted: fn(Token, Int) -> Bool) {
  var counted = @counted, position = @position
  while position < input.size {
    if counted == @tokens.size { @matcher.extend(input, batch_size, edit @tokens) }
    next = @tokens[counted]
    if not is_wanted(next, position + next.size) { break }
    @counts.add(next)
    counted += 1
    position += next.size
  }

  (@counted, @position) = (counted, position)
}

inline fn Draft.back_up_while(edit self, is_unwanted: fn(Token, Int) -> Bool) {
  while @counted > 0 and is_unwanted(@tokens[@counted - 1], @position) {
    @counted -= 1
    @counts.remove(@tokens[@counted])
    @position -= @tokens[@counted].size
  }
}

// About how many bits each symbol adds to a block, with its extra bits.
type Prices { symbols: [u8; symbol_slots], distances: [u8; distance_slots] }

fn Prices.of(lengths: Lengths) -> Prices {
  var prices = Prices {
    symbols: prices_for(lengths.symbols, token.symbol_extra_bits),
    distances: prices_for(lengths.distances, token.distance_extra_bits),
  }

  prices.distances[token.no_distance] = 0
  prices
}

// A symbol that has no code yet would get a long one, and a place in the table.
fn prices_for<n>(lengths: [format.Length; n], extra_bits: [u8; n]) -> [u8; n] {
  var prices = [u8(0); n]
  for i, length in lengths {
    prices[i] = extra_bits[i] + if length == 0 { format.max_length } else { length }
  }

  prices
}

inline fn Prices.of_token(self, each: Token) -> Int {
  Int(@symbols[each.symbol]) + Int(@distances[each.distance_symbol])
}
