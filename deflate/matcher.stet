// Turns input into literals and copies, a few at a time, so that it only has to read a little more
// than a page will take.

must not panic

import ./chains { Chains, Match, group_size, hashable_end, hashed_bytes }
import ./format { max_copy, min_copy }
import ./resume { LongRepeat }
import ./rfc
import ./token { Token }

// How many earlier positions a search tries.
const max_tries = 8

// A copy this long is taken at once, without asking whether the next byte starts a better one.
const good_size = 32

// Input that has stopped repeating is searched less and less often: the step grows by a byte for
// each 32 searches that find nothing.
const misses_per_step = 32
const max_step = 16

// The golden ratio's fraction, 0.618, of 2^32.
const golden_fraction: u32 = 0x9e37_79b9

// Positions are promised their links a chunk at a time, before the search is within `good_size` of
// them. They get them a little later, in whole groups.
const chunk_size = 64

// Where a long copy has run past the promised positions, only this many of its last ones are
// linked.
const max_catch_up = 16

// The most tokens that one pass writes: a group of literals, and then either a step of them, or a
// copy that has been put off for each size below `good_size`.
const max_tokens_per_pass = group_size + good_size + 2

// A pass that starts further than this from the end of the input never looks for it.
const end_margin = 64

data Cursor {
  found: Size = 0,     // How many tokens there are.
  at: Size = 0,        // Where the next one starts.
  promised: Size = 0,  // The first position that may yet be skipped.
  misses: Size = 0,    // How many searches have found nothing since the last copy.
  repeat: LongRepeat = LongRepeat.new(),
}

// The tokens that it has found stand for the input that it has passed.
spec fn Cursor.follows(self, input: [u8], tokens: [Token]) -> Bool {
  @found <= min(tokens.size, @at)
    and @at <= input.size
    and rfc.spell_to(tokens[..@found], input, @at)
}

// Its counters can't run away, and its long distance is within reach.
spec fn Cursor.is_bounded(self) -> Bool {
  @misses <= @at and @promised <= @at + good_size + chunk_size and @repeat.is_bounded(@at)
}

// It has kept the tokens that it had, and added no more than one for each byte.
spec fn Cursor.extends(self, tokens: [Token], before: Cursor, old_tokens: [Token]) -> Bool {
  0 <= @found - before.found <= @at - before.at
    and before.found <= min(tokens.size, old_tokens.size)
    and every i in 0..before.found { tokens[i] == old_tokens[i] }
}

// Literals are written a group at a time, so the buffer has room to spare after its tokens.
pub type Matcher { chains: Box<Chains>, buffer: List<Token>, cursor: Cursor }

// Its tokens stand for the start of this input.
pub spec fn Matcher.follows(self, input: [u8]) -> Bool {
  opaque

  claim if result {
    @cursor.found <= @buffer.size
      and rfc.spell(@tokens(), input)
      and @tokens().size <= rfc.size_of(@tokens()) <= input.size
  }

  @cursor.follows(input, @buffer) and @cursor.is_bounded() and @chains.value.linked <= input.size
}

pub fn Matcher.new(page_size: Size) -> Matcher {
  Matcher { chains: Chains.new(page_size), buffer: [], cursor: Cursor {} }
}

// Forgets everything, so that what comes next depends on no earlier input.
pub fn Matcher.restart(edit self) {
  claim @tokens().size == 0 and every input: List<u8> { @follows(input) }

  @chains.value.restart()
  @cursor = Cursor {}
}

pub inline fn Matcher.tokens(self) -> [Token] {
  require @cursor.found <= @buffer.size

  @buffer[..@cursor.found]
}

// Matches at least `size` more bytes, unless the input ends first. Each call until the next restart
// has to be given the same input.
pub fn Matcher.extend(edit self, input: [u8], size: Size) {
  proved require @follows(input)
  claim @follows(input) and (old self).tokens().is_prefix_of(@tokens())
  claim rfc.size_of(@tokens()) >= min(rfc.size_of((old self).tokens()) + size, input.size)

  // Apart from the last pass, there's at most a token for each byte.
  room = @cursor.found + min(size, input.size) + max_tokens_per_pass
  if room > @buffer.size { @buffer.grow_to(room, Token.literal(0)) }

  goal = min(@cursor.at + size, input.size)
  @cursor = advance(@cursor, edit @chains.value, input, goal, edit @buffer)
}

// The cursor is passed by value so that it stays in registers.
simd fn advance(
  take cursor: Cursor,
  edit chains: Chains,
  input: [u8],
  goal: Size,
  edit tokens: [Token],
) -> Cursor {
  require goal <= input.size
  proved require cursor.follows(input, tokens)
    and cursor.is_bounded()
    and chains.linked <= input.size
  proved require cursor.found + goal - cursor.at + max_tokens_per_pass <= tokens.size
  claim result.follows(input, tokens) and result.is_bounded() and chains.linked <= input.size
  claim result.extends(tokens, cursor, old tokens) and result.at >= goal

  // The same pass is compiled twice, and the first copy needs no tests for the end of the input.
  far_goal = min(goal, input.size - end_margin)
  while cursor.at < far_goal {
    invariant cursor.follows(input, tokens) and cursor.is_bounded() and chains.linked <= input.size
    invariant cursor.extends(tokens, old cursor, old tokens)
    decreases input.size - cursor.at

    cursor.pass(edit chains, input, edit tokens)
  }

  while cursor.at < goal {
    invariant cursor.follows(input, tokens) and cursor.is_bounded() and chains.linked <= input.size
    invariant cursor.extends(tokens, old cursor, old tokens)
    decreases input.size - cursor.at

    cursor.pass(edit chains, input, edit tokens)
  }

  cursor
}

// Adds some literals, and then a copy if one is found.
inline fn Cursor.pass(edit self, edit chains: Chains, input: [u8], edit tokens: [Token]) {
  proved require @follows(input, tokens) and @is_bounded() and chains.linked <= input.size
  proved require @at < input.size and @found + max_tokens_per_pass <= tokens.size
  claim @follows(input, tokens) and @is_bounded() and chains.linked <= input.size
  claim @extends(tokens, old self, old tokens) and @at > old @at

  if @at >= hashable_end(input) { return @add_literals(input, 1, edit tokens) }

  if chains.linked < @at + group_size + 2 { @catch_up(edit chains, input) }
  @renew_promise()

  // While the step is one byte, go straight to the next position that may start a copy.
  var flags = chains.flags_from(@at) | @repeat.flags_from(input, @at)
  if @misses < misses_per_step and @at + group_size < hashable_end(input) {
    run = (flags | (u32(1) << min(misses_per_step - @misses, group_size))).trailing_zeros()
    @add_literals(input, run, edit tokens)
    flags >>= run
    @misses += run
    @renew_passed_promise()
  }

  if flags & 1 != 0 {
    var best = chains.search(input, @at, max_tries)
    if best.size < hashed_bytes { best = chains.short_match(input, @at) }
    best = @repeat.better_of(best, input, @at)
    if best.distance != 0 {
      best = @put_off(best, edit chains, input, edit tokens)
      @repeat.note_copy(best, chains, input, @at)
      return @add_copy(best, input, edit tokens)
    }
  }

  @add_literals(input, min(step_after(@misses), input.size - @at), edit tokens)
  @misses += 1
}

// A fixed step could land on the key of every record in a table, and never on the part that
// repeats. So the largest is a byte shorter at times, in a pattern that has no short period.
inline fn step_after(misses: Size) -> Int {
  claim 1 <= result <= max_step

  is_short = u32.wrap(misses) *% golden_fraction < golden_fraction
  min(1 + misses / misses_per_step, max_step - Int(is_short))
}

inline fn Cursor.is_promise_due(self) -> Bool { @promised <= @at + good_size }

inline fn Cursor.renew_promise(edit self) {
  @promised = if @is_promise_due() { @at + good_size + chunk_size } else { @promised }
}

// Renews a promise that fell due among literals that were passed over at once. It counts from the
// byte where that happened, and not from `at`, so that the same positions are linked as if each
// byte had been searched.
inline fn Cursor.renew_passed_promise(edit self) {
  @promised = if @is_promise_due() { @promised + chunk_size } else { @promised }
}

// Links what has been promised, after skipping most of a long copy.
inline fn Cursor.catch_up(edit self, edit chains: Chains, input: [u8]) {
  proved require @at < hashable_end(input) and @is_bounded() and chains.linked <= input.size
  claim @is_bounded() and chains.linked <= input.size

  skipped_to = @at - max_catch_up
  is_skipping = skipped_to > @promised
  if is_skipping {
    chains.link_singly(input, @promised)
    chains.skip_to(skipped_to)

    // One long copy is often followed by more, which outrun the processor's own prefetching.
    for ahead in 0..max_copy by 64 { input.prefetch(@at + 8 * max_copy + ahead) }
  }

  @renew_promise()
  if is_skipping and @promised <= hashable_end(input) { chains.link_if_run(input, @promised) }
  chains.link_groups(input, min(@promised, hashable_end(input)))
  if @promised > hashable_end(input) { chains.link_singly(input, hashable_end(input)) }
}

// Puts a copy off, by a literal at a time, for as long as the next byte starts a longer one.
// Returns the copy that starts where it stops.
inline fn Cursor.put_off(
  edit self,
  first: Match,
  edit chains: Chains,
  input: [u8],
  edit tokens: [Token],
) -> Match {
  proved require @follows(input, tokens) and @is_bounded() and chains.linked <= input.size
  proved require first.size >= min_copy and first.is_at(input, @at)
  proved require @found + good_size + 2 <= tokens.size
  claim @follows(input, tokens) and @is_bounded() and chains.linked <= input.size
  claim @extends(tokens, old self, old tokens) and @found + 2 <= tokens.size
  claim result.size >= min_copy and result.is_at(input, @at)

  var best = first
  while best.size < good_size and @at + 1 < hashable_end(input) {
    // Each literal makes the copy longer, which is why the buffer has room for them all.
    invariant min_copy <= best.size and @found - old @found <= min(best.size, good_size) - min_copy
    decreases input.size - @at

    next = chains.search(input, @at + 1, max_tries / 2)
    if next.size <= best.size { break }
    spec before = tokens[..@found]
    tokens[@found] = Token.literal(input[@at])
    proof rfc.add_literals(before, tokens[..@found + 1], input, @at)
    (@found, @at, best) = (@found + 1, @at + 1, next)
    if chains.linked <= @at + 1 { chains.link_singly(input, min(@at + 2, hashable_end(input))) }
  }

  best
}

// A copy is two tokens: its size, and then its distance.
inline fn Cursor.add_copy(edit self, taken: Match, input: [u8], edit tokens: [Token]) {
  proved require @follows(input, tokens) and @found + 2 <= tokens.size
  proved require taken.size >= min_copy and taken.is_at(input, @at)
  claim @follows(input, tokens) and @extends(tokens, old self, old tokens)
  claim @at == old @at + taken.size and @misses == 0

  spec before = tokens[..@found]
  tokens[@found + 1] = Token.distance(taken.distance)
  tokens[@found] = Token.copy_size(taken.size)
  proof rfc.add_copy(before, tokens[@found], tokens[@found + 1], input, @at)
  (@found, @at, @misses) = (@found + 2, @at + taken.size, 0)
}

// It writes a whole group of them, since that takes no longer, and keeps the first few.
inline fn Cursor.add_literals(edit self, input: [u8], count: Size, edit tokens: [Token]) {
  proved require @follows(input, tokens) and @found + group_size <= tokens.size
  proved require count <= min(group_size, input.size - @at)
  claim @follows(input, tokens) and @extends(tokens, old self, old tokens)
  claim @found == old @found + count and @at == old @at + count

  edit row = tokens[@found..@found + group_size]
  if @at + group_size <= input.size {
    for k in 0..group_size { row[k] = Token.literal(input[@at + k]) }
  } else {
    for k, byte in input[@at..] { row[k] = Token.literal(byte) }
  }

  proof rfc.add_literals((old tokens)[..@found], tokens[..@found + count], input, @at)
  @found += count
  @at += count
}
