part of draft

const max_cost = 0xffff

spec fn is_in_copy(tokens: [Token], count: Int) -> Bool {
  0 <= count < tokens.size and tokens[count].is_distance()
}

spec fn Draft.has_counted(self, input: [u8]) -> Bool {
  @matcher.follows(input)
    and @counted <= @matcher.tokens().size
    and not is_in_copy(@matcher.tokens(), @counted)
    and @counts.are_of(@matcher.tokens()[..@counted])
}

// What's left is too little for the next literal or copy, or the input has ended.
spec fn pays_for_no_more(
  tokens: [Token],
  count: Int,
  input: [u8],
  left: Int,
  cost: fn(Token) -> u16,
) -> Bool {
  require 0 <= count <= tokens.size

  if count == tokens.size { return left < 0 or rfc.size_of(tokens) == input.size }
  left
    < cost(tokens[count])
      + if is_in_copy(tokens, count + 1) { Int(cost(tokens[count + 1])) } else { 0 }
}

// Just this many tokens end within the first `size` bytes.
spec fn is_cut(tokens: [Token], count: Int, size: Int) -> Bool {
  0 <= count <= tokens.size
    and if count == tokens.size {
      rfc.size_of(tokens) == size
    } else {
      0 <= size - rfc.size_of(tokens[..count]) < tokens[count].size()
    }
}

spec fn whole_count(tokens: [Token], size: Int) -> Int {
  claim 0 <= result <= tokens.size

  if tokens.size == 0 or rfc.size_of(tokens) <= size { return tokens.size }
  whole_count(tokens[..tokens.size - 1], size)
}

// What it takes to get from this many tokens to `size`.
spec fn tail_of(tokens: [Token], count: Int, input: [u8], size: Int) -> [Token] {
  require 0 <= count <= tokens.size

  at = rfc.size_of(tokens[..count])
  if size > input.size or size <= at { return [] }
  if size - at == 1 { return [Token.literal(input[at])] }
  if size - at == 2 {
    return [Token.literal(input[at]), Token.literal(input[at + 1])]
  }

  if size - at > format.max_copy or count + 1 >= tokens.size { return [] }
  [Token.copy_size(size - at), tokens[count + 1]]
}

// The tokens of a block of the input's first `size` bytes.
spec fn cut(tokens: [Token], input: [u8], size: Int) -> [Token] {
  opaque

  whole = whole_count(tokens, size)
  tokens[..whole] + tail_of(tokens, whole, input, size)
}

// It's the plan that pricing gives for these tokens, and so has their exact size.
spec fn is_plan_of(tokens: [Token], plan: Plan) -> Bool {
  plan.is_for(tokens) and any counts: Counts {
    counts.are_of(tokens)
      and counts.are_possible()
      and Plan.of(counts) returns _
      and Plan.of(counts).bits == plan.bits
  }
}

proof fn only_cut(tokens: [Token], whole: Int, size: Int) {
  require is_cut(tokens, whole, size)
  claim whole_count(tokens, size) == whole

  if whole < tokens.size {
    earlier = tokens[..tokens.size - 1]
    if whole < earlier.size { only_cut(earlier, whole, size) }
  }
}

proof fn some_cut(tokens: [Token], size: Int) {
  require 0 <= size <= rfc.size_of(tokens)
  claim is_cut(tokens, whole_count(tokens, size), size)

  if size < rfc.size_of(tokens) {
    earlier = tokens[..tokens.size - 1]
    if size < rfc.size_of(earlier) { some_cut(earlier, size) }
  }
}

proof fn cut_is_found(tokens: [Token], whole: Int, input: [u8], size: Int) {
  require is_cut(tokens, whole, size)
  claim 0 <= size <= rfc.size_of(tokens)
  claim cut(tokens, input, size) == tokens[..whole] + tail_of(tokens, whole, input, size)

  only_cut(tokens, whole, size)
}

proof fn cut_spells(tokens: [Token], whole: Int, input: [u8], size: Int) {
  require rfc.spell(tokens, input), is_cut(tokens, whole, size), size <= input.size

  spec all = tokens[..whole] + tail_of(tokens, whole, input, size)
  claim rfc.spell_to(all, input, size)

  at = rfc.size_of(tokens[..whole])
  rfc.first_tokens(tokens, whole, input)
  if size - at >= min_copy {
    rfc.add_copy(tokens[..whole], Token.copy_size(size - at), tokens[whole + 1], input, at)
  }
}

proof fn cut_is_kept(few: [Token], more: [Token], input: [u8], size: Int) {
  require rfc.spell(few, input), rfc.spell(more, input), few.is_prefix_of(more)
  require 0 <= size <= rfc.size_of(few)
  claim cut(more, input, size) == cut(few, input, size) and size <= rfc.size_of(more)

  whole = whole_count(few, size)
  some_cut(few, size)
  if whole < few.size { rfc.token_is_true(few, whole, input) }

  prove is_cut(more, whole, size)
  cut_is_found(few, whole, input, size)
}

proof fn plans_are_kept(before: Draft, after: Draft, input: [u8]) {
  require before.matcher.follows(input), after.matcher.follows(input)
  require before.matcher.tokens().is_prefix_of(after.matcher.tokens())
  claim after.keeps_plans(before, input)

  prove every size: Size {
    every plan: Plan {
      if before.has_plan(input, size, plan) { after.has_plan(input, size, plan) }
    }
  } by {
    cut_is_kept(before.matcher.tokens(), after.matcher.tokens(), input, size)
  }
}
