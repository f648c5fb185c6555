part of block

// They're the counts of some block.
pub spec fn Counts.are_possible(self) -> Bool {
  opaque

  claim if result { @is_in_range() and @slots.sum() <= huffman.max_count }
  claim if result {
    every slot, count in @slots { count == 0 or Slot.of(slot) is not none }
  }

  @is_in_range()
    and @slots.sum() <= huffman.max_count
    and every slot, count in @slots { count == 0 or Slot.of(slot) is not none }
}

pub proof fn counts_after_add(before: Counts, after: Counts, tokens: [Token], each: Token) {
  require before.are_of(tokens),
    before.changes_to(after, each, 1),
    tokens.size + 1 < huffman.max_count
  claim after.are_of(tokens + [each])
}

spec fn tokens_below(tokens: [Token], slot: Int) -> Int { tokens.count(each => each.slot < slot) }

pub proof fn counts_are_possible(counts: Counts, tokens: [Token]) {
  require counts.are_of(tokens)
  claim counts.are_possible()

  first_counts(counts, tokens, slot_count)
}

proof fn first_counts(counts: Counts, tokens: [Token], slot: Int) {
  require counts.are_of(tokens), 0 <= slot <= slot_count
  claim counts.slots[..slot].sum() == tokens_below(tokens, slot) + Int(slot > format.end_of_block)

  if slot > 0 { first_counts(counts, tokens, slot - 1) }
}

spec fn width_of(lengths: Lengths, slot: Int) -> Int {
  if 0 <= slot < slot_count { rfc.length_of(lengths, slot) + token.extra_bits[slot] } else { 0 }
}

// The bits that the first few slots take, going by their counts.
spec fn bits_below(counts: Counts, lengths: Lengths, slot: Int) -> Int {
  require 0 <= slot <= slot_count

  if slot == 0 { return 0 }
  bits_below(counts, lengths, slot - 1) + counts.slots[slot - 1] * width_of(lengths, slot - 1)
}

// The same, going by the tokens.
spec fn widths_below(tokens: [Token], lengths: Lengths, slot: Int) -> Int {
  tokens.sum(each => if each.slot < slot { width_of(lengths, each.slot) } else { 0 })
}

proof fn one_more_slot(tokens: [Token], lengths: Lengths, slot: Int) {
  claim widths_below(tokens, lengths, slot + 1)
    == widths_below(tokens, lengths, slot) + count_in(tokens, slot) * width_of(lengths, slot)

  if tokens.size > 0 { one_more_slot(tokens[..tokens.size - 1], lengths, slot) }
}

proof fn all_slots(tokens: [Token], lengths: Lengths) {
  claim widths_below(tokens, lengths, slot_count) == tokens_bits(lengths, tokens).size

  if tokens.size > 0 { all_slots(tokens[..tokens.size - 1], lengths) }
}

proof fn first_slots(counts: Counts, tokens: [Token], lengths: Lengths, slot: Int) {
  require every at, count in counts.slots { count == count_in(tokens, at) }, 0 <= slot <= slot_count
  claim bits_below(counts, lengths, slot) == widths_below(tokens, lengths, slot)

  if slot > 0 {
    first_slots(counts, tokens, lengths, slot - 1)
    one_more_slot(tokens, lengths, slot - 1)
  }
}

// It has a code for each slot that's counted, and its price goes by those counts.
pub spec fn Plan.suits(self, counts: Counts) -> Bool {
  opaque

  @is_sound()
    and (every slot, count in counts.slots { count == 0 or rfc.length_of(@lengths, slot) > 0 })
    and @bits == @header().bits().size + bits_below(counts, @lengths, slot_count)
}

// The price from the counts is the size of the block.
pub proof fn price_is_exact(plan: Plan, counts: Counts, tokens: [Token]) {
  require counts.are_of(tokens), plan.suits(counts)
  claim plan.is_for(tokens)

  unfold plan.suits(counts)
  all = tokens + [Token.end_of_block()]
  first_slots(counts, all, plan.lengths, slot_count)
  all_slots(all, plan.lengths)
  prove rfc.have_codes(plan.lengths, all) by {
    prove every each in all { count_in(all, each.slot) > 0 }
  }
}

proof fn fixed_codes_are_complete() {
  claim code.is_complete(format.fixed_lengths.symbols)
  claim code.is_complete(format.fixed_lengths.distances)
  claim every slot in 0..slot_count { rfc.length_of(format.fixed_lengths, slot) > 0 }
}

proof fn parts_of(plan: Plan, tokens: [Token], tail: [Token]) {
  require plan.is_for(tokens + tail)

  spec lengths = plan.lengths
  spec end = [Token.end_of_block()]
  claim plan.is_sound() and rfc.have_codes(lengths, tokens + tail + end)
  claim rfc.have_codes(lengths, tokens)
    and rfc.have_codes(lengths, tail)
    and rfc.have_codes(lengths, end)
  claim plan.bits == rfc.block_bits(plan.header(), tokens + tail).size
  claim rfc.block_bits(plan.header(), tokens + tail)
    == plan.header().bits()
      + tokens_bits(lengths, tokens)
      + tokens_bits(lengths, tail)
      + tokens_bits(lengths, end)
}

spec fn Spellings.is_right_at(self, slot: Int) -> Bool {
  require 0 <= slot < slot_count

  length = rfc.length_of(@lengths, slot)
  length == 0
    or (@scales[slot] == 1 << length
      and @offsets[slot] == u64(rfc.code_of(@lengths, slot)) -% (u64(token.bases[slot]) <<% length)
      and @widths[slot] == length + token.extra_bits[slot])
}

spec fn Spellings.are_right(self) -> Bool {
  opaque

  every slot in 0..slot_count { @is_right_at(slot) }
}

proof fn spelling_is_right(spellings: Spellings, each: Token) {
  require spellings.are_right(), rfc.length_of(spellings.lengths, each.slot) > 0

  spec number = u64(each.value) *% spellings.scales[each.slot] +% spellings.offsets[each.slot]
  claim number < 1 << spellings.widths[each.slot]
  claim low_bits(number, spellings.widths[each.slot]) == rfc.token_bits(spellings.lengths, each)

  unfold spellings.are_right()
  lengths = spellings.lengths
  if each.is_distance() {
    code.code_fits(lengths.distances, each.slot - first_distance_slot)
  } else {
    code.code_fits(lengths.symbols, each.slot)
  }

  own = rfc.code_of(lengths, each.slot)
  length = rfc.length_of(lengths, each.slot)
  scaled(each.value, token.bases[each.slot], own, length)
  bits.joined(own, length, u64(each.value - token.bases[each.slot]), token.extra_bits[each.slot])
}

proof fn scaled(value: u16, base: u16, own: u16, length: Length) {
  require base <= value, own < 1 << length
  claim u64(value) *% u64(1 << length) +% (u64(own) -% (u64(base) <<% length))
    == u64(own) | (u64(value - base) <<% length)
}

// The number has just these bits, unless they're too many for one write.
spec fn is_spelling(number: u64, width: Int, spelled: [Bool]) -> Bool {
  width == spelled.size
    and if width <= bit_writer.max_bits {
      number < 1 << width and low_bits(number, width) == spelled
    }
}

proof fn next_tokens(lengths: Lengths, tokens: [Token], start: Int, end: Int) {
  require 0 <= start <= end <= tokens.size
  claim tokens_bits(lengths, tokens[..end])
    == tokens_bits(lengths, tokens[..start]) + tokens_bits(lengths, tokens[start..end])
  claim tokens_bits(lengths, tokens[..end]).size <= tokens_bits(lengths, tokens).size
}
