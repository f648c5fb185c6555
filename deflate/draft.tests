import ../inputs { Piece, prose }
import ./model

// Writes the first `size` bytes into a page with no spare byte, and reads them back.
fn Draft.check_cut(edit self, input: [u8], size: Size) {
  plan = @plan(input, size)
  var page = List.filled(plan.bits.ceil_div(8), u8(0xff))
  expect @write(input, size, plan, edit page) == page.size
  expect model.inflate(page) == model.Block { output: copy input[..size], bits: plan.bits }
}

test "a block can be cut at any byte of a copy" {
  input = concat(["abcde", List.filled(300, u8('z')), "abcde"])
  var draft = Draft.new(64)
  for size in 0..=input.size {
    draft.restart()
    draft.check_cut(input, size)
  }
}

test "the price of a cut doesn't depend on the cuts that were tried before it" (
  pieces: List<Piece>,
  cuts: List<u16>,
  last: u16,
) {
  input = inputs.joined(pieces)
  var draft = Draft.new(64), fresh = Draft.new(64)
  for cut in cuts.first_items(6) {
    size = Int(cut) % (input.size + 1)
    fresh.restart()
    expect draft.plan(input, size).bits == fresh.plan(input, size).bits
  }

  draft.check_cut(input, Int(last) % (input.size + 1))
}

test "a guess lands near the size that was asked for, going forward or back" {
  input = prose(20_000)
  spare_bits = each(4000, -4000)
  var draft = Draft.new(4096)
  start = draft.plan(input, 10_000)
  end = draft.guess_end(input, start.lengths, spare_bits)
  expect (draft.plan(input, end).bits - (start.bits + spare_bits)).abs() < 200
}

test "only a little more input is matched than the block takes" {
  var draft = Draft.new(4096)
  _ = draft.plan(prose(100_000), 5000)
  expect draft.matcher.tokens().size - draft.counted <= 128
}
