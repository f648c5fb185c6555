import ./model
import ./samples { Sample, Step, block_of, plan_for }

fn check(sample: Sample, padding: Size) {
  bits = plan_for(sample.tokens).bits
  page = block_of(sample.tokens, padding)
  expect model.inflate(page) == model.Block { output: sample.bytes, bits }
  expect page.last_items(padding).all(byte => byte == 0)
}

test "a block reads back, and takes the bits that it was priced at" (steps: List<Step>, pad: u8) {
  check(Sample.of(steps), pad % 12)
}

test "a block with every symbol" { check(samples.every_symbol(), each(0, 9)) }

test "short blocks are the same as zlib's" {
  expect block_of([]) == [0x03, 0x00]
  expect block_of([Token.literal('a')]) == [0x4b, 0x04, 0x00]
}

test "a table is written only if it pays for itself" {
  expect plan_for(Sample.of([:literals('a', 5)]).tokens).code_table is none
  expect plan_for(Sample.of([:literals('a', 50)]).tokens).code_table is not none
}

test "taking tokens back restores the price" (kept: List<Step>, taken_back: List<Step>) {
  tokens = Sample.of(kept).tokens
  others = Sample.of(taken_back).tokens
  var counts = Counts.new()
  for each in others + tokens { counts.add(each) }
  for each in others { counts.remove(each) }
  expect Plan.of(counts).bits == plan_for(tokens).bits
}
