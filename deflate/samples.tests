// Makes tokens for tests, along with the bytes that they stand for.

import ./block { Counts, Plan }
import ./token { CopySize, Distance, Token }

pub type Step = literal(u8) | literals(u8, u8) | repeat(CopySize, Distance)

pub data Sample { tokens: List<Token> = [], bytes: List<u8> = [] }

pub fn copy_of(size: CopySize, distance: Distance) -> List<Token> {
  [Token.copy_size(size), Token.distance(distance)]
}

pub fn literal_of(byte: u8) -> List<Token> { [Token.literal(byte)] }

pub fn Sample.of(steps: [Step]) -> Sample {
  var sample = Sample {}
  for step in steps {
    match step {
      :literal(byte) => sample.add_literal(byte)
      :literals(byte, count) => for _ in 0..count { sample.add_literal(byte) }
      :repeat(size, distance) => {
        if sample.bytes.is_empty() { sample.add_literal(0) }
        reach = min(distance, sample.bytes.size)
        sample.tokens.append(copy_of(size, reach))
        for _ in 0..size { sample.bytes.push(sample.bytes[sample.bytes.size - reach]) }
      }
    }
  }

  sample
}

fn Sample.add_literal(edit self, byte: u8) {
  @tokens.push(Token.literal(byte))
  @bytes.push(byte)
}

// Every byte, every size of copy, and distances up to the longest.
pub fn every_symbol() -> Sample {
  var steps = List.filled_by(256, byte => Step.literal(u8(byte)))
  for size in 3..=258 { steps.push(:repeat(size, size - 2)) }
  for power in 0..=15 {
    steps.push(:repeat(4, 1 << power))
    steps.push(:repeat(5, max((3 << power) / 4, 1)))
  }

  Sample.of(steps)
}

pub fn plan_for(tokens: [Token]) -> Plan {
  var counts = Counts.new()
  for token in tokens { counts.add(token) }
  Plan.of(counts)
}

// The block that holds these tokens, and then some padding.
pub fn block_of(tokens: [Token], padding: Size = 0) -> List<u8> {
  plan = plan_for(tokens)
  var page = List.filled(plan.bits.ceil_div(8) + padding, u8(0xff))
  _ = plan.write(tokens, [], edit page)
  page
}
