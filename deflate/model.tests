// A slow reader of DEFLATE, written from RFC 1951. It goes a bit at a time, and shares no code and
// no constants with the package.

pub data Invalid {}

pub data Bits { bytes: [u8], at: Int = 0 }

pub fn Bits.number(edit self, count: Int) -> Int {
  var number = 0
  for place in 0..count {
    byte = @bytes.get(@at / 8) else fail Invalid {}
    number += ((Int(byte) >> (@at % 8)) & 1) << place
    @at += 1
  }

  number
}

// The symbols that have each length of code, in order.
pub data Code { by_length: List<List<Int>> }

// A code may have no clashes. It may have gaps only if it has no code longer than one bit.
pub fn Code.of(lengths: [Int]) -> Code {
  var by_length = List.filled(16, List<Int>()), space = 0
  for symbol, length in lengths {
    if length == 0 { continue }
    by_length[length].push(symbol)
    space += 1 << (15 - length)
  }

  if space > 1 << 15 or (space < 1 << 15 and lengths.any(length => length > 1)) { fail Invalid {} }
  Code { by_length }
}

pub fn Bits.symbol(edit self, code: Code) -> Int {
  var value = 0, first = 0
  for symbols in code.by_length[1..] {
    value = 2 * value + @number(1)
    if value - first < symbols.size { return symbols[value - first] }
    first = 2 * (first + symbols.size)
  }

  fail Invalid {}
}

// Reads a dynamic block's table, and returns the lengths for its two alphabets.
pub fn Bits.code_table(edit self) -> (List<Int>, List<Int>) {
  literals = 257 + @number(5)
  distances = 1 + @number(5)
  listed = 4 + @number(4)
  if literals > 286 or distances > 30 { fail Invalid {} }

  var own_lengths = List.filled(19, 0)
  for symbol in [16, 17, 18, 0, 8, 7, 9, 6, 10, 5, 11, 4, 12, 3, 13, 2, 14, 1, 15][..listed] {
    own_lengths[symbol] = @number(3)
  }

  code = Code.of(own_lengths)
  var lengths = List<Int>()
  while lengths.size < literals + distances {
    match @symbol(code) {
      16 => {
        previous = lengths.last() else fail Invalid {}
        lengths.grow_by(3 + @number(2), previous)
      }
      17 => lengths.grow_by(3 + @number(3), 0)
      18 => lengths.grow_by(11 + @number(7), 0)
      length => lengths.push(length)
    }
  }

  if lengths.size > literals + distances { fail Invalid {} }
  (copy lengths[..literals], copy lengths[literals..])
}

pub data Block { output: List<u8>, bits: Int }

// Reads a stream that consists of one block, with fixed or dynamic codes.
pub fn inflate(bytes: [u8]) -> Block {
  var bits = Bits { bytes }, output = List<u8>()
  if bits.number(1) != 1 { fail Invalid {} }
  (literal_lengths, distance_lengths) = match bits.number(2) {
    1 => (List.filled_by(288, fixed_length), List.filled(32, 5))
    2 => bits.code_table()
    else => fail Invalid {}
  }

  literals = Code.of(literal_lengths)
  distances = Code.of(distance_lengths)
  loop {
    symbol = bits.symbol(literals)
    if symbol == 256 { return Block { output, bits: bits.at } }
    if symbol < 256 {
      output.push(u8(symbol))
      continue
    }

    if symbol > 285 { fail Invalid {} }
    size = if symbol == 285 { 258 } else { 3 + bits.ranged(symbol - 257, 4) }
    distance_symbol = bits.symbol(distances)
    if distance_symbol > 29 { fail Invalid {} }
    distance = 1 + bits.ranged(distance_symbol, 2)
    if distance > output.size { fail Invalid {} }
    for _ in 0..size { output.push(output[output.size - distance]) }
  }
}

fn fixed_length(symbol: Int) -> Int {
  if symbol < 144 { 8 } else if symbol < 256 { 9 } else if symbol < 280 { 7 } else { 8 }
}

// Symbols stand for consecutive ranges. The first two groups of them have no extra bits, and each
// group after that has one more.
fn Bits.ranged(edit self, index: Int, group: Int) -> Int {
  var base = 0
  for earlier in 0..index { base += 1 << max(earlier / group - 1, 0) }
  base + @number(max(index / group - 1, 0))
}
