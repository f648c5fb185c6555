import ./bit_reader { BitReader }
import ./huffman
import ./model

const numbered: List<Entry> = List.filled_by(288, i => Entry { value: u16(i), kind: literal })

// Reads some symbols from the bytes, and compares them with the model's.
fn check(lengths: [Length], bytes: [u8]) {
  var lookup = Lookup.new()
  is_built = lookup.build(lengths, numbered)
  code = model.Code.of(lengths.map(length => Int(length))) catch _ {
    expect not is_built
    return
  }

  expect is_built
  var reader = BitReader.new(), bits = model.Bits { bytes }
  loop {
    reader.refill(bytes)
    entry = lookup.find(reader.peek())
    reader.skip(entry.length)
    symbol = bits.symbol(code) catch _ {
      expect entry.kind == invalid or reader.is_past_end(bytes)
      return
    }

    expect entry.kind == literal and entry.value == symbol and not reader.is_past_end(bytes)
  }
}

type Powers = List<u8> where 2 <= it.size <= 288

test "short and long codes are found as the model finds them" (powers: Powers, bytes: List<u8>) {
  var lengths = List<Length>.filled(powers.size, 0)
  huffman.choose_lengths(powers.map(power => (1 << Int(power % 20)) - 1), 15, edit lengths)
  check(lengths, bytes + [0xff, 0xff, 0xfe, 0xff])
}

test "any lengths are refused just when the model refuses them" (lengths: List<Length>) {
  check(lengths.first_items(288), [0b1011_0100, 0xff, 0x12])
}

test "only a lone code of one bit may leave a gap" {
  var lookup = Lookup.new()
  expect lookup.build([0, 1], numbered)
  expect lookup.find(0).value == 1 and lookup.find(1).kind == invalid
  expect lookup.build([0, 0], numbered) and lookup.find(0).kind == invalid
  expect not lookup.build([0, 2], numbered)
  expect not lookup.build([1, 2], numbered)
  expect not lookup.build([1, 1, 1], numbered)
}
