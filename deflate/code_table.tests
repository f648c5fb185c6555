import ./model

// Writes the table into a page with no spare byte, and reads it back.
fn check(listed: [Length]) {
  var lengths = Lengths { symbols: [0; 288], distances: [0; 32] }
  for i, length in listed.first_items(286 + 30) {
    if i < 286 { lengths.symbols[i] = length } else { lengths.distances[i - 286] = length }
  }

  code_table = CodeTable.of(lengths)
  var page = List.filled(code_table.bits.ceil_div(8), u8(0xff)), writer = BitWriter.new()
  code_table.write(edit writer, edit page)
  expect writer.bits_written() == code_table.bits

  var bits = model.Bits { bytes: page }
  (symbols, distances) = bits.code_table()
  expect bits.at == code_table.bits
  for i, length in lengths.symbols { expect (symbols.get(i) else 0) == length }
  for i, length in lengths.distances { expect (distances.get(i) else 0) == length }
}

test "a table reads back, and takes the bits that it was priced at" (runs: List<(Length, u8)>) {
  var listed = List<Length>()
  for (length, count) in runs { listed.grow_by(count, length) }
  check(listed)
}

test "runs at the limits of each kind" {
  var listed: List<Length> = [3]
  listed.grow_by(each(1, 2, 3, 4, 6, 7, 8, 10, 11, 138, 139, 141, 149, 300), each(Length(0), 5))
  listed.push(3)
  check(listed)
}
