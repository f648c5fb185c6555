// Makes input for tests, of kinds that compress very differently.

import random

pub fn zeros(size: Size) -> List<u8> { List.filled(size, u8(0)) }

pub fn noise(size: Size, seed: Int = 1) -> List<u8> {
  var rng = random.new(seed)
  rng.bytes(size)
}

// Made-up words, of which a few are much more common than the rest.
pub fn prose(size: Size, seed: Int = 1) -> List<u8> {
  var rng = random.new(seed), text = List<u8>()
  words = List.filled_by(300, _ => List.filled_by(2 + rng.below(8), _ => u8(97 + rng.below(26))))
  while text.size < size {
    text.extend(words[rng.below(1 + rng.below(words.size))])
    text.push(' ')
  }

  text.truncate(size)
  text
}

// Each piece has its size, and then a seed, a byte or a distance.
pub type Piece = noise(u8, u8) | two_letters(u8, u8) | run(u8, u8) | repeat(u8, u8) | long_run(u8)

pub fn joined(pieces: [Piece]) -> List<u8> {
  var input = List<u8>()
  for piece in pieces {
    match piece {
      :noise(size, seed) => input.append(noise(size, seed))
      :two_letters(size, seed) => input.append(noise(size, seed).map(byte => 'a' + byte % 2))
      :run(size, byte) => input.grow_by(size, byte)
      :repeat(size, distance) => if distance < input.size {
        for _ in 0..size { input.push(input[input.size - 1 - distance]) }
      }
      :long_run(size) => input.grow_by(11 * Int(size), 0)
    }
  }

  input
}

// Rows of a table, in which most columns change slowly.
pub fn rows(size: Size, seed: Int = 1) -> List<u8> {
  var rng = random.new(seed), table = List<u8>()
  while table.size < size {
    table.put_le32(u32(1000 + table.size / 5))
    table.append(rng.bytes(rng.below(4)))
    table.extend([u8(rng.below(5)), 0, 0, u8(rng.below(2))])
  }

  table.truncate(size)
  table
}

// Long copies with a few bytes between them. Many of them are from about as far back as a copy of
// three bytes can be, or as any copy can be, or as a position takes to wrap around.
pub fn echoes(size: Size, seed: Int = 1) -> List<u8> {
  var rng = random.new(seed), input = noise(40, seed)
  while input.size < size {
    far = [1, 40, 1024, 1024, 32_768, 65_536, input.size - 32_768, rng.below(input.size)]
    distance = (far[rng.below(far.size)] + rng.below(3) - 1).clamp(1, input.size)
    for _ in 0..3 + rng.below(1 << rng.below(11)) { input.push(input[input.size - distance]) }
    input.append(rng.bytes(rng.below(1 << rng.below(4))))
  }

  input.truncate(size)
  input
}

// Noise in which, from byte 300 on, the first few bytes of each period are copied from nearby.
pub fn speckled(size: Size, copied: Size, period: Size, seed: Int = 1) -> List<u8> {
  var input = noise(size, seed)
  for at in 300..size {
    if (at - 300) % period < copied { input[at] = input[at - 16] }
  }

  input
}

// Records that each start with a random key, and are otherwise all the same.
pub fn records(size: Size, record_size: Size, key_size: Size, seed: Int = 1) -> List<u8> {
  var rng = random.new(seed), table = List<u8>()
  rest = rng.bytes(record_size - key_size)
  while table.size < size { table.append(rng.bytes(key_size) + rest) }

  table.truncate(size)
  table
}

// One version of a file after another. Each has a few bytes changed at so many places.
pub fn versions(size: Size, first: [u8], changes: Size, seed: Int = 1) -> List<u8> {
  var rng = random.new(seed), file = copy first, all = List<u8>()
  while all.size < size {
    all.extend(file)
    for _ in 0..changes {
      edit changed = file[rng.below(file.size)..].first_items(1 + rng.below(8))
      changed.copy_from(rng.bytes(changed.size))
    }
  }

  all.truncate(size)
  all
}

// The unit over and over, and then as much of it as there's room for.
pub fn repeated(size: Size, unit: [u8]) -> List<u8> {
  List.filled_by(size, i => unit[i % unit.size])
}

// A few short runs, of bytes or of wider samples. They have so few values that many are alike.
pub fn short_runs(seed: Int) -> List<u8> {
  var rng = random.new(seed), runs = List<u8>()
  (width, longest) = ([1, 1, 2, 3, 4, 8][rng.below(6)], 32 << rng.below(3))
  for _ in 0..2 + rng.below(5) {
    runs.append(repeated(1 + rng.below(longest), rng.bytes(width).map(byte => byte % 4)))
  }

  runs
}
