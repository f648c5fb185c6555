// Makes input for tests, of kinds that compress very differently.

import random

pub fn noise(size: Size, seed: Int = 1) -> List<u8> {
  var rng = random.new(seed)
  rng.bytes(size)
}

// Made-up words, of which a few are much more common than the rest.
pub fn prose(size: Size, seed: Int = 1) -> List<u8> {
  var rng = random.new(seed), text = List<u8>()
  words = List.filled_by(300, _ => List.filled_by(2 + rng.below(8), _ => u8(97 + rng.below(26))))
  while text.size < size {
    text.extend(words[rng.below(1 + rng.below(words.size))])
    text.push(' ')
  }

  text.truncate(size)
  text
}

// Each piece has its size, and then a seed, a byte or a distance.
pub type Piece = noise(u8, u8) | two_letters(u8, u8) | run(u8, u8) | repeat(u8, u8) | long_run(u8)

pub fn joined(pieces: [Piece]) -> List<u8> {
  var input = List<u8>()
  for piece in pieces {
    match piece {
      :noise(size, seed) => input.append(noise(size, seed))
      :two_letters(size, seed) => input.append(noise(size, seed).map(byte => 'a' + byte % 2))
      :run(size, byte) => input.grow_by(size, byte)
      :repeat(size, distance) => if distance < input.size {
        for _ in 0..size { input.push(input[input.size - 1 - distance]) }
      }
      :long_run(size) => input.grow_by(11 * Int(size), 0)
    }
  }

  input
}
