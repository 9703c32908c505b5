// Pages for the tests to compress.

import random

// Returns a page that begins with these words, and is zero after them.
pub fn page_of(words: [u32]) -> List<u8> {
  var page = List.filled(4096, u8(0))
  for i, word in words { page.store_le32(4 * i, word) }
  page
}

pub fn blank_page() -> List<u8> { page_of([]) }

pub fn noise_page(seed: Int) -> List<u8> {
  var rng = random.new(seed)
  rng.bytes(4096)
}

// Returns a page whose share of each kind of word depends on the seed, and is often none. A flipped
// bit may be on either side of the line between a partial match and a new word.
pub fn mixed_page(seed: Int) -> List<u8> {
  var rng = random.new(seed), words: List<u32> = [u32.wrap(rng.next())]
  weights = [0.01] + List.filled_by(5, _ => if rng.chance(0.4) { 0.0 } else { rng.float() })
  while words.size < 1024 {
    recent = words[max(0, words.size - 1 - rng.below(24))]
    words.push(match rng.weighted(weights) else panic("the first weight isn't zero") {
      0 | 1 => 0
      2 => recent
      3 => recent ^ u32(rng.below(1024))
      4 => recent ^ (u32(1) << rng.below(32))
      else => u32.wrap(rng.next()) >> (8 * rng.below(4))
    })
  }

  page_of(words)
}
