// Pages for the tests to compress.

import random

// Returns a page that begins with these words, and is zero after them.
pub fn page_of(words: [u32]) -> List<u8> {
  var page = List.filled(4096, u8(0))
  for i, word in words { page.store_le32(4 * i, word) }
  page
}

pub fn blank_page() -> List<u8> { page_of([]) }

pub fn noise_page(seed: Int) -> List<u8> {
  var rng = random.new(seed)
  rng.bytes(4096)
}

// Returns a page whose share of each kind of word depends on the seed, and is often none. A flipped
// bit may be on either side of the line between a partial match and a new word.
pub fn mixed_page(seed: Int) -> List<u8> {
  var rng = random.new(seed), words: List<u32> = [u32.wrap(rng.next())]
  weights = [0.01] + List.filled_by(5, _ => if rng.chance(0.4) { 0.0 } else { rng.float() })
  while words.size < 1024 {
    recent = words[max(0, words.size - 1 - rng.below(24))]
    words.push(match rng.weighted(weights) else panic("the first weight isn't zero") {
      0 | 1 => 0
      2 => recent
      3 => recent ^ u32(rng.below(1024))
      4 => recent ^ (u32(1) << rng.below(32))
      else => u32.wrap(rng.next()) >> (8 * rng.below(4))
    })
  }

  page_of(words)
}

// Returns a whole packed page that no packer writes. It can name entries that were never filled,
// have padding that isn't zero, and be larger than a page.
pub fn odd_packed_page(seed: Int) -> List<u8> {
  var rng = random.new(seed)
  matches = odd_plane(edit rng)
  differs = odd_plane(edit rng)
  var new_count = 0, match_count = 0, partial_count = 0
  for at in 0..128 {
    new_count += (differs[at] & ~matches[at]).count_ones()
    match_count += matches[at].count_ones()
    partial_count += (differs[at] & matches[at]).count_ones()
  }

  size = 4 * new_count + match_count.ceil_div(2) + (10 * partial_count).ceil_div(8)
  var sections = rng.bytes(size)

  // With these, the matches share few positions, so long chains of them depend on each other.
  if rng.chance(0.5) {
    mask = u8(0x11 * rng.below(16))
    for edit byte in sections { byte &= mask }
  }

  matches + differs + sections
}

// Returns a plane that's empty, full, set or clear in one run, or set at random.
fn odd_plane(edit rng: random.Rng) -> List<u8> {
  kind = rng.below(6)
  share = rng.float()
  from = rng.below(1025)
  to = rng.between(from, 1024)
  var plane = List.filled(128, u8(0))
  for i in 0..1024 {
    is_set = match kind {
      0 => false
      1 => true
      2 => from <= i < to
      3 => not (from <= i < to)
      else => rng.chance(share)
    }

    plane[i / 8] |= u8(is_set) << (i % 8)
  }

  plane
}
