// Pages and heaps for the tests and benchmarks.

import random

// Returns a page that begins with these words, and is zero after them.
pub fn page_starting_with(words: [u32]) -> List<u8> {
  var page = List.filled(4096, u8(0))
  for i, word in words { page.store_le32(4 * i, word) }
  page
}

pub fn heap_of(page_count: Size, page_at: fn(Size) -> List<u8>) -> List<u8> {
  var heap = List<u8>()
  for k in 0..page_count { heap.extend(page_at(k)) }
  heap
}

// The pages and heaps of the owner's cases. A page that isn't blank depends on its number, so a
// read that lands on the wrong one shows.

pub fn blank_page() -> List<u8> { page_starting_with([]) }

// Compresses to 2,061 bytes.
pub fn pointer_page(k: Size) -> List<u8> {
  page_starting_with(List.filled_by(1024, i => u32(0x2000_0000 + 4 * (1024 * k + i + 1))))
}

// No two nearby words of noise share their upper bits. When those wrap, the low bits count the
// laps, so that no two pages of it are the same.
pub fn noise_word(i: Size) -> u32 { u32.wrap(1024 * (i + 1) + (i >> 22)) }

// Doesn't shrink.
pub fn noise_page(k: Size) -> List<u8> {
  page_starting_with(List.filled_by(1024, i => noise_word(1024 * k + i)))
}

// Packs to 4,093 bytes with its marker, and each two repeats of its last word take one more.
pub fn barely_packable_page(repeats: Size) -> List<u8> {
  page_starting_with(List.filled_by(959 + repeats, i => noise_word(min(i, 958))))
}

pub fn blank_heap(page_count: Size) -> List<u8> { heap_of(page_count, _ => blank_page()) }

pub fn pointer_heap(page_count: Size) -> List<u8> { heap_of(page_count, pointer_page) }

// Noise pages `first` to `last`.
pub fn noise_heap(first: Size, last: Size) -> List<u8> {
  heap_of(last - first + 1, i => noise_page(first + i))
}

// Has a blank page, a pointer page and a noise page in turn.
pub fn striped_heap(page_count: Size) -> List<u8> {
  heap_of(page_count, k => match k % 3 {
    0 => blank_page()
    1 => pointer_page(k)
    else => noise_page(k)
  })
}

// Pages that are drawn at random, and are the same each time for the same seed.

// How many seeds in a row give each kind of page.
pub data Shares { blank: Size = 0, random: Size = 0, pointer: Size = 0, mixed: Size = 0 }

pub fn any_page(seed: Size, shares: Shares) -> List<u8> {
  turn = seed % (shares.blank + shares.random + shares.pointer + shares.mixed)
  if turn < shares.blank { return blank_page() }
  if turn < shares.blank + shares.random { return random_page(seed) }
  if turn < shares.blank + shares.random + shares.pointer { return pointer_page(seed) }
  mixed_page(seed)
}

pub fn random_page(seed: Int) -> List<u8> {
  var rng = random.new(seed)
  rng.bytes(4096)
}

// Returns a page whose share of each kind of word depends on the seed, and is often none. A flipped
// bit may be on either side of the line between a partial match and a new word.
pub fn mixed_page(seed: Int) -> List<u8> {
  var rng = random.new(seed), words: List<u32> = [u32.wrap(rng.next())]
  weights = [0.01] + List.filled_by(5, _ => if rng.chance(0.4) { 0.0 } else { rng.float() })
  while words.size < 1024 {
    recent = words[max(0, words.size - 1 - rng.below(24))]
    words.push(match rng.weighted(weights) else panic("the first weight isn't zero") {
      0 | 1 => 0
      2 => recent
      3 => recent ^ u32(rng.below(1024))
      4 => recent ^ (u32(1) << rng.below(32))
      else => u32.wrap(rng.next()) >> (8 * rng.below(4))
    })
  }

  page_starting_with(words)
}

// Returns a whole packed page that no packer writes. It can name entries that were never filled,
// have padding that isn't zero, and be larger than a page.
pub fn odd_packed_page(seed: Int) -> List<u8> {
  var rng = random.new(seed)
  matches = odd_plane(edit rng)
  differs = odd_plane(edit rng)
  var new_count = 0, match_count = 0, partial_count = 0
  for at in 0..128 {
    new_count += (differs[at] & ~matches[at]).count_ones()
    match_count += matches[at].count_ones()
    partial_count += (differs[at] & matches[at]).count_ones()
  }

  size = 4 * new_count + match_count.ceil_div(2) + (10 * partial_count).ceil_div(8)
  var sections = rng.bytes(size)

  // With these, the matches share few positions, so long chains of them depend on each other.
  if rng.chance(0.5) {
    mask = u8(0x11 * rng.below(16))
    for edit byte in sections { byte &= mask }
  }

  matches + differs + sections
}

// Returns a plane that's empty, full, set or clear in one run, or set at random.
fn odd_plane(edit rng: random.Rng) -> List<u8> {
  kind = rng.below(6)
  share = rng.float()
  from = rng.below(1025)
  to = rng.between(from, 1024)
  var plane = List.filled(128, u8(0))
  for i in 0..1024 {
    is_set = match kind {
      0 => false
      1 => true
      2 => from <= i < to
      3 => not (from <= i < to)
      else => rng.chance(share)
    }

    plane[i / 8] |= u8(is_set) << (i % 8)
  }

  plane
}
