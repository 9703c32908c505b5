// A plane has one bit for each word of a page. The code reads and writes it as masks of 8, 16, 32
// or 64 bits.

part proofs/planes

import ./format { blocks_per_page, plane_size, rows_per_page, words_per_block, words_per_page }
import ./model { is_set, new_plane, partial_plane, rank }

pub type Plane = [u8; plane_size]

pub const blank_plane: Plane = [0; plane_size]

type BlockOffset = Int where 0 <= it <= plane_size - 8

// Makes a plane eight bytes at a time. `bits_at` is given the offset of each eight.
pub inline fn plane_of(bits_at: fn(BlockOffset) -> u64) -> Plane {
  claim every at in 0..plane_size { result[at] == byte_of(bits_at(at / 8 * 8), at % 8) }

  var plane = blank_plane
  for block in 0..blocks_per_page {
    invariant every at in 0..8 * block { plane[at] == byte_of(bits_at(at / 8 * 8), at % 8) }

    plane.store_le64(8 * block, bits_at(8 * block))
  }

  plane
}

// Sets the bits of one block's words.
pub inline fn put_block(edit plane: Plane, block: Int, mask: u64) {
  require 0 <= block < blocks_per_page
  claim every i in 0..words_per_page {
    is_set(plane, i) == if i / 64 == block { has_bit(mask, i % 64) } else { is_set(old plane, i) }
  }

  plane.store_le64(8 * block, mask)
  proof mask_of_64(plane, 8 * block)
}

// Sets the bits of two rows' words.
pub inline fn put_pair(edit plane: Plane, pair: Int, mask: u32) {
  require 0 <= pair < rows_per_page / 2
  claim every i in 0..words_per_page {
    is_set(plane, i) == if i / 32 == pair { has_bit(mask, i % 32) } else { is_set(old plane, i) }
  }

  plane.store_le32(4 * pair, mask)
}

// Sets the bits of one row's words.
pub inline fn put_row(edit plane: Plane, row: Int, mask: u16) {
  require 0 <= row < rows_per_page
  claim every i in 0..words_per_page {
    is_set(plane, i) == if i / 16 == row { has_bit(mask, i % 16) } else { is_set(old plane, i) }
  }

  plane.store_le16(2 * row, mask)
}

// Returns the words that are in both planes.
pub inline fn both(a: Plane, b: Plane) -> Plane {
  claim every at in 0..plane_size { result[at] == a[at] & b[at] }
  claim every i in 0..words_per_page { is_set(result, i) == (is_set(a, i) and is_set(b, i)) }

  plane = plane_of(at => a.load_le64(at) & b.load_le64(at))
  prove every at in 0..plane_size { plane[at] == a[at] & b[at] } by { combined_bytes(a, b, at) }

  plane
}

// Returns the words that are in either plane.
pub inline fn either(a: Plane, b: Plane) -> Plane {
  claim every i in 0..words_per_page { is_set(result, i) == (is_set(a, i) or is_set(b, i)) }

  plane = plane_of(at => a.load_le64(at) | b.load_le64(at))
  prove every at in 0..plane_size { plane[at] == a[at] | b[at] } by { combined_bytes(a, b, at) }

  plane
}

// Returns how many words are in a plane.
pub inline fn count_words(plane: Plane) -> Size {
  claim result == rank(plane, words_per_page)

  var count = 0
  for block in 0..blocks_per_page {
    invariant count == rank(plane, words_per_block * block)

    proof mask_of_64(plane, 8 * block)
    count += plane.load_le64(8 * block).count_ones()
  }

  count
}
