// The format of a compressed page. Its first byte is a marker, which says what follows:
//
//   0  blank   nothing. Every byte of the page is zero
//   1  stored  the page's 4,096 bytes, as they are
//   2  packed  the sections below. It's only written if the result is smaller than the page
//
// To be packed, a page is read as 1,024 little-endian words of 32 bits. A dictionary of 16 words
// starts each page as all zeros. Each word but zero is compared with the entry at the position that
// its upper 22 bits hash to, and then replaces that entry. That gives it a tag of two bits:
//
//   tag      matches  differs  what's kept of the word
//   zero     0        0        nothing
//   exact    1        0        its position
//   partial  1        1        its position, and its low 10 bits XORed with the entry's
//   new      0        1        all of it
//
// A packed page has five sections. Each is in the order of the words, with the lowest bit first,
// and is padded with zeros to a whole byte. The tags determine the sizes of the other three.
//
//   128 bytes  each word's `matches` bit
//   128 bytes  each word's `differs` bit
//   new words  32 bits each
//   positions  4 bits each
//   low bits   10 bits each

import ./model { is_set, rank }
import ./planes

pub const page_size = 4096
pub const words_per_page = page_size / 4
pub const dictionary_size = 16
pub const low_bit_count = 10

pub const blank_marker: u8 = 0
pub const stored_marker: u8 = 1
pub const packed_marker: u8 = 2

// A block is as many words as a u64 has bits, so that its tags are two masks.
pub const words_per_block = 64
pub const blocks_per_page = words_per_page / words_per_block

// A row is 16 words, so that they fill a vector.
pub const rows_per_page = words_per_page / 16

pub const plane_size = words_per_page / 8
pub const tags_size = 2 * plane_size

// Multiplies by 2^32 over the golden ratio and keeps the top four bits, which sends neighboring
// kilobytes of a heap to different positions.
pub inline fn position_of(word: u32) -> u8 {
  claim result == model.hash(word)

  u8(((word >> low_bit_count) *% 0x9e37_79b1) >> 28)
}

// A plane has one bit for each word of a page.
pub type Plane = [u8; plane_size]

pub const blank_plane: Plane = [0; plane_size]

type BlockOffset = Int where 0 <= it <= plane_size - 8

// Makes a plane eight bytes at a time. `bits_at` is given the offset of each eight.
pub inline fn plane_of(bits_at: fn(BlockOffset) -> u64) -> Plane {
  claim every at in 0..plane_size { result[at] == byte_of(bits_at(at / 8 * 8), at % 8) }

  var plane = blank_plane
  for block in 0..blocks_per_page {
    invariant every at in 0..8 * block { plane[at] == byte_of(bits_at(at / 8 * 8), at % 8) }

    plane.store_le64(8 * block, bits_at(8 * block))
  }

  plane
}

// Sets the bits of one block's words.
pub inline fn put_block(edit plane: Plane, block: Int, mask: u64) {
  require 0 <= block < blocks_per_page
  claim every i in 0..words_per_page {
    is_set(plane, i) == if i / 64 == block { has_bit(mask, i % 64) } else { is_set(old plane, i) }
  }

  plane.store_le64(8 * block, mask)
  proof planes.mask_of_64(plane, 8 * block)
}

// Sets the bits of two rows' words.
pub inline fn put_pair(edit plane: Plane, pair: Int, mask: u32) {
  require 0 <= pair < rows_per_page / 2
  claim every i in 0..words_per_page {
    is_set(plane, i) == if i / 32 == pair { has_bit(mask, i % 32) } else { is_set(old plane, i) }
  }

  plane.store_le32(4 * pair, mask)
}

// Sets the bits of one row's words.
pub inline fn put_row(edit plane: Plane, row: Int, mask: u16) {
  require 0 <= row < rows_per_page
  claim every i in 0..words_per_page {
    is_set(plane, i) == if i / 16 == row { has_bit(mask, i % 16) } else { is_set(old plane, i) }
  }

  plane.store_le16(2 * row, mask)
}

// Returns the words that are in both planes.
pub inline fn both(a: Plane, b: Plane) -> Plane {
  claim every at in 0..plane_size { result[at] == a[at] & b[at] }
  claim every i in 0..words_per_page { is_set(result, i) == (is_set(a, i) and is_set(b, i)) }

  plane = plane_of(at => a.load_le64(at) & b.load_le64(at))
  prove every at in 0..plane_size { plane[at] == a[at] & b[at] } by {
    planes.combined_bytes(a, b, at)
  }

  plane
}

// Returns the words that are in either plane.
pub inline fn either(a: Plane, b: Plane) -> Plane {
  claim every i in 0..words_per_page { is_set(result, i) == (is_set(a, i) or is_set(b, i)) }

  plane = plane_of(at => a.load_le64(at) | b.load_le64(at))
  prove every at in 0..plane_size { plane[at] == a[at] | b[at] } by {
    planes.combined_bytes(a, b, at)
  }

  plane
}

pub inline fn count_ones(plane: Plane) -> Size {
  claim result == rank(plane, words_per_page)

  var count = 0
  for block in 0..blocks_per_page {
    invariant count == rank(plane, words_per_block * block)

    proof planes.mask_of_64(plane, 8 * block)
    count += plane.load_le64(8 * block).count_ones()
  }

  count
}

pub data Tags { matches: Plane, differs: Plane }

pub inline fn Tags.new_words(self) -> Plane {
  claim result == model.new_plane(@matches, @differs)

  plane = plane_of(at => @differs.load_le64(at) & ~@matches.load_le64(at))
  prove every at in 0..plane_size { plane[at] == @differs[at] & ~@matches[at] } by {
    planes.combined_bytes(@differs, @matches, at)
  }

  plane
}

pub inline fn Tags.partial_words(self) -> Plane {
  claim result == model.partial_plane(@matches, @differs)

  both(@differs, @matches)
}

// Whether these are the tags that a packed page begins with.
pub spec fn Tags.are_in(self, packed: [u8]) -> Bool {
  @matches == model.matches_in(packed) and @differs == model.differs_in(packed)
}

pub inline fn Tags.read(packed: [u8]) -> Tags {
  require packed.size >= tags_size
  claim result.are_in(packed)

  Tags {
    matches: plane_of(at => packed.load_le64(at)),
    differs: plane_of(at => packed.load_le64(plane_size + at)),
  }
}

pub inline fn Tags.write(self, edit packed: [u8]) {
  require packed.size >= tags_size
  claim @are_in(packed) and packed[tags_size..] == (old packed)[tags_size..]

  packed[..plane_size].copy_from(@matches)
  packed[plane_size..tags_size].copy_from(@differs)
}

// Where the last two sections of a packed page start, and its whole size, leaving out the marker.
pub data Layout { positions_start: Size, low_bits_start: Size, size: Size }

pub spec fn Tags.spec_layout(self) -> Layout {
  new_count = rank(model.new_plane(@matches, @differs), words_per_page)
  partial_count = rank(model.partial_plane(@matches, @differs), words_per_page)
  positions_start = tags_size + 4 * new_count
  low_bits_start = positions_start + (rank(@matches, words_per_page) + 1) / 2
  size = low_bits_start + (low_bit_count * partial_count + 7) / 8
  Layout { positions_start, low_bits_start, size }
}

pub inline fn Tags.layout(self) -> Layout {
  claim result == @spec_layout()

  positions_start = tags_size + 4 * count_ones(@new_words())
  low_bits_start = positions_start + (count_ones(@matches) + 1) / 2
  size = low_bits_start + (low_bit_count * count_ones(@partial_words()) + 7) / 8
  Layout { positions_start, low_bits_start, size }
}

// Returns the size of the packed page that `packed` begins with, or none if its tags are cut short.
pub simd fn packed_size(packed: [u8]) -> Size? {
  claim (result is none) == (packed.size < tags_size)
  claim if result is some(size) { size == model.low_bits_end(packed) }

  if packed.size < tags_size { return none }
  Tags.read(packed).layout().size
}
