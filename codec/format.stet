// The format of a compressed page. Its first byte is a marker, which says what follows:
//
//   0  blank   nothing. Every byte of the page is zero
//   1  stored  the page's 4,096 bytes, as they are
//   2  packed  the sections below. It's only written if the result is smaller than the page
//
// To be packed, a page is read as 1,024 little-endian words of 32 bits. A dictionary of 16 words
// starts each page as all zeros. Each word but zero is compared with the entry at the position that
// its upper 22 bits hash to, and then replaces that entry. That gives it a tag of two bits:
//
//   tag      matches  differs  what's kept of the word
//   zero     0        0        nothing
//   exact    1        0        its position
//   partial  1        1        its position, and its low 10 bits XORed with the entry's
//   new      0        1        all of it
//
// A packed page has five sections. Each is in the order of the words, with the lowest bit first,
// and is padded with zeros to a whole byte. The tags determine the sizes of the other three.
//
//   128 bytes  each word's `matches` bit
//   128 bytes  each word's `differs` bit
//   new words  32 bits each
//   positions  4 bits each
//   low bits   10 bits each

import masks

pub const page_size = 4096
pub const words_per_page = page_size / 4
pub const dictionary_size = 16
pub const low_bit_count = 10

pub const blank_marker: u8 = 0
pub const stored_marker: u8 = 1
pub const packed_marker: u8 = 2

// A block is as many words as a u64 has bits, so that its tags are two masks.
pub const words_per_block = 64
pub const block_size = 4 * words_per_block
pub const blocks_per_page = words_per_page / words_per_block

const plane_size = words_per_page / 8
pub const tags_size = 2 * plane_size

// Multiplies by 2^32 over the golden ratio and keeps the top four bits, which sends neighboring
// kilobytes of a heap to different positions.
pub inline fn position_of(word: u32) -> u8 { u8(((word >> low_bit_count) *% 0x9e37_79b1) >> 28) }

pub data Tags {
  matches: [u64; blocks_per_page] = [0; blocks_per_page],
  differs: [u64; blocks_per_page] = [0; blocks_per_page],
}

// These return a mask of the words in a block that have a given tag.
pub inline fn Tags.new_words(self, block: Int) -> u64 { @differs[block] & ~@matches[block] }
pub inline fn Tags.partial_words(self, block: Int) -> u64 { @differs[block] & @matches[block] }

pub inline fn Tags.read(packed: [u8]) -> Tags {
  require packed.size >= tags_size

  var tags = Tags {}
  for block in 0..blocks_per_page {
    tags.matches[block] = packed.load_le64(8 * block)
    tags.differs[block] = packed.load_le64(plane_size + 8 * block)
  }

  tags
}

pub inline fn Tags.write(self, edit packed: [u8]) {
  require packed.size >= tags_size

  for block in 0..blocks_per_page {
    packed.store_le64(8 * block, @matches[block])
    packed.store_le64(plane_size + 8 * block, @differs[block])
  }
}

// Where the last two sections of a packed page start, and its whole size, leaving out the marker.
pub data Layout { positions_start: Size, low_bits_start: Size, size: Size }

pub inline fn Tags.layout(self) -> Layout {
  var new_count = 0, match_count = 0, partial_count = 0
  for block in 0..blocks_per_page {
    new_count += @new_words(block).count_ones()
    match_count += @matches[block].count_ones()
    partial_count += @partial_words(block).count_ones()
  }

  positions_start = tags_size + 4 * new_count
  low_bits_start = positions_start + match_count.ceil_div(2)
  size = low_bits_start + (low_bit_count * partial_count).ceil_div(8)
  Layout { positions_start, low_bits_start, size }
}

// Calls `visit` with the place of each bit that's set, from the lowest.
pub inline fn each_set_bit(mask: u64, visit: fn(Int)) {
  var left = mask
  while left != 0 {
    visit(masks.first_set_bit(left))
    left = masks.clear_first_set_bit(left)
  }
}
