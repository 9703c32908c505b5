// The format of a compressed page. Its first byte is a marker, which says what follows:
//
//   0  blank   nothing. Every byte of the page is zero
//   1  stored  the page's 4,096 bytes, as they are
//   2  packed  the sections below. It's only written if the result is smaller than the page
//
// To be packed, a page is read as 1,024 little-endian words of 32 bits. A dictionary of 16 words
// starts each page as all zeros. Each word but zero is compared with the entry at the position that
// its upper 22 bits hash to, and then replaces that entry. That gives it a tag of two bits:
//
//   tag      matches  differs  what's kept of the word
//   zero     0        0        nothing
//   exact    1        0        its position
//   partial  1        1        its position, and its low 10 bits XORed with the entry's
//   new      0        1        all of it
//
// A packed page has five sections. Each is in the order of the words, with the lowest bit first,
// and is padded with zeros to a whole byte. The tags determine the sizes of the other three.
//
//   128 bytes  each word's `matches` bit
//   128 bytes  each word's `differs` bit
//   new words  32 bits each
//   positions  4 bits each
//   low bits   10 bits each

import ./model

pub const page_size = 4096
pub const words_per_page = page_size / 4
pub const dictionary_size = 16
pub const low_bit_count = 10

pub const blank_marker: u8 = 0
pub const stored_marker: u8 = 1
pub const packed_marker: u8 = 2

// A block is as many words as a u64 has bits, so that its tags are two masks.
pub const words_per_block = 64
pub const blocks_per_page = words_per_page / words_per_block

// A row is 16 words, so that they fill a vector.
pub const rows_per_page = words_per_page / 16

pub const plane_size = words_per_page / 8
pub const tags_size = 2 * plane_size

// Multiplies by 2^32 over the golden ratio and keeps the top four bits, which sends neighboring
// kilobytes of a heap to different positions.
pub inline fn position_of(word: u32) -> u8 {
  claim result == model.hash(word)

  u8(((word >> low_bit_count) *% 0x9e37_79b1) >> 28)
}
