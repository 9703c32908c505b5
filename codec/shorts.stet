// While a page is tagged, each word gets 16 bits for what would be kept of it if it matched: its
// position in four bits, and above those its low bits XORed with the entry's.

import ./format { words_per_page }
import ./model { byte_at, change_at, hash, word_at }
import ./rows { only_changes, row_size }

// Up to 1,024 little-endian numbers of 16 bits, with room for a row after them.
pub type Shorts = [u8; 2 * words_per_page + row_size]

pub const no_shorts: Shorts = [0; 2 * words_per_page + row_size]

pub spec fn short_at(bytes: [u8], i: Int) -> u16 {
  u16(Int(byte_at(bytes, 2 * i)) + 256 * Int(byte_at(bytes, 2 * i + 1)))
}

pub inline fn put_short(edit numbers: Shorts, i: Int, short: u16) {
  require 0 <= i < words_per_page
  claim every j in 0..words_per_page {
    short_at(numbers, j) == if j == i { short } else { short_at(old numbers, j) }
  }

  claim only_changes(old numbers, numbers, 0, 2 * words_per_page)

  numbers.store_le16(2 * i, short)
}

pub spec fn kept_at(page: [u8], i: Int) -> u16 {
  u16.wrap((change_at(page, i) <<% 4) | u32(hash(word_at(page, i))))
}

pub spec fn has_kept(page: [u8], numbers: [u8], count: Int) -> Bool {
  every i in 0..count { short_at(numbers, i) == kept_at(page, i) }
}
