// A row is a small array that stands for a vector. In a `simd fn`, each function here becomes one
// instruction with AVX-512, and a few with AVX2.
//
// A shuffle instruction ignores the upper bits of its indexes, and the masks in `pick` say so.

import masks { Lane16, Lane64 }
import ./format { page_size, rows_per_page, words_per_page }
import ./model { word_at }

pub const words_per_row = 16
pub const row_size = 4 * words_per_row

pub type Row = [u32; words_per_row]
pub type ByteRow = [u8; row_size]

// Whether the bytes outside a range are as they were.
pub spec fn only_changes(before: [u8], after: [u8], from: Int, to: Int) -> Bool {
  after.size == before.size and every at in 0..after.size {
    if at < from or at >= to { after[at] == before[at] }
  }
}

pub inline fn row_of(lane: fn(Lane16) -> u32) -> Row {
  claim every k in 0..words_per_row { result[k] == lane(k) }

  var row = [u32(0); words_per_row]
  for k in 0..words_per_row { row[k] = lane(k) }
  row
}

pub inline fn byte_row_of(lane: fn(Lane64) -> u8) -> ByteRow {
  claim every k in 0..row_size { result[k] == lane(k) }

  var row = [u8(0); row_size]
  for k in 0..row_size { row[k] = lane(k) }
  row
}

pub inline fn load_row(bytes: [u8], at: Int) -> Row {
  require 0 <= at <= bytes.size - row_size
  claim every k in 0..words_per_row { result[k] == bytes.load_le32(at + 4 * k) }

  var row = [u32(0); words_per_row]
  for k in 0..words_per_row { row[k] = bytes.load_le32(at + 4 * k) }
  row
}

// Overwrites one of a page's rows.
pub inline fn store_words(edit page: [u8], row: Int, words: Row) {
  require 0 <= row < rows_per_page, page.size == page_size
  claim every i in 0..words_per_page {
    word_at(page, i) == if i / 16 == row { words[i % 16] } else { word_at(old page, i) }
  }

  for k in 0..words_per_row {
    invariant every i in 0..words_per_page {
      word_at(page, i)
        == if 16 * row <= i < 16 * row + k { words[i % 16] } else { word_at(old page, i) }
    }

    put_word(edit page, words_per_row * row + k, words[k])
  }
}

pub inline fn put_word(edit page: [u8], i: Int, word: u32) {
  require 0 <= i < words_per_page, page.size == page_size
  claim every j in 0..words_per_page {
    word_at(page, j) == if j == i { word } else { word_at(old page, j) }
  }

  page.store_le32(4 * i, word)
}

pub inline fn load_bytes(bytes: [u8], at: Int) -> ByteRow {
  require 0 <= at <= bytes.size - row_size
  claim every k in 0..row_size { result[k] == bytes[at + k] }

  var row = [u8(0); row_size]
  for k in 0..row_size { row[k] = bytes[at + k] }
  row
}

pub inline fn store_bytes<n>(edit bytes: [u8], at: Int, row: [u8; n]) {
  require 0 <= at <= bytes.size - n
  claim every i in at..at + n { bytes[i] == row[i - at] }
  claim only_changes(old bytes, bytes, at, at + n)

  bytes[at..at + n].copy_from(row)
}

// Takes each word from `if_set` where its bit of the mask is set, and otherwise from `if_clear`.
pub inline fn blend(mask: u16, if_set: Row, if_clear: Row) -> Row {
  claim every k in 0..16 {
    result[k] == if has_bit(mask, k) { if_set[k] } else { if_clear[k] }
  }

  row_of(k => if (mask >> k) & 1 != 0 { if_set[k] } else { if_clear[k] })
}

pub inline fn blend_bytes(mask: u64, if_set: ByteRow, if_clear: ByteRow) -> ByteRow {
  claim every k in 0..64 {
    result[k] == if has_bit(mask, k) { if_set[k] } else { if_clear[k] }
  }

  byte_row_of(k => if (mask >> k) & 1 != 0 { if_set[k] } else { if_clear[k] })
}

// Returns the item that each index names.
pub inline fn pick<n>(items: [u32; n], indexes: [u32; n]) -> [u32; n] {
  require n.is_power_of_two()
  claim every k in 0..n { result[k] == items[Int(indexes[k] & u32(n - 1))] }

  var picked = [u32(0); n]
  for k in 0..n { picked[k] = items[Int(indexes[k] & u32(n - 1))] }
  picked
}

pub inline fn pick_bytes<n>(items: [u8; n], indexes: [u8; n]) -> [u8; n] {
  require n.is_power_of_two(), n <= row_size
  claim every k in 0..n { result[k] == items[Int(indexes[k] & u8(n - 1))] }

  var picked = [u8(0); n]
  for k in 0..n { picked[k] = items[Int(indexes[k] & u8(n - 1))] }
  picked
}

// Indexes from 0 to 15 name the first row's words, and those from 16 to 31 name the second's.
pub inline fn pick_from_two(first: Row, second: Row, indexes: Row) -> Row {
  var both = [u32(0); 2 * words_per_row]
  for k in 0..words_per_row { both[k] = first[k] }
  for k in 0..words_per_row { both[words_per_row + k] = second[k] }
  row_of(k => both[Int(indexes[k] & 31)])
}
