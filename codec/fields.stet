// Packs numbers of 4 or 10 bits end to end, lowest bit first, and unpacks them again.
//
// These work on whole rows. So the numbers to be packed are followed by zeros, which become the
// padding. Unpacking goes backward, so that the last row is filled out with the bytes before the
// section, which a packed page always has. It may write anything in the row before its numbers.

part proofs/fields

import masks { Lane16 }
import ./format { page_size, words_per_page }
import ./model { byte_at, nibble_at, ten_bits_at, word_at }
import ./rows {
  ByteRow, Row, byte_row_of, load_bytes, load_row, only_changes, pick_bytes, row_of, row_size,
  store_bytes, store_words,
}
import ./shorts { Shorts, short_at }

const max_nibble_bytes = words_per_page / 2
const max_ten_bit_bytes = words_per_page / 4 * 5

// Packs the lowest four bits of as many numbers as `packed` has room for.
pub inline fn pack_nibbles(numbers: Shorts, edit packed: [u8]) {
  require packed.size <= max_nibble_bytes
  claim every j in 0..2 * packed.size { nibble_at(packed, j) == short_at(numbers, j) & 15 }

  var bytes = [u8(0); max_nibble_bytes]
  for row in 0..(packed.size + 15) / 16 {
    pairs = load_row(numbers, row_size * row)
    joined = row_of(k => (pairs[k] & 0x0f) | ((pairs[k] >> 12) & 0xf0))
    for k in 0..16 {
      invariant every at in 0..16 * row + k { byte_at(bytes, at) == nibble_pair(numbers, at) }

      bytes[16 * row + k] = u8.wrap(joined[k])
    }
  }

  packed.copy_from(bytes[..packed.size])
}

// Unpacks the last `size` bytes of `packed`, so that each nibble is a byte at the end of `nibbles`.
pub inline fn unpack_nibbles(packed: [u8], size: Size, edit nibbles: [u8]) {
  require size + row_size <= packed.size, 2 * size + row_size <= nibbles.size
  spec start = old nibbles.size - 2 * size

  claim every j in 0..2 * size {
    nibbles[start + j] == nibble_at(packed[packed.size - size..], j)
  }

  claim only_changes(old nibbles, nibbles, start - row_size, nibbles.size)

  for row in 0..(size + 31) / 32 {
    invariant every at in nibbles.size - row_size * row..nibbles.size {
      byte_at(nibbles, at) == nibble_at(packed, 2 * packed.size - nibbles.size + at)
    }

    unpack_32_bytes(
      packed,
      packed.size - 32 * (row + 1),
      edit nibbles,
      nibbles.size - row_size * (row + 1),
    )
  }
}

inline fn unpack_32_bytes(packed: [u8], from: Int, edit nibbles: [u8], to: Int) {
  require 0 <= from <= packed.size - 32, 0 <= to <= nibbles.size - row_size
  claim every at in to..to + row_size { nibbles[at] == nibble_at(packed, 2 * from + at - to) }
  claim only_changes(old nibbles, nibbles, to, to + row_size)

  var pairs = [u16(0); 32]
  for k in 0..32 { pairs[k] = packed[from + k] }
  for k in 0..32 {
    nibbles.store_le16(to + 2 * k, (pairs[k] | (pairs[k] << 4)) & 0x0f0f)
    prove nibbles[to + 2 * k] == nibble_at(packed, 2 * (from + k))
  }
}

// Bits 4 to 13 of a number.
pub spec fn ten_bits_of(numbers: [u8], j: Int) -> u32 { (u32(short_at(numbers, j)) >> 4) & 1023 }

// Packs bits 4 to 13 of as many numbers as `packed` has room for, and overwrites the numbers.
pub inline fn pack_ten_bits(edit numbers: Shorts, edit packed: [u8]) {
  require packed.size <= max_ten_bit_bytes
  claim every j in 0..words_per_page + 1 {
    if 10 * j + 10 <= 8 * packed.size or ten_bits_of(old numbers, j) == 0 {
      ten_bits_at(packed, j) == ten_bits_of(old numbers, j)
    }
  }

  for row in 0..(packed.size + 39) / 40 {
    invariant only_changes(old numbers, numbers, 0, row_size * row)
    invariant every at in 0..40 * row { byte_at(numbers, at) == packed_byte(old numbers, at) }

    bytes = close_row(numbers, row)

    store_bytes(edit numbers, 40 * row, bytes)
  }

  packed.copy_from(numbers[..packed.size])
  prove every j in 0..words_per_page + 1 {
    if 10 * j + 10 <= 8 * packed.size or ten_bits_of(old numbers, j) == 0 {
      ten_bits_at(packed, j) == ten_bits_of(old numbers, j)
    }
  } by {
    number_reads_back(old numbers, packed, j)
  }
}

// Returns a row whose first 40 bytes hold 32 numbers.
inline fn close_row(numbers: Shorts, row: Int) -> ByteRow {
  require 0 <= row < 32
  claim every k in 0..40 { result[k] == packed_byte(numbers, 40 * row + k) }

  var groups = [u64(0); 8], bytes = [u8(0); row_size]
  for k in 0..8 {
    invariant every j in 0..k { groups[j] == group_of(numbers, 8 * row + j) }

    proof four_shorts(numbers, 8 * row + k)
    groups[k] = close_gaps(numbers.load_le64(row_size * row + 8 * k) >> 4)
  }

  for k in 0..8 {
    invariant every at in 0..8 * k { bytes[at] == byte_of(groups[at / 8], at % 8) }

    bytes.store_le64(8 * k, groups[k])
  }

  packed = pick_bytes(bytes, five_of_each_eight)
  prove every k in 0..40 { packed[k] == packed_byte(numbers, 40 * row + k) } by {
    prove five_of_each_eight[k] == k / 5 * 8 + k % 5
  }

  packed
}

const five_of_each_eight: ByteRow = byte_row_of(k => u8(if k < 40 { k / 5 * 8 + k % 5 } else { 0 }))

// Moves the low 10 bits of each 16-bit quarter together, into the low 40 bits.
inline fn close_gaps(spread: u64) -> u64 {
  claim result == closed(spread) by bits

  pairs = (spread & 0x0000_03ff_0000_03ff) | ((spread >> 6) & 0x000f_fc00_000f_fc00)
  (pairs & 0x00_000f_ffff) | ((pairs >> 12) & 0xff_fff0_0000)
}

// What a number of 10 bits is unpacked to. The four bits below it are ones.
pub spec fn widened(number: u32) -> u32 { (number <<% 4) | 0xf }

// Unpacks the `count` numbers that `packed` ends with, so that each is bits 4 to 13 of a word at
// the end of `page`.
pub inline fn unpack_ten_bits(packed: [u8], count: Size, edit page: [u8]) {
  require count <= words_per_page, 10 * count / 8 + row_size <= packed.size, page.size == page_size
  spec section = packed[packed.size - (10 * count + 7) / 8..]

  claim has_numbers_from(section, count, page, words_per_page - count)

  padding = u32((8 - 10 * count % 8) % 8)
  var shifts = [u32(0); 16]
  for k in 0..16 { shifts[k] = unpadded_shifts[k] - padding }
  for row in 0..(count + 15) / 16 {
    invariant has_numbers_from(section, count, page, words_per_page - 16 * row)

    bytes = load_bytes(packed, packed.size - 20 * row - row_size)
    around = words_around(bytes)
    numbers = row_of(k => ((around[k] >> Int(shifts[k] & 31)) & 0x3ff0) | 0xf)
    prove every k in 0..16 {
      if count - 16 * (row + 1) + k >= 0 {
        numbers[k] == widened(ten_bits_at(section, count - 16 * (row + 1) + k))
      }
    } by {
      at = packed.size - 20 * row - row_size + first_byte(k)
      start = packed.size - (10 * count + 7) / 8
      number_in_word(packed, start, count - 16 * (row + 1) + k, at, shifts[k])
    }

    store_words(edit page, 63 - row, numbers)
  }
}

// Whether the page's words from the `first` on are the last of a section's `count` numbers.
pub spec fn has_numbers_from(section: [u8], count: Int, page: [u8], first: Int) -> Bool {
  every i in max(first, 1024 - count)..1024 {
    word_at(page, i) == widened(ten_bits_at(section, i - (1024 - count)))
  }
}

inline fn words_around(bytes: ByteRow) -> Row {
  claim every k in 0..16 {
    0 <= first_byte(k) <= 60 and result[k] == bytes.load_le32(first_byte(k))
  }

  picked = pick_bytes(bytes, four_around_each)

  load_row(picked, 0)
}

// Where the kth of the 16 numbers that end a row of bytes starts, if there's no padding after them.
fn first_bit(k: Lane16) -> Int { 8 * row_size - 10 * (16 - k) }

// The first of four bytes that hold that number, and enough bits below it for any padding.
fn first_byte(k: Lane16) -> Int { (first_bit(k) + 10).ceil_div(8) - 4 }

const four_around_each: ByteRow = byte_row_of(k => u8(first_byte(k / 4) + k % 4))
const unpadded_shifts: Row = row_of(k => u32(first_bit(k) - 8 * first_byte(k) - 4))
