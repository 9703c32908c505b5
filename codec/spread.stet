// Spreads items out to the words that a plane selects. It's the reverse of squeeze.stet, but needs
// no table, since a word's item is found by counting the selected words before or after it.

import ./format { Plane, blocks_per_page, plane_of, plane_size }
import ./rows { ByteRow, Row, blend, byte_row_of, pick, pick_bytes, row_of, row_size }

// For each byte of a plane, counts the bits in the bytes before it that belong to the same block.
pub inline fn counts_before(selected: Plane) -> Plane {
  var counts = [u8(0); plane_size]
  for k in 0..plane_size { counts[k] = u8(selected[k].count_ones()) }

  // The product adds each byte to those above it, and drops the total of all eight.
  plane_of(at => counts.load_le64(at) *% 0x0101_0101_0101_0100)
}

// Gives the first of `items` to a block's selected words, and anything to the others. `counts` has
// to be `counts_before(selected)`.
pub inline fn spread_bytes(items: ByteRow, selected: Plane, counts: Plane, block: Int) -> ByteRow {
  require 0 <= block < blocks_per_page

  bits = eight_of_each(selected.load_le64(8 * block))
  before = eight_of_each(counts.load_le64(8 * block))
  in_byte = byte_row_of(k => u8((bits[k] & lower_bits[k]).count_ones()))

  // A place is at most 63, so the sum never wraps.
  pick_bytes(items, byte_row_of(k => before[k] +% in_byte[k]))
}

inline fn eight_of_each(eight_bytes: u64) -> ByteRow {
  var bytes = [u8(0); row_size]
  for k in 0..8 { bytes.store_le64(8 * k, eight_bytes) }
  pick_bytes(bytes, eighths)
}

const eighths: ByteRow = byte_row_of(k => u8(k / 8))
const lower_bits: ByteRow = byte_row_of(k => u8((1 << (k % 8)) - 1))

// Gives the last of `items` to a row's selected words, and `other` to the rest. The row is one half
// of a pair, whose 32 bits are loaded at once.
pub inline fn spread_words(items: Row, selected: Plane, pair: Int, half: Int, other: u32) -> Row {
  require 0 <= pair < plane_size / 4, 0 <= half < 2

  // A word's place is 16, less the selected words from it on.
  bits = selected.load_le32(4 * pair)
  places = row_of(k => u32(((bits & bits_from[half][k]) ^ half_bits[half][k]).count_ones()))
  blend(selected.load_le16(4 * pair + 2 * half), pick(items, places), row_of(_ => other))
}

const half_bits: [Row; 2] = [row_of(_ => 0x0000_ffff), row_of(_ => 0xffff_0000)]

const bits_from: [Row; 2] = [
  row_of(k => 0x1_0000 - (u32(1) << k)),
  row_of(k => u32(0xffff_0000) <<% k),
]
