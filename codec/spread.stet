// Spreads items out to the words that a plane selects. It's the reverse of squeeze.stet, but needs
// no table, since a word's item is found by counting the selected words before or after it.

import ./format { Plane, blocks_per_page, plane_of, plane_size }
import ./rows { ByteRow, Row, blend, blend_bytes, byte_row_of, pick, pick_bytes, row_of, row_size }

// A plane, and for each of its bytes, how many bits of the same block are set before that byte.
pub type Counted { selected: Plane, counts: Plane }

pub inline fn Counted.new(selected: Plane) -> Counted {
  var ones = [u8(0); plane_size]
  for k in 0..plane_size { ones[k] = u8(selected[k].count_ones()) }

  // The product adds each byte to those above it, and drops the total of all eight.
  Counted { selected, counts: plane_of(at => ones.load_le64(at) *% 0x0101_0101_0101_0100) }
}

// Gives a block's words that `a` selects the first of `a_items`, and those that `b` selects the
// first of `b_items`. Any other word may get anything.
pub inline fn merge_bytes(
  a: Counted,
  a_items: ByteRow,
  b: Counted,
  b_items: ByteRow,
  block: Int,
) -> ByteRow {
  require 0 <= block < blocks_per_page

  at = 8 * block
  in_a = a.selected.load_le64(at)
  bits = blend_bytes(in_a, eight_of_each(in_a), eight_of_each(b.selected.load_le64(at)))
  before =
    blend_bytes(in_a, eight_of_each(a.counts.load_le64(at)), eight_of_each(b.counts.load_le64(at)))

  // A place is at most 63, so the sum never wraps.
  places = byte_row_of(k => before[k] +% u8((bits[k] & lower_bits[k]).count_ones()))
  blend_bytes(in_a, pick_bytes(a_items, places), pick_bytes(b_items, places))
}

inline fn eight_of_each(eight_bytes: u64) -> ByteRow {
  var bytes = [u8(0); row_size]
  for k in 0..8 { bytes.store_le64(8 * k, eight_bytes) }
  pick_bytes(bytes, eighths)
}

const eighths: ByteRow = byte_row_of(k => u8(k / 8))
const lower_bits: ByteRow = byte_row_of(k => u8((1 << (k % 8)) - 1))

// Gives the last of `items` to a row's selected words, and `other` to the rest. The row is one half
// of a pair, whose 32 bits are loaded at once.
pub inline fn spread_words(items: Row, selected: Plane, pair: Int, half: Int, other: u32) -> Row {
  require 0 <= pair < plane_size / 4, 0 <= half < 2

  // A word's place is 16, less the selected words from it on.
  bits = selected.load_le32(4 * pair)
  places = row_of(k => u32(((bits & bits_from[half][k]) ^ half_bits[half][k]).count_ones()))
  blend(selected.load_le16(4 * pair + 2 * half), pick(items, places), row_of(_ => other))
}

const half_bits: [Row; 2] = [row_of(_ => 0x0000_ffff), row_of(_ => 0xffff_0000)]

const bits_from: [Row; 2] = [
  row_of(k => 0x1_0000 - (u32(1) << k)),
  row_of(k => u32(0xffff_0000) <<% k),
]
