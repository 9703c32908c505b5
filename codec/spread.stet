// Spreads items out to the words that a plane selects. It's the reverse of squeeze.stet, but needs
// no table, since a word's item is found by counting the selected words before or after it.

part proofs/spread

import ./format { blocks_per_page, plane_size }
import ./model { is_set, rank }
import ./planes { Plane, plane_of }
import ./rows { ByteRow, Row, blend, blend_bytes, byte_row_of, pick, pick_bytes, row_of, row_size }

// A plane, and for each of its bytes, how many bits of the same block are set before that byte.
pub type Counted { pub readonly selected: Plane, counts: Plane }
  claim every at in 0..plane_size { @counts[at] == place_in_block(@selected, 8 * at) }

// How many of a block's words are selected before word i.
pub spec fn place_in_block(selected: [u8], i: Int) -> Int {
  rank(selected, i) - rank(selected, i / 64 * 64)
}

pub inline fn Counted.new(selected: Plane) -> Counted {
  claim result.selected == selected

  var ones = [u8(0); plane_size]
  for k in 0..plane_size { ones[k] = u8(selected[k].count_ones()) }

  // The product adds each byte to those above it, and drops the total of all eight.
  counts = plane_of(at => ones.load_le64(at) *% 0x0101_0101_0101_0100)
  prove every at in 0..plane_size { counts[at] == place_in_block(selected, 8 * at) } by {
    product_counts(selected, ones, at / 8, at % 8)
  }

  Counted { selected, counts }
}

// Gives a block's words that `a` selects the first of `a_items`, and those that `b` selects the
// first of `b_items`. Any other word may get anything.
pub inline fn merge_bytes(
  a: Counted,
  a_items: ByteRow,
  b: Counted,
  b_items: ByteRow,
  block: Int,
) -> ByteRow {
  require 0 <= block < blocks_per_page
  claim every k in 0..64 {
    if is_set(a.selected, 64 * block + k) {
      a_items.get(place_in_block(a.selected, 64 * block + k)) == result[k]
    } else if is_set(b.selected, 64 * block + k) {
      b_items.get(place_in_block(b.selected, 64 * block + k)) == result[k]
    }
  }

  at = 8 * block
  in_a = a.selected.load_le64(at)
  proof planes.mask_of_64(a.selected, at)
  bits = blend_bytes(in_a, eight_of_each(a.selected, at), eight_of_each(b.selected, at))
  before = blend_bytes(in_a, eight_of_each(a.counts, at), eight_of_each(b.counts, at))

  // A place is at most 63, so the sum never wraps.
  places = byte_row_of(k => before[k] +% u8((bits[k] & lower_bits[k]).count_ones()))
  prove every k in 0..64 {
    places[k] < 64
      and places[k]
        == place_in_block((if has_bit(in_a, k) { a } else { b }).selected, 64 * block + k)
  } by {
    place_from_counts(if has_bit(in_a, k) { a } else { b }, block, k)
  }

  blend_bytes(in_a, pick_bytes(a_items, places), pick_bytes(b_items, places))
}

// Repeats each of a plane's next eight bytes eight times.
inline fn eight_of_each(plane: Plane, at: Int) -> ByteRow {
  require 0 <= at <= plane_size - 8
  claim every k in 0..64 { result[k] == plane[at + k / 8] }

  eight_bytes = plane.load_le64(at)
  var bytes = [u8(0); row_size]
  for k in 0..8 { bytes.store_le64(8 * k, eight_bytes) }

  pick_bytes(bytes, eighths)
}

const eighths: ByteRow = byte_row_of(k => u8(k / 8))
const lower_bits: ByteRow = byte_row_of(k => u8((1 << (k % 8)) - 1))

// Gives the last of `items` to a row's selected words, and `other` to the rest. The row is one half
// of a pair, whose 32 bits are loaded at once.
pub inline fn spread_words(items: Row, selected: Plane, pair: Int, half: Int, other: u32) -> Row {
  require 0 <= pair < plane_size / 4, 0 <= half < 2
  spec first = 16 * (2 * pair + half)

  claim every k in 0..16 {
    if is_set(selected, first + k) {
      items.get(16 - (rank(selected, first + 16) - rank(selected, first + k))) == result[k]
    } else {
      result[k] == other
    }
  }

  // A word's place is 16, less the selected words from it on.
  bits = selected.load_le32(4 * pair)
  (from, whole) = (bits_from[half], half_bits[half])
  places = row_of(k => u32(((bits & from[k]) ^ whole[k]).count_ones()))
  proof planes.mask_of_16(selected, 4 * pair + 2 * half)
  prove every k in 0..16 {
    if is_set(selected, first + k) {
      places[k] < 16 and places[k] == 16 - (rank(selected, first + 16) - rank(selected, first + k))
    }
  } by {
    place_from_the_end(selected, pair, half, k)
  }

  blend(selected.load_le16(4 * pair + 2 * half), pick(items, places), row_of(_ => other))
}

const half_bits: [Row; 2] = [row_of(_ => 0x0000_ffff), row_of(_ => 0xffff_0000)]

const bits_from: [Row; 2] = [
  row_of(k => 0x1_0000 - (u32(1) << k)),
  row_of(k => u32(0xffff_0000) <<% k),
]
