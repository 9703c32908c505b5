// Packs numbers of 4 or 10 bits end to end, lowest bit first, and unpacks them again.
//
// These work on whole rows. So callers keep the numbers in arrays of a fixed size, and follow those
// to be packed with zeros, which become the padding.

import ./format { words_per_page }
import ./rows { ByteRow, byte_row_of, load_row, pick_bytes, row_of, row_size, store_bytes }
import ./squeeze { Shorts }

pub type Nibbles = [u8; words_per_page]

// Each number has two bytes, little-endian, so that a group of four is read with one load.
pub type TenBitNumbers = [u8; 2 * words_per_page]

const max_nibble_bytes = words_per_page / 2
const max_ten_bit_bytes = words_per_page / 4 * 5

// A group is five bytes, but is loaded and stored as eight.
const overhang = 3

// Packs the lowest four bits of as many numbers as `packed` has room for.
pub inline fn pack_nibbles(numbers: Shorts, edit packed: [u8]) {
  require packed.size <= max_nibble_bytes

  var bytes = [u8(0); max_nibble_bytes]
  for row in 0..(packed.size + 15) / 16 {
    pairs = load_row(numbers, row_size * row)
    joined = row_of(k => (pairs[k] & 0x0f) | ((pairs[k] >> 12) & 0xf0))
    for k in 0..16 { bytes[16 * row + k] = u8.wrap(joined[k]) }
  }

  packed.copy_from(bytes[..packed.size])
}

pub inline fn unpack_nibbles(packed: [u8], edit nibbles: Nibbles) {
  require packed.size <= max_nibble_bytes

  for i in 0..packed.size {
    pair = u16(packed[i])
    nibbles.store_le16(2 * i, (pair | (pair << 4)) & 0x0f0f)
  }
}

// Packs the next ten bits of as many numbers as `packed` has room for, and overwrites the numbers.
pub inline fn pack_ten_bits(edit numbers: Shorts, edit packed: [u8]) {
  require packed.size <= max_ten_bit_bytes

  for row in 0..(packed.size + 39) / 40 {
    var groups = [u64(0); 8], bytes = [u8(0); row_size]
    for k in 0..8 {
      groups[k] = close_gaps(numbers.load_le64(row_size * row + 8 * k) >> 4)
    }

    for k in 0..8 { bytes.store_le64(8 * k, groups[k]) }
    store_bytes(edit numbers, 40 * row, pick_bytes(bytes, five_of_each_eight))
  }

  packed.copy_from(numbers[..packed.size])
}

const five_of_each_eight: ByteRow = byte_row_of(k => u8(if k < 40 { k / 5 * 8 + k % 5 } else { 0 }))

pub inline fn unpack_ten_bits(packed: [u8], edit numbers: TenBitNumbers) {
  require packed.size <= max_ten_bit_bytes

  var padded = [u8(0); max_ten_bit_bytes + overhang]
  padded[..packed.size].copy_from(packed)
  for group in 0..(packed.size + 4) / 5 {
    numbers.store_le64(8 * group, open_gaps(padded.load_le64(5 * group)))
  }
}

// Moves the low 10 bits of each 16-bit quarter together, into the low 40 bits.
inline fn close_gaps(spread: u64) -> u64 {
  claim open_gaps(result) == spread & 0x03ff_03ff_03ff_03ff by bits

  pairs = (spread & 0x0000_03ff_0000_03ff) | ((spread >> 6) & 0x000f_fc00_000f_fc00)
  (pairs & 0x00_000f_ffff) | ((pairs >> 12) & 0xff_fff0_0000)
}

inline fn open_gaps(group: u64) -> u64 {
  pairs = (group & 0x00_000f_ffff) | ((group & 0xff_fff0_0000) << 12)
  (pairs & 0x0000_03ff_0000_03ff) | ((pairs & 0x000f_fc00_000f_fc00) << 6)
}
