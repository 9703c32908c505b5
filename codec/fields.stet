// Packs numbers of 4 or 10 bits end to end, lowest bit first, and unpacks them again.
//
// These work on whole groups, of two nibbles or four 10-bit numbers. So callers keep the numbers in
// arrays of a fixed size, in which the unused ones are zero and become the padding.

import ./format { words_per_page }

pub type Nibbles = [u8; words_per_page]

// Each number has two bytes, little-endian, so that a group of four is read with one load.
pub type TenBitNumbers = [u8; 2 * words_per_page]

const max_nibble_bytes = words_per_page / 2
const max_ten_bit_bytes = words_per_page / 4 * 5

// A group is five bytes, but is loaded and stored as eight.
const overhang = 3

// Packs as many of the nibbles as `packed` has room for.
pub inline fn pack_nibbles(nibbles: Nibbles, edit packed: [u8]) {
  require packed.size <= max_nibble_bytes

  for i in 0..packed.size {
    pair = nibbles.load_le16(2 * i)
    packed[i] = u8.wrap(pair | (pair >> 4))
  }
}

pub inline fn unpack_nibbles(packed: [u8], edit nibbles: Nibbles) {
  require packed.size <= max_nibble_bytes

  for i in 0..packed.size {
    pair = u16(packed[i])
    nibbles.store_le16(2 * i, (pair | (pair << 4)) & 0x0f0f)
  }
}

// Packs as many of the numbers as `packed` has room for.
pub inline fn pack_ten_bits(numbers: TenBitNumbers, edit packed: [u8]) {
  require packed.size <= max_ten_bit_bytes

  var padded = [u8(0); max_ten_bit_bytes + overhang]
  for group in 0..(packed.size + 4) / 5 {
    padded.store_le64(5 * group, close_gaps(numbers.load_le64(8 * group)))
  }

  packed.copy_from(padded[..packed.size])
}

pub inline fn unpack_ten_bits(packed: [u8], edit numbers: TenBitNumbers) {
  require packed.size <= max_ten_bit_bytes

  var padded = [u8(0); max_ten_bit_bytes + overhang]
  padded[..packed.size].copy_from(packed)
  for group in 0..(packed.size + 4) / 5 {
    numbers.store_le64(8 * group, open_gaps(padded.load_le64(5 * group)))
  }
}

// Moves the low 10 bits of each 16-bit quarter together, into the low 40 bits.
inline fn close_gaps(spread: u64) -> u64 {
  claim open_gaps(result) == spread & 0x03ff_03ff_03ff_03ff by bits

  pairs = (spread & 0x0000_03ff_0000_03ff) | ((spread >> 6) & 0x000f_fc00_000f_fc00)
  (pairs & 0x00_000f_ffff) | ((pairs >> 12) & 0xff_fff0_0000)
}

inline fn open_gaps(group: u64) -> u64 {
  pairs = (group & 0x00_000f_ffff) | ((group & 0xff_fff0_0000) << 12)
  (pairs & 0x0000_03ff_0000_03ff) | ((pairs & 0x000f_fc00_000f_fc00) << 6)
}
