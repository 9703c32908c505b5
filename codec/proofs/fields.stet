part of fields

spec fn nibble_pair(numbers: [u8], at: Int) -> u8 {
  (byte_at(numbers, 4 * at) & 15) | (byte_at(numbers, 4 * at + 2) <<% 4)
}

// Four numbers of 10 bits are a group, which takes five bytes.
spec fn joined(a: u32, b: u32, c: u32, d: u32) -> u64 {
  u64(a & 1023) | (u64(b & 1023) << 10) | (u64(c & 1023) << 20) | (u64(d & 1023) << 30)
}

spec fn closed(spread: u64) -> u64 {
  joined(u32.wrap(spread), u32.wrap(spread >> 16), u32.wrap(spread >> 32), u32.wrap(spread >> 48))
}

spec fn group_of(numbers: [u8], group: Int) -> u64 {
  joined(
    ten_bits_of(numbers, 4 * group),
    ten_bits_of(numbers, 4 * group + 1),
    ten_bits_of(numbers, 4 * group + 2),
    ten_bits_of(numbers, 4 * group + 3),
  )
}

spec fn packed_byte(numbers: [u8], at: Int) -> u8 {
  if at < 0 { 0 } else { byte_of(group_of(numbers, at / 5), at % 5) }
}

proof fn four_shorts(numbers: [u8], group: Int) {
  require 0 <= group, 8 * group + 8 <= numbers.size
  claim closed(numbers.load_le64(8 * group) >> 4) == group_of(numbers, group)
}

// A number that's zero may run past the section's end, as the padding does.
proof fn number_reads_back(numbers: [u8], packed: [u8], j: Int) {
  require every at in 0..packed.size { packed[at] == packed_byte(numbers, at) }
  require j >= 0, 10 * j + 10 <= 8 * packed.size or ten_bits_of(numbers, j) == 0
  claim ten_bits_at(packed, j) == ten_bits_of(numbers, j)

  group = group_of(numbers, j / 4)
  at = 10 * j / 8
  prove u32.wrap(group >> (10 * (j % 4))) & 1023 == ten_bits_of(numbers, j)
  two_bytes_of_group(group, j % 4, byte_at(packed, at), byte_at(packed, at + 1))
}

proof fn two_bytes_of_group(group: u64, k: Int, low: u8, high: u8) {
  require 0 <= k < 4

  spec number = u32.wrap(group >> (10 * k)) & 1023

  require low == byte_of(group, k) or (low == 0 and number == 0)
  require high == byte_of(group, k + 1) or (high == 0 and number == 0)

  claim ((u32(low) | (u32(high) << 8)) >> (2 * k)) & 1023 == number by bits
}

// Reads a number from any four bytes that hold it, with four bits to spare below it.
proof fn number_in_word(packed: [u8], start: Int, j: Int, at: Int, shift: u32) {
  require 0 <= start <= packed.size, 0 <= j, 0 <= at <= packed.size - 4
  require shift <= 18, 8 * start + 10 * j == 8 * at + shift + 4
  claim ((packed.load_le32(at) >> Int(shift & 31)) & 0x3ff0) | 0xf
    == widened(ten_bits_at(packed[start..], j))

  word = packed.load_le32(at)
  byte = (Int(shift) + 4) / 8
  prove start + 10 * j / 8 == at + byte and 10 * j % 8 == (Int(shift) + 4) % 8 and shift % 2 == 0
  prove byte_at(packed[start..], 10 * j / 8) == byte_of(word, byte)
  prove byte_at(packed[start..], 10 * j / 8 + 1) == byte_of(word, byte + 1)
}
