import random
import ../tests/plain
import ./shorts { no_shorts }

fn random_numbers(count: Size, width: Int) -> List<Int> {
  var rng = random.new(count)
  List.filled_by(count, _ => rng.below(1 << width))
}

// Puts each number in its place among 16 bits, and sets all the other bits.
fn shorts_of(numbers: [Int], width: Int, shift: Int) -> Shorts {
  var shorts = no_shorts
  others = 0xffff ^ (((1 << width) - 1) << shift)
  for i, number in numbers { shorts.store_le16(2 * i, u16(others | (number << shift))) }
  shorts
}

// A section is read along with the bytes before it, which mustn't matter.
fn after_other_bytes(section: [u8]) -> List<u8> { List.filled(row_size, u8(0xa5)) + section }

test "nibbles are packed end to end, and come back" {
  numbers = random_numbers(each(0, 1, 2, 3, 31, 32, 33, 63, 64, 65, 129, 1023, 1024), 4)
  var packed = List.filled(numbers.size.ceil_div(2), u8(0xff))
  pack_nibbles(shorts_of(numbers, 4, 0), edit packed)
  expect packed == plain.section(numbers, 4)

  var unpacked = List.filled(row_size + 2 * packed.size, u8(0xff))
  unpack_nibbles(after_other_bytes(packed), packed.size, edit unpacked)
  expect unpacked[row_size..]
    == numbers.map(number => u8(number)) + List.filled(numbers.size % 2, u8(0))
}

test "10-bit numbers are packed end to end, and come back" {
  count = each(0, 1, 2, 3, 4, 5, 6, 7, 8, 15, 16, 17, 31, 32, 33, 1021, 1022, 1023, 1024)
  numbers = random_numbers(count, 10)
  var shorts = shorts_of(numbers, 10, 4), packed = List.filled((10 * count).ceil_div(8), u8(0xff))
  pack_ten_bits(edit shorts, edit packed)
  expect packed == plain.section(numbers, 10)

  var page = List.filled(page_size, u8(0xff))
  unpack_ten_bits(after_other_bytes(packed), count, edit page)
  expect page.last_items(4 * count).load_le32s(word => Int(word)) == numbers.map(n => 16 * n + 15)
}
