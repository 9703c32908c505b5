import random
import ../tests/plain
import ./squeeze { no_shorts }

fn random_numbers(count: Size, width: Int) -> List<Int> {
  var rng = random.new(count)
  List.filled_by(count, _ => rng.below(1 << width))
}

// Puts each number in its place among 16 bits, and sets all the other bits.
fn shorts_of(numbers: [Int], width: Int, shift: Int) -> Shorts {
  var shorts = no_shorts
  others = 0xffff ^ (((1 << width) - 1) << shift)
  for i, number in numbers { shorts.store_le16(2 * i, u16(others | (number << shift))) }
  shorts
}

test "nibbles are packed end to end, and come back" {
  numbers = random_numbers(each(0, 1, 2, 3, 31, 32, 33, 129, 1023, 1024), 4)
  var nibbles = [u8(0); words_per_page], unpacked = [u8(0); words_per_page]
  for i, number in numbers { nibbles[i] = u8(number) }

  var packed = List.filled(numbers.size.ceil_div(2), u8(0xff))
  pack_nibbles(shorts_of(numbers, 4, 0), edit packed)
  expect packed == plain.section(numbers, 4)

  unpack_nibbles(packed, edit unpacked)
  expect unpacked == nibbles
}

test "10-bit numbers are packed end to end, and come back" {
  numbers = random_numbers(each(0, 1, 2, 3, 4, 5, 6, 7, 8, 31, 32, 33, 1021, 1022, 1023, 1024), 10)
  var spread = [u8(0); 2 * words_per_page], unpacked = [u8(0); 2 * words_per_page]
  for i, number in numbers { spread.store_le16(2 * i, u16(number)) }

  var packed = List.filled((10 * numbers.size).ceil_div(8), u8(0xff))
  var shorts = shorts_of(numbers, 10, 4)
  pack_ten_bits(edit shorts, edit packed)
  expect packed == plain.section(numbers, 10)

  unpack_ten_bits(packed, edit unpacked)
  expect unpacked == spread
}
