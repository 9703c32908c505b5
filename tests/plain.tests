// A slow, plain version of the format, which goes a word and a bit at a time. It's written from the
// description in codec/format.stet and shares no code with the package, not even a constant.

fn position_of(word: Int) -> Int { word / 1024 * 2_654_435_761 % (1 << 32) / (1 << 28) }

// Returns a section that holds the numbers, in `width` bits each.
pub fn section(numbers: [Int], width: Int) -> List<u8> {
  var bytes = List.filled((numbers.size * width).ceil_div(8), u8(0))
  for bit in 0..numbers.size * width {
    bytes[bit / 8] |= u8((numbers[bit / width] >> (bit % width)) & 1) << (bit % 8)
  }

  bytes
}

// Returns the five sections of a packed page, however large they are.
pub fn pack(page: [u8]) -> List<u8> {
  var dictionary = [0; 16]
  var matches = List<Int>(), differs = List<Int>()
  var new_words = List<Int>(), positions = List<Int>(), low_bits = List<Int>()
  for word in page.load_le32s(word => Int(word)) {
    position = position_of(word)
    entry = dictionary[position]
    if word == 0 {
      matches.push(0)
      differs.push(0)
      continue
    }

    if word == entry {
      matches.push(1)
      differs.push(0)
      positions.push(position)
    } else if word / 1024 == entry / 1024 {
      matches.push(1)
      differs.push(1)
      positions.push(position)
      low_bits.push((word % 1024) ^ (entry % 1024))
    } else {
      matches.push(0)
      differs.push(1)
      new_words.push(word)
    }

    dictionary[position] = word
  }

  tags = section(matches, 1) + section(differs, 1)
  tags + section(new_words, 32) + section(positions, 4) + section(low_bits, 10)
}
