// A slow, plain version of the format, which goes a word and a bit at a time. It's written from the
// description in codec/format.stet and shares no code with the package, not even a constant.

fn position_of(word: Int) -> Int { word / 1024 * 2_654_435_761 % (1 << 32) / (1 << 28) }

// Returns a section that holds the numbers, in `width` bits each.
pub fn section(numbers: [Int], width: Int) -> List<u8> {
  var bytes = List.filled((numbers.size * width).ceil_div(8), u8(0))
  for bit in 0..numbers.size * width {
    bytes[bit / 8] |= u8((numbers[bit / width] >> (bit % width)) & 1) << (bit % 8)
  }

  bytes
}

// Returns the five sections of a packed page, however large they are.
pub fn pack(page: [u8]) -> List<u8> {
  require page.size == 4096

  var dictionary = [0; 16]
  var matches = List<Int>(), differs = List<Int>()
  var new_words = List<Int>(), positions = List<Int>(), low_bits = List<Int>()
  for word in page.load_le32s(word => Int(word)) {
    position = position_of(word)
    entry = dictionary[position]
    if word == 0 {
      matches.push(0)
      differs.push(0)
      continue
    }

    if word == entry {
      matches.push(1)
      differs.push(0)
      positions.push(position)
    } else if word / 1024 == entry / 1024 {
      matches.push(1)
      differs.push(1)
      positions.push(position)
      low_bits.push((word % 1024) ^ (entry % 1024))
    } else {
      matches.push(0)
      differs.push(1)
      new_words.push(word)
    }

    dictionary[position] = word
  }

  tags = section(matches, 1) + section(differs, 1)
  tags + section(new_words, 32) + section(positions, 4) + section(low_bits, 10)
}

// Reads `count` numbers of `width` bits from the start of `rest`, and removes their section.
fn take_section(edit rest: List<u8>, count: Size, width: Int) -> List<Int>? {
  size = (count * width).ceil_div(8)
  if rest.size < size { return none }
  var numbers = List.filled(count, 0)
  for bit in 0..count * width {
    numbers[bit / width] |= ((Int(rest[bit / 8]) >> (bit % 8)) & 1) << (bit % width)
  }

  rest.remove_range(0, size)
  numbers
}

// Returns none unless the bytes are exactly the five sections of a packed page.
pub fn unpack(packed: [u8]) -> List<u8>? {
  var rest = copy packed
  matches = try take_section(edit rest, 1024, 1)
  differs = try take_section(edit rest, 1024, 1)
  tags = List.filled_by(1024, i => (matches[i], differs[i]))
  var new_words = try take_section(edit rest, tags.count(tag => tag == (0, 1)), 32)
  var positions = try take_section(edit rest, matches.sum(), 4)
  var low_bits = try take_section(edit rest, tags.count(tag => tag == (1, 1)), 10)
  if not rest.is_empty() { return none }

  var dictionary = [0; 16], page = List<u8>()
  for (does_match, does_differ) in tags {
    var word = 0
    if does_match == 1 {
      position = positions.remove(0)
      word = dictionary[position] ^ if does_differ == 1 { low_bits.remove(0) } else { 0 }
      dictionary[position] = word
    } else if does_differ == 1 {
      word = new_words.remove(0)
      dictionary[position_of(word)] = word
    }

    page.put_le32(u32(word))
  }

  page
}

// Returns a page's marker, and what follows it.
pub fn compress(page: [u8]) -> List<u8> {
  require page.size == 4096

  if page.all(byte => byte == 0) { return [0] }
  packed = [u8(2)] + pack(page)
  if packed.size < 4096 { packed } else { [u8(1)] + page }
}

// Returns none unless the bytes are exactly one compressed page.
pub fn decompress(bytes: [u8]) -> List<u8>? {
  match try bytes.first() {
    0 if bytes.size == 1 => List.filled(4096, u8(0))
    1 if bytes.size == 4097 => copy bytes[1..]
    2 => unpack(bytes[1..])
    else => none
  }
}
