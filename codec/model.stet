// The format that format.stet describes, in words that claims can use. It goes a word at a time, is
// never built, and shares no code with the package, not even a constant.
//
// The packer claims `is_packing`, and the unpacker claims `is_unpacking`. round_trip.stet proves
// that the second undoes the first.

// Bytes, bits and numbers. Whatever is past the end of a section reads as zero.

pub spec fn byte_at(bytes: [u8], at: Int) -> u8 {
  if 0 <= at < bytes.size { bytes[at] } else { 0 }
}

pub spec fn part_of(bytes: [u8], from: Int, to: Int) -> [u8] {
  if 0 <= from <= to <= bytes.size { bytes[from..to] } else { [] }
}

pub spec fn word_at(bytes: [u8], i: Int) -> u32 {
  if 0 <= i and 4 * i + 4 <= bytes.size { bytes.load_le32(4 * i) } else { 0 }
}

pub spec fn nibble_at(bytes: [u8], i: Int) -> u8 {
  claim result < 16

  if i % 2 == 0 { byte_at(bytes, i / 2) & 15 } else { byte_at(bytes, i / 2) >> 4 }
}

// A number of 10 bits starts at an even bit, so it always lies in two bytes.
pub spec fn ten_bits_at(bytes: [u8], i: Int) -> u32 {
  claim result < 1024

  if i < 0 { return 0 }
  both = u32(byte_at(bytes, 10 * i / 8)) | (u32(byte_at(bytes, 10 * i / 8 + 1)) << 8)
  (both >> (10 * i % 8)) & 1023
}

pub spec fn is_set(plane: [u8], i: Int) -> Bool {
  0 <= i < 8 * plane.size and has_bit(plane[i / 8], i % 8)
}

// How many bits are set before bit i. If that one is set too, this is its word's place in a
// section.
pub spec fn rank(plane: [u8], i: Int) -> Int {
  decreases max(i, 0)
  claim 0 <= result <= max(i, 0)

  if i <= 0 { 0 } else { rank(plane, i - 1) + Int(is_set(plane, i - 1)) }
}

pub spec fn hash(word: u32) -> u8 {
  claim result < 16

  u8(Int(word) / 1024 * 2_654_435_761 % (1 << 32) / (1 << 28))
}

// The sections of a packed page.

pub spec fn new_plane(matches: [u8], differs: [u8]) -> [u8] {
  claim result.size == 128

  range_list(0, 128).map(at => byte_at(differs, at) & ~byte_at(matches, at))
}

pub spec fn partial_plane(matches: [u8], differs: [u8]) -> [u8] {
  claim result.size == 128

  range_list(0, 128).map(at => byte_at(differs, at) & byte_at(matches, at))
}

pub spec fn matches_in(packed: [u8]) -> [u8] { part_of(packed, 0, 128) }
pub spec fn differs_in(packed: [u8]) -> [u8] { part_of(packed, 128, 256) }
pub spec fn new_in(packed: [u8]) -> [u8] { new_plane(matches_in(packed), differs_in(packed)) }

pub spec fn partial_in(packed: [u8]) -> [u8] {
  partial_plane(matches_in(packed), differs_in(packed))
}

pub spec fn new_words_end(packed: [u8]) -> Int { 256 + 4 * rank(new_in(packed), 1024) }

pub spec fn positions_end(packed: [u8]) -> Int {
  new_words_end(packed) + (4 * rank(matches_in(packed), 1024) + 7) / 8
}

pub spec fn low_bits_end(packed: [u8]) -> Int {
  positions_end(packed) + (10 * rank(partial_in(packed), 1024) + 7) / 8
}

// Whether the bytes are two planes of tags, and then exactly the sections that those call for.
pub spec fn is_whole(packed: [u8]) -> Bool {
  packed.size >= 256 and packed.size == low_bits_end(packed)
}

pub spec fn new_words_in(packed: [u8]) -> [u8] { part_of(packed, 256, new_words_end(packed)) }

pub spec fn positions_in(packed: [u8]) -> [u8] {
  part_of(packed, new_words_end(packed), positions_end(packed))
}

pub spec fn low_bits_in(packed: [u8]) -> [u8] {
  part_of(packed, positions_end(packed), low_bits_end(packed))
}

// Packing.

// What the dictionary holds at a position when word i is reached.
pub spec fn packing_entry(page: [u8], i: Int, position: Int) -> u32 {
  decreases max(i, 0)

  if i <= 0 { return 0 }
  last = word_at(page, i - 1)
  if last != 0 and hash(last) == position { last } else { packing_entry(page, i - 1, position) }
}

// The bits in which word i differs from the entry that it finds.
pub spec fn change_at(page: [u8], i: Int) -> u32 {
  word_at(page, i) ^ packing_entry(page, i, hash(word_at(page, i)))
}

pub spec fn does_match(page: [u8], i: Int) -> Bool {
  word_at(page, i) != 0 and change_at(page, i) < 1024
}

pub spec fn does_differ(page: [u8], i: Int) -> Bool {
  word_at(page, i) != 0 and change_at(page, i) != 0
}

// How many of the first `count` words have each kind of tag.
pub spec fn new_count(page: [u8], count: Int) -> Int {
  range_list(0, count).count(i => does_differ(page, i) and not does_match(page, i))
}

pub spec fn match_count(page: [u8], count: Int) -> Int {
  range_list(0, count).count(i => does_match(page, i))
}

pub spec fn partial_count(page: [u8], count: Int) -> Int {
  range_list(0, count).count(i => does_differ(page, i) and does_match(page, i))
}

pub spec fn size_when_packed(page: [u8]) -> Int {
  256
    + 4 * new_count(page, 1024)
    + (4 * match_count(page, 1024) + 7) / 8
    + (10 * partial_count(page, 1024) + 7) / 8
}

pub spec fn has_tags(page: [u8], matches: [u8], differs: [u8]) -> Bool {
  every i in 0..1024 {
    is_set(matches, i) == does_match(page, i) and is_set(differs, i) == does_differ(page, i)
  }
}

// Each of the next three says what one section holds for the words that a plane selects.
pub spec fn has_new_words(page: [u8], plane: [u8], section: [u8]) -> Bool {
  every i in 0..1024 {
    if is_set(plane, i) { word_at(section, rank(plane, i)) == word_at(page, i) }
  }
}

pub spec fn has_positions(page: [u8], plane: [u8], section: [u8]) -> Bool {
  nibble_at(section, rank(plane, 1024)) == 0 and every i in 0..1024 {
    if is_set(plane, i) { nibble_at(section, rank(plane, i)) == hash(word_at(page, i)) }
  }
}

pub spec fn has_low_bits(page: [u8], plane: [u8], section: [u8]) -> Bool {
  ten_bits_at(section, rank(plane, 1024)) == 0 and every i in 0..1024 {
    if is_set(plane, i) { ten_bits_at(section, rank(plane, i)) == change_at(page, i) }
  }
}

pub spec fn is_packing(page: [u8], packed: [u8]) -> Bool {
  is_whole(packed)
    and has_tags(page, matches_in(packed), differs_in(packed))
    and has_new_words(page, new_in(packed), new_words_in(packed))
    and has_positions(page, matches_in(packed), positions_in(packed))
    and has_low_bits(page, partial_in(packed), low_bits_in(packed))
}

// Unpacking.

pub spec fn is_used(packed: [u8], i: Int) -> Bool {
  is_set(matches_in(packed), i) or is_set(differs_in(packed), i)
}

// The next two are zero for a word that has another tag.
pub spec fn new_word_at(packed: [u8], i: Int) -> u32 {
  if is_set(new_in(packed), i) { word_at(new_words_in(packed), rank(new_in(packed), i)) } else { 0 }
}

pub spec fn low_bits_at(packed: [u8], i: Int) -> u32 {
  claim result < 1024

  plane = partial_in(packed)
  if is_set(plane, i) { ten_bits_at(low_bits_in(packed), rank(plane, i)) } else { 0 }
}

pub spec fn position_at(packed: [u8], i: Int) -> u8 {
  claim result < 16

  if is_set(matches_in(packed), i) {
    nibble_at(positions_in(packed), rank(matches_in(packed), i))
  } else {
    hash(new_word_at(packed, i))
  }
}

// Word i, given the entry at its position.
pub spec fn word_from(packed: [u8], i: Int, entry: u32) -> u32 {
  if is_set(matches_in(packed), i) {
    entry ^ low_bits_at(packed, i)
  } else {
    new_word_at(packed, i)
  }
}

// What the dictionary holds at a position when word i is reached.
pub spec fn unpacking_entry(packed: [u8], i: Int, position: Int) -> u32 {
  decreases max(i, 0)

  if i <= 0 { return 0 }
  entry = unpacking_entry(packed, i - 1, position)
  is_replaced = is_used(packed, i - 1) and position_at(packed, i - 1) == position
  if is_replaced { word_from(packed, i - 1, entry) } else { entry }
}

pub spec fn unpacked_word(packed: [u8], i: Int) -> u32 {
  word_from(packed, i, unpacking_entry(packed, i, position_at(packed, i)))
}

pub spec fn is_unpacking(packed: [u8], page: [u8]) -> Bool {
  page.size == 4096 and every i in 0..1024 { word_at(page, i) == unpacked_word(packed, i) }
}

// A compressed page, with its marker.

pub spec fn is_blank(page: [u8]) -> Bool {
  every byte in page { byte == 0 }
}

pub spec fn is_compressed(page: [u8], bytes: [u8]) -> Bool {
  if is_blank(page) {
    bytes == [0]
  } else if 1 + size_when_packed(page) < 4096 {
    bytes.size == 1 + size_when_packed(page)
      and bytes.first() == 2
      and is_packing(page, after_marker(bytes))
  } else {
    bytes == [u8(1)] + page
  }
}

spec fn after_marker(bytes: [u8]) -> [u8] { part_of(bytes, 1, bytes.size) }

// Whether the bytes are a known marker, and then exactly as many bytes as it calls for.
pub spec fn is_one_page(bytes: [u8]) -> Bool {
  match bytes.first() {
    some(0) => bytes.size == 1
    some(1) => bytes.size == 4097
    some(2) => is_whole(after_marker(bytes))
    else => false
  }
}

// The next three are the ways in which bytes can fail to be one page.
pub spec fn is_too_short(bytes: [u8]) -> Bool {
  packed = after_marker(bytes)
  match bytes.first() {
    none => true
    some(1) => bytes.size < 4097
    some(2) => packed.size < 256 or packed.size < low_bits_end(packed)
    else => false
  }
}

pub spec fn is_too_long(bytes: [u8]) -> Bool {
  packed = after_marker(bytes)
  match bytes.first() {
    some(0) => bytes.size > 1
    some(1) => bytes.size > 4097
    some(2) => packed.size > low_bits_end(packed)
    else => false
  }
}

pub spec fn has_unknown_marker(bytes: [u8]) -> Bool { byte_at(bytes, 0) > 2 }

pub spec fn is_restored(bytes: [u8], page: [u8]) -> Bool {
  match bytes.first() {
    some(0) => page.size == 4096 and is_blank(page)
    some(1) => page == after_marker(bytes)
    some(2) => is_unpacking(after_marker(bytes), page)
    else => false
  }
}
