// Unpacks a page in two passes. The first copies each section's items to the words that they belong
// to. The second replays the dictionary, and treats every word alike so that it needs no branch.

import ./fields
import ./format {
  Layout, Tags, block_size, blocks_per_page, dictionary_size, each_set_bit, page_size, position_of,
  tags_size, words_per_block, words_per_page,
}

// Two spare entries follow the dictionary's own. Nothing writes the first, so it stays zero, and
// nothing reads the second.
const zero_entry: u8 = dictionary_size
const discard_entry: u8 = dictionary_size + 1

// For each word, the entry that it's XORed with, and the entry that it then replaces. They start as
// a zero word's.
type Routes {
  sources: [u8; words_per_page] = [zero_entry; words_per_page],
  targets: [u8; words_per_page] = [discard_entry; words_per_page],
}

// Returns the size of the packed page that `packed` begins with, or none if its tags are cut short.
pub simd fn packed_size(packed: [u8]) -> Size? {
  if packed.size < tags_size { return none }
  Tags.read(packed).layout().size
}

// Overwrites `page` with a packed page, whose size has to be the one that `packed_size` returns.
pub simd fn unpack(packed: [u8], edit page: [u8]) {
  require page.size == page_size, packed.size >= tags_size

  tags = Tags.read(packed)
  Layout { positions_start, low_bits_start, size } = tags.layout()
  var routes = Routes {}
  page.fill(0)
  read_new_words(packed[tags_size..positions_start], tags, edit routes, edit page)
  read_positions(packed[positions_start..low_bits_start], tags, edit routes)
  read_low_bits(packed[low_bits_start..size], tags, edit page)
  replay_dictionary(routes, edit page)
}

inline fn read_new_words(section: [u8], tags: Tags, edit routes: Routes, edit page: [u8]) {
  require page.size == page_size

  var at = 0
  new_words = tags.new_words()
  for block in 0..blocks_per_page {
    each_set_bit(new_words.load_le64(8 * block), k => {
      word = section.load_le32(at)
      page.store_le32(block_size * block + 4 * k, word)
      routes.targets[words_per_block * block + k] = position_of(word)
      at += 4
    })
  }
}

inline fn read_positions(section: [u8], tags: Tags, edit routes: Routes) {
  var positions = [u8(0); words_per_page], count = 0
  fields.unpack_nibbles(section, edit positions)
  for block in 0..blocks_per_page {
    each_set_bit(tags.matches.load_le64(8 * block), k => {
      position = positions[count]
      routes.sources[words_per_block * block + k] = position
      routes.targets[words_per_block * block + k] = position
      count += 1
    })
  }
}

inline fn read_low_bits(section: [u8], tags: Tags, edit page: [u8]) {
  require page.size == page_size

  var low_bits = [u8(0); 2 * words_per_page], at = 0
  fields.unpack_ten_bits(section, edit low_bits)
  partial_words = tags.partial_words()
  for block in 0..blocks_per_page {
    each_set_bit(partial_words.load_le64(8 * block), k => {
      page.store_le32(block_size * block + 4 * k, low_bits.load_le16(at))
      at += 2
    })
  }
}

// Turns what was kept of each word into the word itself.
inline fn replay_dictionary(routes: Routes, edit page: [u8]) {
  require page.size == page_size

  // It has room for any u8, so that indexing it needs no guard.
  var dictionary = [u32(0); 256]
  for i in 0..words_per_page {
    word = page.load_le32(4 * i) ^ dictionary[routes.sources[i]]
    dictionary[routes.targets[i]] = word
    page.store_le32(4 * i, word)
  }
}
