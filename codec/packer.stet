// Packs a page in two passes. The first tags every word without branching on it, which gives the
// packed size. If that's small enough, the second visits just the words that each section needs.

import masks
import ./fields
import ./format {
  Tags, block_size, blocks_per_page, dictionary_size, each_set_bit, low_bit_count, page_size,
  position_of, tags_size, words_per_block, words_per_page,
}

// What the first pass learns about each word.
type Comparisons {
  positions: [u8; words_per_page] = [0; words_per_page],
  entries: [u32; words_per_page] = [0; words_per_page],  // What the word found at its position.
}

// Zero words go to a spare entry that only ever holds zero, so they need no branch.
const zero_position: u8 = dictionary_size

// Writes the packed page at the start of `output`, and returns its size. If there's no room for it,
// this writes nothing and returns none.
pub simd fn pack(page: [u8], edit output: [u8]) -> Size? {
  require page.size == page_size

  var comparisons = Comparisons {}
  look_up_words(page, edit comparisons)
  tags = tag_words(page, comparisons)
  layout = tags.layout()
  if layout.size > output.size { return none }

  tags.write(edit output)
  write_new_words(page, tags, edit output[tags_size..layout.positions_start])
  write_positions(comparisons, tags, edit output[layout.positions_start..layout.low_bits_start])
  write_low_bits(page, comparisons, tags, edit output[layout.low_bits_start..layout.size])
  layout.size
}

inline fn look_up_words(page: [u8], edit comparisons: Comparisons) {
  require page.size == page_size

  for i in 0..words_per_page {
    word = page.load_le32(4 * i)
    comparisons.positions[i] = if word == 0 { zero_position } else { position_of(word) }
  }

  // It has room for any u8, so that indexing it needs no guard.
  var dictionary = [u32(0); 256]
  for i in 0..words_per_page {
    position = comparisons.positions[i]
    comparisons.entries[i] = replace(edit dictionary[position], page.load_le32(4 * i))
  }
}

inline fn tag_words(page: [u8], comparisons: Comparisons) -> Tags {
  require page.size == page_size

  var tags = Tags {}
  for block in 0..blocks_per_page {
    first = words_per_block * block
    zeros = masks.bitmask_x64(k => comparisons.positions[first + k] == zero_position)
    near = masks.bitmask_x64(k => difference(page, comparisons, first + k) >> low_bit_count == 0)
    tags.matches[block] = near & ~zeros
    tags.differs[block] = ~masks.bitmask_x64(k => difference(page, comparisons, first + k) == 0)
  }

  tags
}

// Returns the bits in which a word differs from the entry that it found.
inline fn difference(page: [u8], comparisons: Comparisons, i: Int) -> u32 {
  page.load_le32(4 * i) ^ comparisons.entries[i]
}

inline fn write_new_words(page: [u8], tags: Tags, edit section: [u8]) {
  require page.size == page_size

  var at = 0
  for block in 0..blocks_per_page {
    each_set_bit(tags.new_words(block), k => {
      section.store_le32(at, page.load_le32(block_size * block + 4 * k))
      at += 4
    })
  }
}

inline fn write_positions(comparisons: Comparisons, tags: Tags, edit section: [u8]) {
  var positions = [u8(0); words_per_page], count = 0
  for block in 0..blocks_per_page {
    each_set_bit(tags.matches[block], k => {
      positions[count] = comparisons.positions[words_per_block * block + k]
      count += 1
    })
  }

  fields.pack_nibbles(positions, edit section)
}

inline fn write_low_bits(page: [u8], comparisons: Comparisons, tags: Tags, edit section: [u8]) {
  require page.size == page_size

  var low_bits = [u8(0); 2 * words_per_page], at = 0
  for block in 0..blocks_per_page {
    each_set_bit(tags.partial_words(block), k => {
      low_bits.store_le16(at, u16.wrap(difference(page, comparisons, words_per_block * block + k)))
      at += 2
    })
  }

  fields.pack_ten_bits(low_bits, edit section)
}
