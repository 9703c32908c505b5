// Packs a page in passes, none of which branches on a word. The first finds the positions, and the
// second the tags, which give the packed size. If that's small enough, the rest write the sections.

import masks
import ./fields
import ./format {
  Plane, Tags, blank_plane, dictionary_size, low_bit_count, page_size, plane_of, plane_size,
  position_of, words_per_page,
}
import ./links { Positions, follow, pairs_per_page }
import ./rows { load_row, row_of, row_size, words_per_row }
import ./squeeze { Shorts, no_shorts, squeeze_shorts, squeeze_words }

// Writes the packed page at the start of `output`, and returns its size. If there's no room for it,
// this writes nothing and returns none.
pub simd fn pack(page: [u8], edit output: [u8]) -> Size? {
  require page.size == page_size

  var positions = Positions {}, matches = no_shorts
  find_positions(page, edit positions)
  tags = tag_words(page, positions, edit matches, output)
  layout = tags.layout()
  if layout.size > output.size { return none }

  // The new words spill into the tags' place, so they go first.
  squeeze_words(page, tags.new_words(), edit output[..layout.positions_start])
  tags.write(edit output)

  match_count = squeeze_shorts(edit matches, tags.matches, plane_size)
  fields.pack_nibbles(matches, edit output[layout.positions_start..layout.low_bits_start])

  _ = squeeze_shorts(edit matches, partial_matches(matches, match_count), (match_count + 7) / 8)
  fields.pack_ten_bits(edit matches, edit output[layout.low_bits_start..layout.size])
  layout.size
}

inline fn find_positions(page: [u8], edit positions: Positions) {
  require page.size == page_size

  for row in 0..words_per_page / words_per_row {
    words = load_row(page, row_size * row)
    for k in 0..words_per_row {
      positions.bytes[words_per_row * row + k] = position_of(words[k])
    }

    positions.used.store_le16(2 * row, masks.bitmask_x16(k => words[k] != 0))
  }

  positions.fill_planes()
}

// Also notes what would be kept of each word if it matched: its position in four bits, and above
// those its low bits XORed with the entry's.
inline fn tag_words(page: [u8], positions: Positions, edit matches: Shorts, output: [u8]) -> Tags {
  require page.size == page_size

  var dictionary = [u32(0); dictionary_size], near = blank_plane, unequal = blank_plane, pair = 0
  while pair < pairs_per_page {
    // This pass leaves memory idle. Pages tend to be compressed in order, so it asks for the next
    // one, and for as much of the output as a page usually takes.
    page.prefetch(page_size + 2 * row_size * pair)
    page.prefetch(page_size + 2 * row_size * pair + row_size)
    output.prefetch(row_size * pair)

    users = positions.users(pair)
    for half in 0..2 {
      row = 2 * pair + half
      row_links = positions.links(users, pair, half)
      words = load_row(page, row_size * row)
      entries = follow(row_links.found, words, dictionary)
      dictionary = follow(row_links.left, words, dictionary)

      changes = row_of(k => words[k] ^ entries[k])
      near.store_le16(2 * row, masks.bitmask_x16(k => changes[k] < 1 << low_bit_count))
      unequal.store_le16(2 * row, masks.bitmask_x16(k => changes[k] != 0))
      kept = row_of(k => (changes[k] <<% 4) | row_links.positions[k])
      for k in 0..words_per_row {
        matches.store_le16(2 * (words_per_row * row + k), u16.wrap(kept[k]))
      }
    }

    pair += 1
  }

  Tags {
    matches: plane_of(at => near.load_le64(at) & positions.used.load_le64(at)),
    differs: plane_of(at => unequal.load_le64(at) & positions.used.load_le64(at)),
  }
}

// Returns which of the squeezed matches have low bits that differ.
inline fn partial_matches(matches: Shorts, count: Size) -> Plane {
  require count <= words_per_page

  var partial = blank_plane
  for row in 0..(count + 31) / 32 {
    mask = masks.bitmask_x32(k => matches.load_le16(row_size * row + 2 * k) > 0xf)
    partial.store_le32(4 * row, mask)
  }

  partial
}
