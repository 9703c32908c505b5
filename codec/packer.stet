// Packs a page in passes, none of which branches on a word. The first ones find the tags, which
// give the packed size. If that's small enough, the rest write the sections.

import masks
import ./fields
import ./format { Plane, blank_plane, page_size, plane_size, words_per_page }
import ./row_tagger
import ./rows { row_size }
import ./shorts { Shorts, no_shorts }
import ./squeeze { squeeze_shorts, squeeze_words }

// Writes the packed page at the start of `output`, and returns its size. If there's no room for it,
// this writes nothing and returns none.
pub simd fn pack(page: [u8], edit output: [u8]) -> Size? {
  require page.size == page_size

  var matches = no_shorts
  tags = row_tagger.tag_words(page, edit matches, output)
  layout = tags.layout()
  if layout.size > output.size { return none }

  // The new words spill into the tags' place, so they go first.
  squeeze_words(page, tags.new_words(), edit output[..layout.positions_start])
  tags.write(edit output)

  match_count = squeeze_shorts(edit matches, tags.matches, plane_size)
  fields.pack_nibbles(matches, edit output[layout.positions_start..layout.low_bits_start])

  _ = squeeze_shorts(edit matches, partial_matches(matches, match_count), (match_count + 7) / 8)
  fields.pack_ten_bits(edit matches, edit output[layout.low_bits_start..layout.size])
  layout.size
}

// Returns which of the squeezed matches have low bits that differ.
inline fn partial_matches(matches: Shorts, count: Size) -> Plane {
  require count <= words_per_page

  var partial = blank_plane
  for row in 0..(count + 31) / 32 {
    mask = masks.bitmask_x32(k => matches.load_le16(row_size * row + 2 * k) > 0xf)
    partial.store_le32(4 * row, mask)
  }

  partial
}
