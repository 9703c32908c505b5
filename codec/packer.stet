// Packs a page in passes, none of which branches on a word. The first ones find the tags, which
// give the packed size. If that's small enough, the rest write the sections.

part proofs/packer

import masks
import ./fields
import ./format { page_size, plane_size, tags_size, words_per_page }
import ./model { change_at, hash, is_set, rank, word_at }
import ./planes { Plane, blank_plane }
import ./rows { only_changes, row_size }
import ./shorts { Shorts, has_kept, kept_at, no_shorts, short_at }
import ./squeeze { is_squeezed, squeeze_shorts, squeeze_words }
import ./tagger
import ./tags { Layout, Tags }

// Writes the packed page at the start of `output`, and returns its size. If there's no room for it,
// this writes nothing and returns none.
pub simd fn pack(page: [u8], edit output: [u8]) -> Size? {
  require page.size == page_size
  claim (result is none) == (model.size_when_packed(page) > output.size)
  claim if result is some(size) { size <= output.size }
  claim if result is some(size) {
    size == model.size_when_packed(page) and model.is_packing(page, output[..size])
  }

  claim only_changes(old output, output, 0, result else 0)

  var kept = no_shorts
  tags = tagger.tag_words(page, edit kept, output)
  layout = tags.layout()
  proof tags_give_counts(page, tags, words_per_page)
  if layout.size > output.size { return none }

  write_sections(page, tags, layout, edit kept, edit output[..layout.size])
  layout.size
}

inline fn write_sections(
  page: [u8],
  tags: Tags,
  layout: Layout,
  edit kept: Shorts,
  edit packed: [u8],
) {
  require page.size == page_size
  proved require model.has_tags(page, tags.matches, tags.differs), has_kept(page, kept, 1024)
  proved require layout == tags.spec_layout(), packed.size == layout.size
  claim model.is_packing(page, packed)

  // The new words spill into the tags' place, so they go first.
  squeeze_words(page, tags.new_words(), edit packed[..layout.positions_start])
  spec new_words = packed[..layout.positions_start][tags_size..]
  tags.write(edit packed)

  count = write_positions(
    tags,
    edit kept,
    edit packed[layout.positions_start..layout.low_bits_start],
    proof_only(page),
  )

  spec positions = packed[layout.positions_start..layout.low_bits_start]
  write_low_bits(
    count,
    edit kept,
    edit packed[layout.low_bits_start..],
    proof_only(page),
    proof_only(tags),
  )

  prove tags.are_in(packed)
  prove model.new_words_in(packed) == new_words
  prove model.positions_in(packed) == positions
  prove model.low_bits_in(packed) == packed[layout.low_bits_start..]
}

// Leaves just the matches in `kept`, and returns how many there are.
inline fn write_positions(
  tags: Tags,
  edit kept: Shorts,
  edit section: [u8],
  page: ProofOnly<List<u8>>,
) -> Size {
  proved require has_kept(page, kept, 1024), section.size == (rank(tags.matches, 1024) + 1) / 2
  claim result == rank(tags.matches, 1024) and has_matches(page, tags.matches, kept)
  claim model.has_positions(page, tags.matches, section)

  count = squeeze_shorts(edit kept, tags.matches, plane_size)
  fields.pack_nibbles(kept, edit section)
  prove every i in 0..1024 {
    if is_set(tags.matches, i) {
      model.nibble_at(section, rank(tags.matches, i)) == hash(word_at(page, i))
    }
  } by {
    planes.place_is_before(tags.matches, i, 1024)
    parts_of_kept(page, i)
  }

  count
}

inline fn write_low_bits(
  count: Size,
  edit kept: Shorts,
  edit section: [u8],
  page: ProofOnly<List<u8>>,
  tags: ProofOnly<Tags>,
) {
  spec partial_words = model.partial_plane(tags.matches, tags.differs)

  proved require model.has_tags(page, tags.matches, tags.differs)
  proved require count == rank(tags.matches, 1024) and has_matches(page, tags.matches, kept)
  proved require section.size == (10 * rank(partial_words, 1024) + 7) / 8
  claim model.has_low_bits(page, partial_words, section)

  partial = partial_matches(kept, count)
  spec matches = kept
  _ = squeeze_shorts(edit kept, partial, (count + 7) / 8)
  proof squeezed_twice(page, tags, matches, partial, kept)
  spec squeezed = kept
  fields.pack_ten_bits(edit kept, edit section)
  prove fields.ten_bits_of(squeezed, rank(partial_words, 1024)) == 0
  prove every i in 0..1024 {
    if is_set(partial_words, i) {
      model.ten_bits_at(section, rank(partial_words, i)) == change_at(page, i)
    }
  } by {
    planes.place_is_before(partial_words, i, 1024)
  }
}

// Returns which of the squeezed matches have low bits that differ.
inline fn partial_matches(matches: Shorts, count: Size) -> Plane {
  require count <= words_per_page
  claim selects_partial(result, matches, (count + 31) / 32 * 32)

  var partial = blank_plane
  for pair in 0..(count + 31) / 32 {
    mask = masks.bitmask_x32(k => matches.load_le16(row_size * pair + 2 * k) > 0xf)
    planes.put_pair(edit partial, pair, mask)
  }

  partial
}
