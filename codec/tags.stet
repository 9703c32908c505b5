// The two planes of tags that a packed page begins with, and where they put its other sections.

import ./format { low_bit_count, plane_size, tags_size, words_per_page }
import ./model { rank }
import ./planes { Plane, both, count_words, plane_of }

pub data Tags { matches: Plane, differs: Plane }

pub inline fn Tags.new_words(self) -> Plane {
  claim result == model.new_plane(@matches, @differs)

  plane = plane_of(at => @differs.load_le64(at) & ~@matches.load_le64(at))
  prove every at in 0..plane_size { plane[at] == @differs[at] & ~@matches[at] } by {
    planes.combined_bytes(@differs, @matches, at)
  }

  plane
}

pub inline fn Tags.partial_words(self) -> Plane {
  claim result == model.partial_plane(@matches, @differs)

  both(@differs, @matches)
}

// Whether these are the tags that a packed page begins with.
pub spec fn Tags.are_in(self, packed: [u8]) -> Bool {
  @matches == model.matches_in(packed) and @differs == model.differs_in(packed)
}

pub inline fn Tags.read(packed: [u8]) -> Tags {
  require packed.size >= tags_size
  claim result.are_in(packed)

  Tags {
    matches: plane_of(at => packed.load_le64(at)),
    differs: plane_of(at => packed.load_le64(plane_size + at)),
  }
}

pub inline fn Tags.write(self, edit packed: [u8]) {
  require packed.size >= tags_size
  claim @are_in(packed) and packed[tags_size..] == (old packed)[tags_size..]

  packed[..plane_size].copy_from(@matches)
  packed[plane_size..tags_size].copy_from(@differs)
}

// Where the last two sections of a packed page start, and its whole size, leaving out the marker.
pub data Layout { positions_start: Size, low_bits_start: Size, size: Size }

pub spec fn Tags.spec_layout(self) -> Layout {
  new_count = rank(model.new_plane(@matches, @differs), words_per_page)
  partial_count = rank(model.partial_plane(@matches, @differs), words_per_page)
  positions_start = tags_size + 4 * new_count
  low_bits_start = positions_start + (rank(@matches, words_per_page) + 1) / 2
  size = low_bits_start + (low_bit_count * partial_count + 7) / 8
  Layout { positions_start, low_bits_start, size }
}

pub inline fn Tags.layout(self) -> Layout {
  claim result == @spec_layout()

  positions_start = tags_size + 4 * count_words(@new_words())
  low_bits_start = positions_start + (count_words(@matches) + 1) / 2
  size = low_bits_start + (low_bit_count * count_words(@partial_words()) + 7) / 8
  Layout { positions_start, low_bits_start, size }
}

// Returns the size of the packed page that `packed` begins with, or none if its tags are cut short.
pub simd fn packed_size(packed: [u8]) -> Size? {
  claim (result is none) == (packed.size < tags_size)
  claim if result is some(size) { size == model.low_bits_end(packed) }

  if packed.size < tags_size { return none }
  Tags.read(packed).layout().size
}
