// Unpacks a page by whichever of two versions suits the processor.

import ./format { packed_size, page_size, tags_size }
import ./model { is_unpacking }
import ./round_trip
import ./row_unpacker
import ./word_unpacker

// Overwrites `page` with a packed page.
pub simd fn unpack(packed: [u8], edit page: [u8]) {
  require page.size == page_size, packed.size >= tags_size, packed_size(packed) == packed.size
  claim is_unpacking(packed, page)
  claim same as unpack_by_words

  if has_avx512() {
    row_unpacker.unpack(packed, edit page)
  } else {
    word_unpacker.unpack(packed, edit page)
  }

  prove every other: List<u8> {
    if is_unpacking(packed, other) { other == page }
  } by {
    round_trip.same_words(other, page)
  }
}

// A function that asks about the processor has to claim to be the same as one that doesn't.
fn unpack_by_words(packed: [u8], edit page: [u8]) {
  require page.size == page_size, packed.size >= tags_size, packed_size(packed) == packed.size
  claim is_unpacking(packed, page)

  word_unpacker.unpack(packed, edit page)
}
