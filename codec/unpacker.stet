// Unpacks a page by whichever of two versions suits the processor.

import ./format { page_size, tags_size }
import ./model { is_unpacking, unpacked_word, word_at }
import ./row_unpacker
import ./tags { packed_size }
import ./word_unpacker

// Overwrites `page` with a packed page.
pub simd fn unpack(packed: [u8], edit page: [u8]) {
  require page.size == page_size, packed.size >= tags_size, packed_size(packed) == packed.size
  claim is_unpacking(packed, page)

  // A function that asks about the processor has to claim its exact result. `claim same as` would
  // pass here, but not in a user's release, which would then leave out the version for AVX-512.
  claim page == unpacked_bytes(packed)
  claim never panics
  claim terminates

  if has_avx512() {
    row_unpacker.unpack(packed, edit page)
  } else {
    word_unpacker.unpack(packed, edit page)
  }

  proof words_give_bytes(packed, page)
}

spec fn unpacked_bytes(packed: [u8]) -> [u8] {
  range_list(0, 4096).map(at => byte_of(unpacked_word(packed, at / 4), at % 4))
}

proof fn words_give_bytes(packed: [u8], page: [u8]) {
  require is_unpacking(packed, page)
  claim page == unpacked_bytes(packed)

  prove every at in 0..4096 { page[at] == byte_of(unpacked_word(packed, at / 4), at % 4) } by {
    prove word_at(page, at / 4) == unpacked_word(packed, at / 4)
    cases at % 4
  }
}
