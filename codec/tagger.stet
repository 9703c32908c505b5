// Tags a page's words by whichever of two versions suits the processor.

import ./format { page_size, words_per_page }
import ./model { does_differ, does_match, has_tags, is_set }
import ./planes { Plane, blank_plane }
import ./row_tagger
import ./rows { only_changes }
import ./shorts { Shorts, has_kept, kept_at, short_at }
import ./tags { Tags }
import ./word_tagger

// `output` is only prefetched.
pub inline fn tag_words(page: [u8], edit kept: Shorts, output: [u8]) -> Tags {
  require page.size == page_size
  claim has_tags(page, result.matches, result.differs) and has_kept(page, kept, words_per_page)

  // A function that asks about the processor has to claim its exact result. `claim same as` would
  // pass here, but not in a user's release, which would then leave out the version for AVX-512.
  claim result == tags_of(page, words_per_page)
  claim kept == kept_bytes(page, old kept)
  claim never panics
  claim terminates

  tags = if has_avx512() {
    row_tagger.tag_words(page, edit kept, output)
  } else {
    word_tagger.tag_words(page, edit kept)
  }

  proof planes.same_bits(tags.matches, tags_of(page, 1024).matches)
  proof planes.same_bits(tags.differs, tags_of(page, 1024).differs)
  proof shorts_give_bytes(page, old kept, kept)
  tags
}

// The tags of a page's first `count` words.
spec fn tags_of(page: [u8], count: Int) -> Tags {
  require 0 <= count <= 1024
  decreases count
  claim every i in 0..1024 {
    is_set(result.matches, i) == (i < count and does_match(page, i))
      and is_set(result.differs, i) == (i < count and does_differ(page, i))
  }

  if count == 0 { return Tags { matches: blank_plane, differs: blank_plane } }
  last = count - 1
  before = tags_of(page, last)
  Tags {
    matches: if does_match(page, last) { with_bit(before.matches, last) } else { before.matches },
    differs: if does_differ(page, last) { with_bit(before.differs, last) } else { before.differs },
  }
}

spec fn with_bit(plane: Plane, i: Int) -> Plane {
  require 0 <= i < 1024
  claim every j in 0..1024 { is_set(result, j) == (j == i or is_set(plane, j)) }

  var changed = plane
  changed[i / 8] |= u8(1) << (i % 8)
  changed
}

spec fn kept_bytes(page: [u8], before: Shorts) -> [u8] {
  range_list(0, 2048).map(at => byte_of(kept_at(page, at / 2), at % 2)) + before[2048..]
}

proof fn shorts_give_bytes(page: [u8], before: Shorts, kept: Shorts) {
  require has_kept(page, kept, 1024), only_changes(before, kept, 0, 2048)
  claim kept == kept_bytes(page, before)
}
