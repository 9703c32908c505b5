// Tags a page's words by whichever of two versions suits the processor.

import ./format { Tags, page_size, words_per_page }
import ./model { byte_at, has_tags }
import ./planes
import ./row_tagger
import ./rows { only_changes }
import ./shorts { Shorts, has_kept, short_at }
import ./word_tagger

// `output` is only prefetched.
pub inline fn tag_words(page: [u8], edit kept: Shorts, output: [u8]) -> Tags {
  require page.size == page_size
  claim has_tags(page, result.matches, result.differs) and has_kept(page, kept, words_per_page)
  claim same as tag_by_words

  tags = if has_avx512() {
    row_tagger.tag_words(page, edit kept, output)
  } else {
    word_tagger.tag_words(page, edit kept)
  }

  prove every other: Tags {
    if has_tags(page, other.matches, other.differs) { other == tags }
  } by {
    planes.same_bits(other.matches, tags.matches)
    planes.same_bits(other.differs, tags.differs)
  }

  prove every other: Shorts {
    if has_kept(page, other, 1024) and only_changes(old kept, other, 0, 2048) { other == kept }
  } by {
    same_shorts(other, kept)
  }

  tags
}

// A function that asks about the processor has to claim to be the same as one that doesn't.
fn tag_by_words(page: [u8], edit kept: Shorts) -> Tags {
  require page.size == page_size
  claim has_tags(page, result.matches, result.differs)
  claim has_kept(page, kept, words_per_page) and only_changes(old kept, kept, 0, 2 * words_per_page)

  word_tagger.tag_words(page, edit kept)
}

proof fn same_shorts(a: Shorts, b: Shorts) {
  require only_changes(a, b, 0, 2048), every i in 0..1024 { short_at(a, i) == short_at(b, i) }
  claim a == b

  prove every at in 0..2048 { a[at] == b[at] } by {
    prove short_at(a, at / 2) == short_at(b, at / 2)
    cases at % 2
  }
}
