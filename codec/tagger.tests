import ../tests/pages { mixed_page, page_starting_with, random_page }
import ../tests/plain
import ./shorts { no_shorts }

// A test has no AVX-512, so the packer's tests never run the version for it.
fn expect_same_tags(page: [u8]) {
  var by_rows = no_shorts, by_words = no_shorts
  tags = row_tagger.tag_words(page, edit by_rows, [])
  expect tags == word_tagger.tag_words(page, edit by_words) and by_rows == by_words
  expect concat([tags.matches, tags.differs]) == plain.pack(page)[..format.tags_size]
}

test "both versions tag as the plain one does" (seed: Int) { expect_same_tags(mixed_page(seed)) }

test "both versions tag as the plain one does when every word has the same tag" {
  expect_same_tags(
    each(
      page_starting_with([]),
      page_starting_with([u32.max_value(); 1024]),
      page_starting_with(List.filled_by(1024, i => u32(1 + i % 1023))),
      random_page(1),
    )
  )
}
