part of packer

proof fn tags_give_counts(page: [u8], tags: Tags, count: Int) {
  require model.has_tags(page, tags.matches, tags.differs), 0 <= count <= 1024
  decreases count
  claim rank(model.new_plane(tags.matches, tags.differs), count) == model.new_count(page, count)
  claim rank(tags.matches, count) == model.match_count(page, count)
  claim rank(model.partial_plane(tags.matches, tags.differs), count)
    == model.partial_count(page, count)

  if count > 0 {
    tags_give_counts(page, tags, count - 1)
    planes.follow_tags(tags.matches, tags.differs, count - 1)
  }
}

proof fn parts_of_kept(page: [u8], i: Int) {
  claim kept_at(page, i) & 15 == hash(word_at(page, i))
  claim if change_at(page, i) < 1024 { u32(kept_at(page, i)) >> 4 == change_at(page, i) }
}

// Whether the numbers are what's kept of the matches, and then a row of zeros.
spec fn has_matches(page: [u8], matches: [u8], numbers: [u8]) -> Bool {
  (every j in rank(matches, 1024)..rank(matches, 1024) + 32 { short_at(numbers, j) == 0 })
    and every i in 0..1024 {
      if is_set(matches, i) { short_at(numbers, rank(matches, i)) == kept_at(page, i) }
    }
}

spec fn selects_partial(plane: [u8], numbers: [u8], count: Int) -> Bool {
  every j in 0..count { is_set(plane, j) == (short_at(numbers, j) > 0xf) }
}

// Picking the partial ones from among the matches gives the places that they have among all words.
proof fn same_places(page: [u8], tags: Tags, matches: [u8], partial: [u8], i: Int) {
  spec partial_words = model.partial_plane(tags.matches, tags.differs)

  require model.has_tags(page, tags.matches, tags.differs), has_matches(page, tags.matches, matches)
  require selects_partial(partial, matches, rank(tags.matches, 1024)), 0 <= i <= 1024
  decreases i

  claim rank(partial, rank(tags.matches, i)) == rank(partial_words, i)

  if i > 0 {
    same_places(page, tags, matches, partial, i - 1)
    planes.follow_tags(tags.matches, tags.differs, i - 1)
    planes.place_is_before(tags.matches, i - 1, 1024)
    parts_of_kept(page, i - 1)
  }
}

proof fn squeezed_twice(page: [u8], tags: Tags, matches: [u8], partial: [u8], numbers: [u8]) {
  spec partial_words = model.partial_plane(tags.matches, tags.differs)
  spec count = rank(tags.matches, 1024)
  spec rounded = 8 * ((count + 7) / 8)

  require model.has_tags(page, tags.matches, tags.differs), has_matches(page, tags.matches, matches)
  require selects_partial(partial, matches, rounded),
    is_squeezed(matches, partial, numbers, rounded)

  claim rank(partial, rounded) == rank(partial_words, 1024)
  claim every i in 0..1024 {
    if is_set(partial_words, i) {
      fields.ten_bits_of(numbers, rank(partial_words, i)) == change_at(page, i)
    }
  }

  same_places(page, tags, matches, partial, 1024)
  planes.none_between(partial, count, rounded)
  prove every i in 0..1024 {
    if is_set(partial_words, i) {
      fields.ten_bits_of(numbers, rank(partial_words, i)) == change_at(page, i)
    }
  } by {
    planes.follow_tags(tags.matches, tags.differs, i)
    planes.place_is_before(tags.matches, i, 1024)
    parts_of_kept(page, i)
  }
}
