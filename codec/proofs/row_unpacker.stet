part of row_unpacker

// Finding the positions.

spec fn has_position_bytes(packed: [u8], bytes: [u8], count: Int) -> Bool {
  every i in 0..count {
    if is_used(packed, i) { byte_at(bytes, i) == position_at(packed, i) }
  }
}

spec fn has_positions(packed: [u8], positions: Positions) -> Bool {
  has_position_bytes(packed, positions.bytes, 1024)
    and every i in 0..1024 { is_set(positions.used, i) == is_used(packed, i) }
}

spec fn has_lists(packed: [u8], scratch: [u8], new_start: Int, match_start: Int) -> Bool {
  (every j in 0..rank(new_in(packed), 1024) {
    byte_at(scratch, new_start + j) == hash(word_at(new_words_in(packed), j))
  })
    and every j in 0..rank(matches_in(packed), 1024) {
      byte_at(scratch, match_start + j) == nibble_at(positions_in(packed), j)
    }
}

proof fn position_is_listed(packed: [u8], scratch: [u8], new_start: Int, match_start: Int, i: Int) {
  require has_lists(packed, scratch, new_start, match_start), 0 <= i < 1024, is_used(packed, i)
  claim if is_set(matches_in(packed), i) {
    position_at(packed, i) == byte_at(scratch, match_start + rank(matches_in(packed), i))
  } else {
    is_set(new_in(packed), i)
      and position_at(packed, i) == byte_at(scratch, new_start + rank(new_in(packed), i))
  }

  planes.follow_tags(matches_in(packed), model.differs_in(packed), i)
  planes.place_is_before(matches_in(packed), i, 1024)
}

// Replaying the dictionary.

spec fn is_dictionary(packed: [u8], dictionary: Row, i: Int) -> Bool {
  every p in 0..16 { dictionary[p] == unpacking_entry(packed, i, p) }
}

// The word of the page that has the first low bits from word i on.
spec fn low_bits_place(packed: [u8], i: Int) -> Int {
  1024 - rank(partial_in(packed), 1024) + rank(partial_in(packed), i)
}

// Whether the first `count` words are restored, and the low bits of the rest are still there.
spec fn is_replayed(packed: [u8], page: [u8], count: Int) -> Bool {
  partial_count = rank(partial_in(packed), 1024)
  has_numbers_from(low_bits_in(packed), partial_count, page, low_bits_place(packed, count))
    and every i in 0..count { word_at(page, i) == unpacked_word(packed, i) }
}

proof fn row_is_replayed(packed: [u8], row: Int, words: Row, before: [u8], after: [u8]) {
  require 0 <= row < 64, is_replayed(packed, before, 16 * row)
  require every k in 0..16 { words[k] == unpacked_word(packed, 16 * row + k) }
  require every i in 0..1024 {
    word_at(after, i) == if i / 16 == row { words[i % 16] } else { word_at(before, i) }
  }

  claim is_replayed(packed, after, 16 * row + 16)

  planes.rank_grows(partial_in(packed), 16 * row, 16 * row + 16)
  planes.rank_grows(partial_in(packed), 16 * row + 16, 1024)
}

// The row that's being restored.
spec data Place { packed: List<u8>, positions: Positions, row: Int }

spec fn Place.has(
  self,
  matches: u16,
  if_new: Row,
  changes: Row,
  row_links: Links,
  dictionary: Row,
) -> Bool {
  0 <= @row < 64
    and has_positions(@packed, @positions)
    and @positions.has_links(@row, row_links)
    and is_dictionary(@packed, dictionary, 16 * @row)
    and planes.is_mask_of(matches, 16, matches_in(@packed), 16 * @row)
    and every k in 0..16 {
      if_new[k] == new_word_at(@packed, 16 * @row + k)
        and changes[k] == widened(low_bits_at(@packed, 16 * @row + k))
    }
}

proof fn link_names_entry(packed: [u8], positions: Positions, row: Int, k: Int, p: Int) {
  require has_positions(packed, positions), 0 <= row < 64, 0 <= k <= 16, 0 <= p < 16
  decreases k

  spec link = positions.link_at(row, k, p)

  claim unpacking_entry(packed, 16 * row + k, p)
    == if link < 16 {
      unpacked_word(packed, 16 * row + 15 - link)
    } else {
      unpacking_entry(packed, 16 * row, p)
    }

  if k > 0 {
    link_names_entry(packed, positions, row, k - 1, p)
    i = 16 * row + k - 1
    prove positions.uses(i, p) == (is_used(packed, i) and position_at(packed, i) == p)
  }
}

proof fn word_follows_its_link(
  place: Place,
  matches: u16,
  if_new: Row,
  changes: Row,
  row_links: Links,
  dictionary: Row,
  k: Int,
) {
  require place.has(matches, if_new, changes, row_links, dictionary), 0 <= k < 16

  spec i = 16 * place.row + k
  spec link = Int(row_links.found[k])
  spec base = if not has_bit(matches, k) {
    if_new[k]
  } else if link < 16 {
    unpacked_word(place.packed, 16 * place.row + 15 - link)
  } else {
    dictionary[Int(row_links.positions[k] & 15)]
  }

  claim link >= 16 - k and changes[k] & 15 == 15
  claim unpacked_word(place.packed, i) == base ^ (changes[k] >> 4)

  planes.follow_tags(matches_in(place.packed), model.differs_in(place.packed), i)
  link_names_entry(place.packed, place.positions, place.row, k, place.positions.position(i))
  prove has_bit(matches, k) == is_set(matches_in(place.packed), i)
  prove changes[k] >> 4 == low_bits_at(place.packed, i)
  prove if has_bit(matches, k) {
    base == unpacking_entry(place.packed, i, position_at(place.packed, i))
  } else {
    base == new_word_at(place.packed, i) and low_bits_at(place.packed, i) == 0
  }
}

// Resolving chains. A step is a lane in four bits, and above those a change to that lane's word.

spec fn is_chained(matches: u16, found: Row, k: Int) -> Bool {
  0 <= k < 16 and has_bit(matches, k) and found[k] < 16
}

spec fn has_parent(words: [u32], found: Row, changes: Row, k: Int) -> Bool {
  words.size == 16
    and 0 <= k < 16
    and 16 - k <= found[k] < 16
    and changes[k] & 15 == 15
    and words[k] == words[15 - Int(found[k])] ^ (changes[k] >> 4)
}

spec fn lane_of(step: u32) -> Int { Int(step & 15) }

spec fn leads_to(words: [u32], k: Int, step: u32) -> Bool {
  words.size == 16 and 0 <= k < 16 and words[k] == words[lane_of(step)] ^ (step >> 4)
}

// Whether word k's step is from its chain's start, or else from at least `distance` lanes back.
spec fn reaches(words: [u32], matches: u16, found: Row, k: Int, step: u32, distance: Int) -> Bool {
  leads_to(words, k, step)
    and (is_chained(matches, found, k) or step == k)
    and (not is_chained(matches, found, lane_of(step)) or lane_of(step) + distance <= k)
}

proof fn first_step(words: [u32], matches: u16, found: Row, changes: Row, k: Int, step: u32) {
  require words.size == 16, 0 <= k < 16
  require if is_chained(matches, found, k) {
    has_parent(words, found, changes, k) and step == changes[k] ^ found[k]
  } else {
    step == k
  }

  claim reaches(words, matches, found, k, step, 1)

  prove if is_chained(matches, found, k) {
    step & 15 == 15 - found[k] and step >> 4 == changes[k] >> 4
  }
}

proof fn two_steps(
  words: [u32],
  matches: u16,
  found: Row,
  k: Int,
  near: u32,
  far: u32,
  distance: Int,
) {
  require reaches(words, matches, found, k, near, distance)
  require reaches(words, matches, found, lane_of(near), far, distance)

  spec step = (near & ~0xf) ^ far

  claim reaches(words, matches, found, k, step, 2 * distance)

  prove step & 15 == far & 15 and step >> 4 == (near >> 4) ^ (far >> 4) by bits
  prove leads_to(words, k, step)
}
