// Tags a page with AVX-512, a row at a time. One pass finds the positions, and a second the tags.

import masks
import ./format {
  dictionary_size, low_bit_count, page_size, position_of, rows_per_page, words_per_page,
}
import ./links { Links, Positions, follow, pairs_per_page }
import ./model { change_at, hash, is_set, packing_entry, word_at }
import ./planes { Plane, blank_plane, put_row }
import ./rows { Row, load_row, only_changes, row_of, row_size, words_per_row }
import ./shorts { Shorts, has_kept, kept_at, put_short }
import ./tags { Tags }

// `output` is only prefetched.
pub inline fn tag_words(page: [u8], edit kept: Shorts, output: [u8]) -> Tags {
  require page.size == page_size
  claim model.has_tags(page, result.matches, result.differs)
  claim has_kept(page, kept, words_per_page) and only_changes(old kept, kept, 0, 2 * words_per_page)

  var positions = Positions {}
  find_positions(page, edit positions)

  var dictionary = [u32(0); dictionary_size], near = blank_plane, unequal = blank_plane, pair = 0
  while pair < pairs_per_page {
    // All that's been worked out so far is what going a word at a time would have given.
    invariant 0 <= pair <= pairs_per_page and is_dictionary(page, dictionary, 32 * pair)
    invariant has_comparisons(page, near, unequal, 32 * pair)
    invariant has_kept(page, kept, 32 * pair)
      and only_changes(old kept, kept, 0, 2 * words_per_page)

    // This pass leaves memory idle. Pages tend to be compressed in order, so it asks for the next
    // one, and for as much of the output as a page usually takes.
    page.prefetch(page_size + 2 * row_size * pair)
    page.prefetch(page_size + 2 * row_size * pair + row_size)
    output.prefetch(row_size * pair)

    users = positions.users(pair)
    for half in 0..2 {
      row = 2 * pair + half
      row_links = positions.links(users, pair, half)
      changes = look_up_row(page, row, row_links, edit dictionary, proof_only(positions))
      compare_row(row, changes, edit near, edit unequal, proof_only(page))
      keep_row(row, changes, row_links.positions, edit kept, proof_only(page))
    }

    pair += 1
  }

  Tags { matches: planes.both(near, positions.used), differs: planes.both(unequal, positions.used) }
}

spec fn has_positions(page: [u8], positions: Positions, count: Int) -> Bool {
  every i in 0..count {
    model.byte_at(positions.bytes, i) == hash(word_at(page, i))
      and is_set(positions.used, i) == (word_at(page, i) != 0)
  }
}

inline fn find_positions(page: [u8], edit positions: Positions) {
  require page.size == page_size
  claim has_positions(page, positions, words_per_page) and positions.has_planes()

  for row in 0..rows_per_page {
    words = load_row(page, row_size * row)
    for k in 0..words_per_row {
      positions.bytes[words_per_row * row + k] = position_of(words[k])
    }

    put_row(edit positions.used, row, masks.bitmask_x16(k => words[k] != 0))
  }

  positions.fill_planes()
}

spec fn is_dictionary(page: [u8], dictionary: Row, i: Int) -> Bool {
  every p in 0..16 { dictionary[p] == packing_entry(page, i, p) }
}

// Returns the bits in which each word of a row differs from the entry that it finds.
inline fn look_up_row(
  page: [u8],
  row: Int,
  row_links: Links,
  edit dictionary: Row,
  positions: ProofOnly<Positions>,
) -> Row {
  require page.size == page_size, 0 <= row < rows_per_page
  proved require has_positions(page, positions, words_per_page)
  proved require positions.has_links(row, row_links), is_dictionary(page, dictionary, 16 * row)
  claim every k in 0..16 { result[k] == change_at(page, 16 * row + k) }
  claim is_dictionary(page, dictionary, 16 * row + 16)

  words = load_row(page, row_size * row)
  prove every k in 0..16 { words[k] == word_at(page, 16 * row + k) }
  entries = follow(row_links.found, words, dictionary)
  prove every k in 0..16 {
    entries[k] == packing_entry(page, 16 * row + k, hash(word_at(page, 16 * row + k)))
  } by {
    link_names_entry(page, positions, row, k, positions.position(16 * row + k))
  }

  dictionary = follow(row_links.left, words, dictionary)

  row_of(k => words[k] ^ entries[k])
}

proof fn link_names_entry(page: [u8], positions: Positions, row: Int, k: Int, p: Int) {
  require has_positions(page, positions, 1024), 0 <= row < 64, 0 <= k <= 16, 0 <= p < 16
  decreases k

  spec link = positions.link_at(row, k, p)

  claim packing_entry(page, 16 * row + k, p)
    == if link < 16 {
      word_at(page, 16 * row + 15 - link)
    } else {
      packing_entry(page, 16 * row, p)
    }

  if k > 0 { link_names_entry(page, positions, row, k - 1, p) }
}

spec fn has_comparisons(page: [u8], near: [u8], unequal: [u8], count: Int) -> Bool {
  every i in 0..count {
    is_set(near, i) == (change_at(page, i) < 1024)
      and is_set(unequal, i) == (change_at(page, i) != 0)
  }
}

inline fn compare_row(
  row: Int,
  changes: Row,
  edit near: Plane,
  edit unequal: Plane,
  page: ProofOnly<List<u8>>,
) {
  require 0 <= row < rows_per_page
  proved require every k in 0..16 { changes[k] == change_at(page, 16 * row + k) }
  proved require has_comparisons(page, near, unequal, 16 * row)
  claim has_comparisons(page, near, unequal, 16 * row + 16)

  put_row(edit near, row, masks.bitmask_x16(k => changes[k] < 1 << low_bit_count))
  put_row(edit unequal, row, masks.bitmask_x16(k => changes[k] != 0))
}

inline fn keep_row(
  row: Int,
  changes: Row,
  positions: Row,
  edit kept: Shorts,
  page: ProofOnly<List<u8>>,
) {
  require 0 <= row < rows_per_page
  proved require every k in 0..16 { changes[k] == change_at(page, 16 * row + k) }
  proved require every k in 0..16 { positions[k] == hash(word_at(page, 16 * row + k)) }
  proved require has_kept(page, kept, 16 * row)
  claim has_kept(page, kept, 16 * row + 16) and only_changes(old kept, kept, 0, 2 * words_per_page)

  both = row_of(k => (changes[k] <<% 4) | positions[k])
  for k in 0..words_per_row {
    invariant has_kept(page, kept, 16 * row + k)

    put_short(edit kept, words_per_row * row + k, u16.wrap(both[k]))
  }
}
