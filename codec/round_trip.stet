// Proves of model.stet that restoring undoes compressing, and that a page has only one size.
// Nothing here is about the code.

import ./model {
  change_at, differs_in, does_differ, does_match, hash, is_packing, is_set, is_unpacking, is_used,
  low_bits_at, matches_in, new_in, new_plane, new_word_at, packing_entry, partial_in, partial_plane,
  position_at, unpacked_word, unpacking_entry, word_at, word_from,
}
import ./planes

pub proof fn restoring_undoes_compressing(page: [u8], bytes: [u8], restored: [u8]) {
  require page.size == 4096, model.is_compressed(page, bytes), model.is_restored(bytes, restored)
  claim restored == page

  if bytes.first() == 2 { unpacking_undoes_packing(page, bytes[1..], restored) }
}

proof fn unpacking_undoes_packing(page: [u8], packed: [u8], restored: [u8]) {
  require page.size == 4096, is_packing(page, packed), is_unpacking(packed, restored)
  claim restored == page

  prove every i in 0..1024 { word_at(restored, i) == word_at(page, i) } by {
    word_comes_back(page, packed, i)
    same_dictionary(page, packed, i, position_at(packed, i))
  }

  same_words(restored, page)
}

proof fn same_dictionary(page: [u8], packed: [u8], i: Int, position: Int) {
  require is_packing(page, packed), 0 <= i <= 1024
  decreases i
  claim unpacking_entry(packed, i, position) == packing_entry(page, i, position)

  if i > 0 {
    same_dictionary(page, packed, i - 1, position)
    word_comes_back(page, packed, i - 1)
  }
}

proof fn word_comes_back(page: [u8], packed: [u8], i: Int) {
  require is_packing(page, packed), 0 <= i < 1024
  claim is_used(packed, i) == (word_at(page, i) != 0)
  claim position_at(packed, i) == hash(word_at(page, i))
  claim word_from(packed, i, packing_entry(page, i, hash(word_at(page, i)))) == word_at(page, i)

  planes.follow_tags(matches_in(packed), differs_in(packed), i)
  prove is_set(matches_in(packed), i) == does_match(page, i)
  prove is_set(differs_in(packed), i) == does_differ(page, i)
  prove if does_match(page, i) { low_bits_at(packed, i) == change_at(page, i) }
  prove if not does_match(page, i) { new_word_at(packed, i) == word_at(page, i) }
}

proof fn same_words(a: [u8], b: [u8]) {
  require a.size == 4096, b.size == 4096, every i in 0..1024 { word_at(a, i) == word_at(b, i) }
  claim a == b
}

// The marker and the tags give a page's size, so two pages that begin alike end together.
pub proof fn no_page_begins_another(short: [u8], long: [u8]) {
  require short.size < long.size, short == long[..short.size]
  claim not (model.is_one_page(short) and model.is_one_page(long))
  claim if model.is_one_page(long) { model.is_too_short(short) }
  claim if model.is_one_page(short) { model.is_too_long(long) }
}
