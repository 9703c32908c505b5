// Tags a page a word at a time, which is the faster way without AVX-512. For each block, it finds
// the positions, looks the words up, and makes the tags. Only the lookups depend on each other.

import masks
import ./format {
  blocks_per_page, dictionary_size, low_bit_count, page_size, position_of, words_per_block,
  words_per_page,
}
import ./model { change_at, does_differ, does_match, hash, is_set, packing_entry, word_at }
import ./planes { Plane, blank_plane, put_block }
import ./rows { only_changes, row_size }
import ./shorts { Shorts, has_kept, kept_at, put_short }
import ./tags { Tags }

// A zero word replaces this spare entry, so that it needs no branch. Its low four bits are the
// position that zero hashes to.
const discard_entry: u8 = dictionary_size

// It has room for any u8, so that indexing it needs no guard.
type Dictionary = [u32; 256]

// For each word of a block, the entry that it replaces, and the bits in which it differs from the
// entry that it finds.
type Block {
  targets: [u8; words_per_block] = [0; words_per_block],
  changes: [u32; words_per_block] = [0; words_per_block],
}

pub inline fn tag_words(page: [u8], edit kept: Shorts) -> Tags {
  require page.size == page_size
  claim model.has_tags(page, result.matches, result.differs)
  claim has_kept(page, kept, words_per_page) and only_changes(old kept, kept, 0, 2 * words_per_page)

  var tags = Tags { matches: blank_plane, differs: blank_plane }
  var dictionary: Dictionary = [0; 256], block = Block {}, number = 0

  // A `for` might be unrolled into 16 copies, which is slower.
  while number < blocks_per_page {
    // The dictionary, the tags and what's kept are the format's, up to this block.
    invariant 0 <= number <= blocks_per_page
    invariant is_dictionary(page, dictionary, 64 * number) and is_tagged(page, tags, 64 * number)
    invariant has_kept(page, kept, 64 * number) and only_changes(old kept, kept, 0, 2048)

    // Pages tend to be compressed in order, so this asks for the same block of the next one.
    first = words_per_block * number
    for row in 0..4 { page.prefetch(page_size + 4 * first + row_size * row) }

    block.find_targets(page, first)
    block.look_up(page, first, edit dictionary)
    block.put_tags(number, edit tags, proof_only(page))
    block.keep(first, edit kept, proof_only(page))
    number += 1
  }

  tags
}

spec fn is_dictionary(page: [u8], dictionary: Dictionary, i: Int) -> Bool {
  every p in 0..16 { dictionary[p] == packing_entry(page, i, p) }
}

spec fn is_tagged(page: [u8], tags: Tags, count: Int) -> Bool {
  every i in 0..count {
    is_set(tags.matches, i) == does_match(page, i)
      and is_set(tags.differs, i) == does_differ(page, i)
  }
}

spec fn target_of(word: u32) -> u8 {
  claim result & 15 == hash(word) and (result == discard_entry) == (word == 0)

  if word == 0 { discard_entry } else { hash(word) }
}

spec fn Block.has_targets(self, page: [u8], first: Int) -> Bool {
  every k in 0..64 { @targets[k] == target_of(word_at(page, first + k)) }
}

spec fn Block.has_changes(self, page: [u8], first: Int) -> Bool {
  every k in 0..64 { @changes[k] == change_at(page, first + k) }
}

inline fn Block.find_targets(edit self, page: [u8], first: Int) {
  require page.size == page_size, 0 <= first <= words_per_page - words_per_block
  claim @has_targets(page, first)

  for k in 0..words_per_block {
    word = page.load_le32(4 * (first + k))
    @targets[k] = if word == 0 { discard_entry } else { position_of(word) }
  }
}

inline fn Block.look_up(edit self, page: [u8], first: Int, edit dictionary: Dictionary) {
  require page.size == page_size, 0 <= first <= words_per_page - words_per_block
  proved require @has_targets(page, first), is_dictionary(page, dictionary, first)
  claim @has_targets(page, first) and @has_changes(page, first)
  claim is_dictionary(page, dictionary, first + 64)

  for k in 0..words_per_block {
    invariant is_dictionary(page, dictionary, first + k)
    invariant every j in 0..k { @changes[j] == change_at(page, first + j) }

    word = page.load_le32(4 * (first + k))
    @changes[k] = word ^ dictionary[@targets[k] & 15]
    dictionary[@targets[k]] = word
  }
}

inline fn Block.put_tags(self, number: Int, edit tags: Tags, page: ProofOnly<List<u8>>) {
  require 0 <= number < blocks_per_page
  proved require @has_targets(page, 64 * number), @has_changes(page, 64 * number)
  proved require is_tagged(page, tags, 64 * number)
  claim is_tagged(page, tags, 64 * number + 64)

  used = masks.bitmask_x64(k => @targets[k] != discard_entry)
  matches = used & masks.bitmask_x64(k => @changes[k] < 1 << low_bit_count)
  differs = used & masks.bitmask_x64(k => @changes[k] != 0)

  put_block(edit tags.matches, number, matches)
  put_block(edit tags.differs, number, differs)
}

inline fn Block.keep(self, first: Int, edit kept: Shorts, page: ProofOnly<List<u8>>) {
  require 0 <= first <= words_per_page - words_per_block
  proved require @has_targets(page, first), @has_changes(page, first), has_kept(page, kept, first)
  claim has_kept(page, kept, first + 64) and only_changes(old kept, kept, 0, 2048)

  for k in 0..words_per_block {
    short = u16.wrap((@changes[k] <<% 4) | u32(@targets[k] & 15))
    put_short(edit kept, first + k, short)
  }
}
