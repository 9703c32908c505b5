part of word_unpacker

spec fn is_block(packed: [u8], first: Int) -> Bool { is_whole(packed) and 0 <= first <= 1024 - 64 }

spec fn is_dictionary(packed: [u8], dictionary: Dictionary, i: Int) -> Bool {
  dictionary[zero_entry] == 0
    and every p in 0..16 { dictionary[p] == unpacking_entry(packed, i, p) }
}

// Whether a block has the new words, the positions and the low bits of so many of its words.
spec fn Block.has_read(
  self,
  packed: [u8],
  first: Int,
  new_words: Int,
  positions: Int,
  low_bits: Int,
) -> Bool {
  every k in 0..64 {
    i = first + k
    is_new = k < new_words and is_set(new_in(packed), i)
    is_match = k < positions and is_set(matches_in(packed), i)
    is_partial = k < low_bits and is_set(partial_in(packed), i)
    kept = if is_partial {
      low_bits_at(packed, i)
    } else if is_new {
      new_word_at(packed, i)
    } else {
      0
    }

    source = if is_match { position_at(packed, i) } else { zero_entry }
    target = if is_match or is_new { position_at(packed, i) } else { discard_entry }
    @words[k] == kept and @sources[k] == source and @targets[k] == target
  }
}

proof fn masks_of_block(packed: [u8], tags: Tags, first: Int) {
  require tags.are_in(packed), 0 <= first < 1024, first % 64 == 0

  spec matches = tags.matches.load_le64(first / 8)
  spec differs = tags.differs.load_le64(first / 8)

  claim is_mask_of(matches, 64, matches_in(packed), first)
  claim is_mask_of(differs & ~matches, 64, new_in(packed), first)
  claim is_mask_of(differs & matches, 64, partial_in(packed), first)

  planes.mask_of_64(tags.matches, first / 8)
  planes.mask_of_64(tags.differs, first / 8)
  prove every k in 0..64 {
    has_bit(differs & ~matches, k) == is_set(new_in(packed), first + k)
      and has_bit(differs & matches, k) == is_set(partial_in(packed), first + k)
  } by {
    planes.follow_tags(tags.matches, tags.differs, first + k)
  }
}

// Whether a mask has the block's selected words that come after its first `done`.
spec fn is_left(left: u64, plane: [u8], first: Int, done: Int) -> Bool {
  0 <= done <= 64
    and every k in 0..64 { has_bit(left, k) == (k >= done and is_set(plane, first + k)) }
}

proof fn skip_to_next(left: u64, plane: [u8], first: Int, done: Int, next: Int) {
  require is_left(left, plane, first, done), 0 <= first <= 1024 - 64
  require has_bit(left, next), every k in 0..next { not has_bit(left, k) }
  claim done <= next < 64 and is_set(plane, first + next)
  claim every i in first + done..first + next { not is_set(plane, i) }
  claim rank(plane, first + next) == rank(plane, first + done)
  claim rank(plane, first + next) < rank(plane, 1024)
}

proof fn skip_to_end(plane: [u8], first: Int, done: Int) {
  require is_left(0, plane, first, done), first >= 0
  claim every i in first + done..first + 64 { not is_set(plane, i) }
  claim rank(plane, first + 64) == rank(plane, first + done)
}

proof fn position_is_at_bit(packed: [u8], i: Int, bit: Int) {
  require is_whole(packed), 0 <= i < 1024, is_set(matches_in(packed), i)
  require bit == 8 * new_words_end(packed) + 4 * rank(matches_in(packed), i)
  claim bit / 8 < packed.size and (packed[bit / 8] >> (bit % 8)) & 15 == position_at(packed, i)

  place = rank(matches_in(packed), i)
  planes.place_is_before(matches_in(packed), i, 1024)
  prove model.byte_at(model.positions_in(packed), place / 2) == packed[bit / 8]
}

proof fn low_bits_are_at_bit(packed: [u8], i: Int, bit: Int) {
  require is_whole(packed), 0 <= i < 1024, is_set(partial_in(packed), i)
  require bit == 8 * positions_end(packed) + 10 * rank(partial_in(packed), i)
  claim bit / 8 + 2 <= packed.size
    and (packed.load_le16(bit / 8) >> (bit % 8)) & 0x3ff == low_bits_at(packed, i)

  place = rank(partial_in(packed), i)
  planes.place_is_before(partial_in(packed), i, 1024)
  prove model.byte_at(model.low_bits_in(packed), 10 * place / 8) == packed[bit / 8]
  prove model.byte_at(model.low_bits_in(packed), 10 * place / 8 + 1) == packed[bit / 8 + 1]
  prove u32(packed.load_le16(bit / 8)) == u32(packed[bit / 8]) | (u32(packed[bit / 8 + 1]) << 8)
}

proof fn routes_give_word(block: Block, packed: [u8], dictionary: Dictionary, first: Int, k: Int) {
  require is_block(packed, first), block.has_read(packed, first, 64, 64, 64), 0 <= k < 64
  require is_dictionary(packed, dictionary, first + k)

  spec i = first + k

  claim block.words[k] ^ dictionary[block.sources[k]] == unpacked_word(packed, i)
  claim block.targets[k] == if is_used(packed, i) { position_at(packed, i) } else { discard_entry }

  planes.follow_tags(matches_in(packed), model.differs_in(packed), i)
}
