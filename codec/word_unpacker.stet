// Unpacks a page a word at a time, which is the faster way without AVX-512. For each block, it
// first copies each section's items to the words that they belong to. It then replays the
// dictionary, and treats every word alike so that it needs no branch.

part proofs/word_unpacker

import masks
import ./format {
  blocks_per_page, dictionary_size, low_bit_count, page_size, position_of, tags_size,
  words_per_block,
}
import ./model {
  is_set, is_used, is_whole, low_bits_at, matches_in, new_in, new_word_at, new_words_end,
  partial_in, position_at, positions_end, rank, unpacked_word, unpacking_entry, word_at,
}
import ./planes { is_mask_of }
import ./rows { put_word }
import ./tags { Layout, Tags, packed_size }

// Two spare entries follow the dictionary's own. Nothing writes the first, so it stays zero, and
// nothing reads the second.
const zero_entry: u8 = dictionary_size
const discard_entry: u8 = dictionary_size + 1

// It has room for any u8, so that indexing it needs no guard.
type Dictionary = [u32; 256]

// For each word of a block, what was kept of it, the entry that that's XORed with, and the entry
// that it then replaces. They start as a zero word's.
type Block {
  words: [u32; words_per_block] = [0; words_per_block],
  sources: [u8; words_per_block] = [zero_entry; words_per_block],
  targets: [u8; words_per_block] = [discard_entry; words_per_block],
}

pub inline fn unpack(packed: [u8], edit page: [u8]) {
  require page.size == page_size, packed.size >= tags_size, packed_size(packed) == packed.size
  claim model.is_unpacking(packed, page)

  tags = Tags.read(packed)
  Layout { positions_start, low_bits_start, .. } = tags.layout()
  var new_at = tags_size, position_bit = 8 * positions_start, low_bit = 8 * low_bits_start
  var dictionary: Dictionary = [0; 256], first = 0

  // A `for` might be unrolled into 16 copies, which is slower.
  while first < words_per_block * blocks_per_page {
    invariant 0 <= first <= 1024 and first % 64 == 0
    invariant every i in 0..first { word_at(page, i) == unpacked_word(packed, i) }

    // Each section has been read as far as this block, and the dictionary is the format's.
    invariant new_at == tags_size + 4 * rank(new_in(packed), first)
    invariant position_bit == 8 * new_words_end(packed) + 4 * rank(matches_in(packed), first)
    invariant low_bit == 8 * positions_end(packed) + 10 * rank(partial_in(packed), first)
    invariant is_dictionary(packed, dictionary, first)

    // Compressed pages tend to lie end to end, and be restored in order.
    packed.prefetch(packed.size + 2 * first)
    packed.prefetch(packed.size + 2 * first + 64)

    matches = tags.matches.load_le64(first / 8)
    differs = tags.differs.load_le64(first / 8)
    proof masks_of_block(packed, tags, first)

    var block = Block {}
    block.read_new_words(packed, differs & ~matches, edit new_at, proof_only(first))
    block.read_positions(packed, matches, edit position_bit, proof_only(first))
    block.read_low_bits(packed, differs & matches, edit low_bit, proof_only(first))
    block.replay(edit dictionary, proof_only(packed), proof_only(first))
    for k in 0..words_per_block {
      invariant every i in 0..first + k { word_at(page, i) == unpacked_word(packed, i) }

      put_word(edit page, first + k, block.words[k])
    }

    first += words_per_block
  }
}

inline fn Block.read_new_words(
  edit self,
  packed: [u8],
  mask: u64,
  edit at: Int,
  first: ProofOnly<Int>,
) {
  proved require is_block(packed, first), is_mask_of(mask, 64, new_in(packed), first)
  proved require @has_read(packed, first, 0, 0, 0), at == 256 + 4 * rank(new_in(packed), first)
  claim @has_read(packed, first, 64, 0, 0) and at == 256 + 4 * rank(new_in(packed), first + 64)

  var left = mask
  spec var done = 0
  while left != 0 {
    invariant is_left(left, new_in(packed), first, done) and @has_read(packed, first, done, 0, 0)
    invariant at == 256 + 4 * rank(new_in(packed), first + done)
    decreases left

    k = masks.first_set_bit(left)
    proof skip_to_next(left, new_in(packed), first, done, k)
    word = packed.load_le32(at)
    prove word == new_word_at(packed, first + k)
    proof planes.follow_tags(matches_in(packed), model.differs_in(packed), first + k)
    @words[k] = word
    @targets[k] = position_of(word)
    at += 4
    left = masks.clear_first_set_bit(left)
    spec done = k + 1
  }

  proof skip_to_end(new_in(packed), first, done)
}

inline fn Block.read_positions(
  edit self,
  packed: [u8],
  mask: u64,
  edit bit: Int,
  first: ProofOnly<Int>,
) {
  spec start = 8 * new_words_end(packed)

  proved require is_block(packed, first), is_mask_of(mask, 64, matches_in(packed), first)
  proved require @has_read(packed, first, 64, 0, 0)
  proved require bit == start + 4 * rank(matches_in(packed), first)
  claim @has_read(packed, first, 64, 64, 0)
  claim bit == start + 4 * rank(matches_in(packed), first + 64)

  var left = mask
  spec var done = 0
  while left != 0 {
    invariant @has_read(packed, first, 64, done, 0)
    invariant bit == start + 4 * rank(matches_in(packed), first + done)
    decreases left

    k = masks.first_set_bit(left)
    proof skip_to_next(left, matches_in(packed), first, done, k)
    proof position_is_at_bit(packed, first + k, bit)
    position = (packed[bit >> 3] >> (bit & 7)) & 15
    @sources[k] = position
    @targets[k] = position
    bit += 4
    left = masks.clear_first_set_bit(left)
    spec done = k + 1
  }

  proof skip_to_end(matches_in(packed), first, done)
}

inline fn Block.read_low_bits(
  edit self,
  packed: [u8],
  mask: u64,
  edit bit: Int,
  first: ProofOnly<Int>,
) {
  spec start = 8 * positions_end(packed)

  proved require is_block(packed, first), is_mask_of(mask, 64, partial_in(packed), first)
  proved require @has_read(packed, first, 64, 64, 0)
  proved require bit == start + 10 * rank(partial_in(packed), first)
  claim @has_read(packed, first, 64, 64, 64)
  claim bit == start + 10 * rank(partial_in(packed), first + 64)

  var left = mask
  spec var done = 0
  while left != 0 {
    invariant @has_read(packed, first, 64, 64, done)
    invariant bit == start + 10 * rank(partial_in(packed), first + done)
    decreases left

    k = masks.first_set_bit(left)
    proof skip_to_next(left, partial_in(packed), first, done, k)
    proof low_bits_are_at_bit(packed, first + k, bit)
    @words[k] = u32((packed.load_le16(bit >> 3) >> (bit & 7)) & 0x3ff)
    bit += low_bit_count
    left = masks.clear_first_set_bit(left)
    spec done = k + 1
  }

  proof skip_to_end(partial_in(packed), first, done)
}

// Turns what was kept of each word into the word itself.
inline fn Block.replay(
  edit self,
  edit dictionary: Dictionary,
  packed: ProofOnly<List<u8>>,
  first: ProofOnly<Int>,
) {
  proved require is_block(packed, first), @has_read(packed, first, 64, 64, 64)
  proved require is_dictionary(packed, dictionary, first)
  claim every k in 0..64 { @words[k] == unpacked_word(packed, first + k) }
  claim is_dictionary(packed, dictionary, first + 64)

  for k in 0..words_per_block {
    invariant is_dictionary(packed, dictionary, first + k)
    invariant every j in 0..k { @words[j] == unpacked_word(packed, first + j) }
    invariant every j in k..64 { @words[j] == (old @words)[j] }

    proof routes_give_word(old self, packed, dictionary, first, k)
    @words[k] ^= dictionary[@sources[k]]
    dictionary[@targets[k]] = @words[k]
  }
}
