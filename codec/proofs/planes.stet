part of planes

pub proof fn rank_grows(plane: [u8], from: Int, to: Int) {
  require 0 <= from <= to
  decreases to
  claim rank(plane, from) <= rank(plane, to) <= rank(plane, from) + (to - from)

  if from < to { rank_grows(plane, from, to - 1) }
}

pub proof fn none_between(plane: [u8], from: Int, to: Int) {
  require 0 <= from <= to, every i in from..to { not is_set(plane, i) }
  decreases to
  claim rank(plane, to) == rank(plane, from)

  if from < to { none_between(plane, from, to - 1) }
}

// A selected word's place is inside its section, and before the places of later words.
pub proof fn place_is_before(plane: [u8], i: Int, to: Int) {
  require 0 <= i < to
  claim rank(plane, i) + Int(is_set(plane, i)) <= rank(plane, to)
}

// Whether a mask's low bits are the plane's, from bit `first` on.
pub spec fn is_mask_of(mask: u64, width: Int, plane: [u8], first: Int) -> Bool {
  every k in 0..width { has_bit(mask, k) == is_set(plane, first + k) }
}

pub proof fn mask_counts(mask: u64, width: Int, plane: [u8], first: Int, k: Int) {
  require is_mask_of(mask, width, plane, first), 0 <= first, 0 <= k <= width <= 64
  decreases k
  claim rank(plane, first + k) == rank(plane, first) + count_ones(mask, k)

  if k > 0 { mask_counts(mask, width, plane, first, k - 1) }
}

pub proof fn ones_below(mask: u8, k: Int) {
  require 0 <= k < 8
  claim (mask & ((u8(1) << k) - 1)).count_ones() == count_ones(mask, k)
}

pub proof fn mask_of_8(plane: [u8], at: Int) {
  require 0 <= at < plane.size
  claim is_mask_of(plane[at], 8, plane, 8 * at)
  claim rank(plane, 8 * at + 8) == rank(plane, 8 * at) + plane[at].count_ones()

  mask_counts(plane[at], 8, plane, 8 * at, 8)
}

pub proof fn mask_of_16(plane: [u8], at: Int) {
  require 0 <= at <= plane.size - 2
  claim is_mask_of(plane.load_le16(at), 16, plane, 8 * at)
  claim rank(plane, 8 * at + 16) == rank(plane, 8 * at) + plane.load_le16(at).count_ones()

  mask_counts(plane.load_le16(at), 16, plane, 8 * at, 16)
}

pub proof fn mask_of_32(plane: [u8], at: Int) {
  require 0 <= at <= plane.size - 4
  claim is_mask_of(plane.load_le32(at), 32, plane, 8 * at)
}

pub proof fn mask_of_64(plane: [u8], at: Int) {
  require 0 <= at <= plane.size - 8
  claim is_mask_of(plane.load_le64(at), 64, plane, 8 * at)
  claim rank(plane, 8 * at + 64) == rank(plane, 8 * at) + plane.load_le64(at).count_ones()

  mask_counts(plane.load_le64(at), 64, plane, 8 * at, 64)
}

pub proof fn same_bits(a: [u8], b: [u8]) {
  require a.size == 128, b.size == 128, every i in 0..1024 { is_set(a, i) == is_set(b, i) }
  claim a == b

  prove every at in 0..128 { a[at] == b[at] } by {
    prove every k in 0..8 { has_bit(a[at], k) == has_bit(b[at], k) }
  }
}

// Combining two planes eight bytes at a time is the same as combining each byte.
pub proof fn combined_bytes(a: [u8], b: [u8], at: Int) {
  require a.size == 128, b.size == 128, 0 <= at < 128

  spec x = a.load_le64(at / 8 * 8)
  spec y = b.load_le64(at / 8 * 8)

  claim byte_of(x & y, at % 8) == a[at] & b[at]
  claim byte_of(x & ~y, at % 8) == a[at] & ~b[at]
  claim byte_of(x | y, at % 8) == a[at] | b[at]

  loaded_word_has_bytes(a, at / 8 * 8)
  loaded_word_has_bytes(b, at / 8 * 8)
  prove byte_of(x, at % 8) == a[at] and byte_of(y, at % 8) == b[at]
  combined_byte(x, y, at % 8)
}

proof fn combined_byte(x: u64, y: u64, k: Int) {
  require 0 <= k < 8
  claim byte_of(x & y, k) == byte_of(x, k) & byte_of(y, k) by bits
  claim byte_of(x & ~y, k) == byte_of(x, k) & ~byte_of(y, k) by bits
  claim byte_of(x | y, k) == byte_of(x, k) | byte_of(y, k) by bits
}

pub proof fn follow_tags(matches: [u8], differs: [u8], i: Int) {
  require 0 <= i < 1024
  claim is_set(new_plane(matches, differs), i) == (is_set(differs, i) and not is_set(matches, i))
  claim is_set(partial_plane(matches, differs), i) == (is_set(differs, i) and is_set(matches, i))
}
