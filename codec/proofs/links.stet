part of links

// Whether a plane has one bit of each of the first `count` positions.
spec fn has_plane(bytes: [u8], bit: Int, plane: [u8], count: Int) -> Bool {
  every i in 0..count { is_set(plane, i) == has_bit(model.byte_at(bytes, i), bit) }
}

// A pair's used words whose positions agree with p in their lowest `count` bits.
spec fn Positions.agreeing(self, pair: Int, p: Int, count: Int) -> u32 {
  require 0 <= pair < 32, 0 <= p < 16, 0 <= count <= 4
  decreases count

  if count == 0 { return @used.load_le32(4 * pair) }
  @agreeing(pair, p, count - 1) & (@planes[count - 1].load_le32(4 * pair) ^ flips[count - 1][p])
}

proof fn all_bits_agree(positions: Positions, pair: Int, p: Int, k: Int) {
  require positions.has_planes(), 0 <= pair < 32, 0 <= p < 16, 0 <= k < 32
  claim has_bit(positions.agreeing(pair, p, 4), k) == positions.uses(32 * pair + k, p)

  byte = model.byte_at(positions.bytes, 32 * pair + k)
  planes.mask_of_32(positions.used, 4 * pair)
  one_bit_agrees(positions, pair, p, k, 0)
  one_bit_agrees(positions, pair, p, k, 1)
  one_bit_agrees(positions, pair, p, k, 2)
  one_bit_agrees(positions, pair, p, k, 3)
  four_bits_make_a_position(byte, u8(p))
}

proof fn one_bit_agrees(positions: Positions, pair: Int, p: Int, k: Int, bit: Int) {
  require positions.has_planes(), 0 <= pair < 32, 0 <= p < 16, 0 <= k < 32, 0 <= bit < 4

  spec byte = model.byte_at(positions.bytes, 32 * pair + k)

  claim has_bit(positions.agreeing(pair, p, bit + 1), k)
    == (has_bit(positions.agreeing(pair, p, bit), k) and has_bit(byte, bit) == has_bit(u8(p), bit))

  planes.mask_of_32(positions.planes[bit], 4 * pair)
  prove flips[bit][p] == if has_bit(u8(p), bit) { 0 } else { u32.max_value() }
}

proof fn four_bits_make_a_position(byte: u8, p: u8) {
  require p < 16
  claim (byte & 15 == p)
    == (has_bit(byte, 0) == has_bit(p, 0)
      and has_bit(byte, 1) == has_bit(p, 1)
      and has_bit(byte, 2) == has_bit(p, 2)
      and has_bit(byte, 3) == has_bit(p, 3)) by bits
}

// Whether a mask has position p's entry, and above that the row's words that use it.
spec fn Positions.has_items(self, row: Int, p: Int, items: u32) -> Bool {
  0 <= p < 16
    and items & 0xffff == u32(1) << (15 - p)
    and every k in 0..16 { has_bit(items, 16 + k) == @uses(16 * row + k, p) }
}

proof fn items_of_half(positions: Positions, pair: Int, half: Int, p: Int, users: u32) {
  require 0 <= half < 2, 0 <= p < 16
  require every k in 0..32 { has_bit(users, k) == positions.uses(32 * pair + k, p) }

  spec items = (if half == 0 { users <<% 16 } else { users & 0xffff_0000 }) | (u32(1) << (15 - p))

  claim positions.has_items(2 * pair + half, p, items)
}

proof fn highest_bit_is_link(positions: Positions, row: Int, k: Int, p: Int, items: u32) {
  require 0 <= k <= 16, positions.has_items(row, p, items)
  decreases k
  claim zeros_above(items, k) == positions.link_at(row, k, p)

  if k > 0 {
    highest_bit_is_link(positions, row, k - 1, p, items)
    one_more_item(items, k - 1)
  }
}

// The zeros above the highest item that comes before a row's kth word.
spec fn zeros_above(items: u32, k: Int) -> Int {
  require 0 <= k <= 16

  (items & (u32.max_value() >> (16 - k))).leading_zeros()
}

proof fn one_more_item(items: u32, k: Int) {
  require 0 <= k < 16
  claim zeros_above(items, k + 1)
    == if has_bit(items, 16 + k) { 15 - k } else { zeros_above(items, k) } by bits
}
