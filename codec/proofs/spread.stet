part of spread

proof fn product_counts(selected: Plane, ones: Plane, block: Int, k: Int) {
  require every at in 0..128 { ones[at] == selected[at].count_ones() }
  require 0 <= block < 16, 0 <= k < 8
  decreases k

  spec eight = ones.load_le64(8 * block)

  claim byte_of(eight *% 0x0101_0101_0101_0100, k) == place_in_block(selected, 64 * block + 8 * k)

  if k > 0 {
    product_counts(selected, ones, block, k - 1)
    loaded_word_has_bytes(ones, 8 * block)
    product_adds_a_byte(eight, k - 1)
    planes.mask_of_8(selected, 8 * block + k - 1)
  }
}

proof fn product_adds_a_byte(eight: u64, k: Int) {
  require every j in 0..8 { byte_of(eight, j) <= 8 }, 0 <= k < 7

  spec product = eight *% 0x0101_0101_0101_0100

  claim byte_of(product, k + 1) == byte_of(product, k) + byte_of(eight, k)

  // A search that starts from the multiplication is too long for a user's release to finish.
  prove every j in 0..8 { byte_of(product, j) <= 8 * j }

  // Each byte of the product is the one below it, plus the byte of `eight` that's below it.
  prove product == (product +% eight) <<% 8
  adding_has_no_carries(product, eight, k)
}

proof fn adding_has_no_carries(a: u64, b: u64, k: Int) {
  require every j in 0..8 { byte_of(a, j) <= 64 and byte_of(b, j) <= 8 }, 0 <= k < 7
  claim byte_of((a +% b) <<% 8, k + 1) == byte_of(a, k) + byte_of(b, k) by bits
}

proof fn place_from_counts(counted: Counted, block: Int, k: Int) {
  require 0 <= block < 16, 0 <= k < 64

  spec at = 8 * block + k / 8
  spec place = place_in_block(counted.selected, 64 * block + k)

  claim 0 <= place < 64
  claim counted.counts[at] + (counted.selected[at] & lower_bits[k]).count_ones() == place

  prove lower_bits[k] == (u8(1) << (k % 8)) - 1
  planes.rank_grows(counted.selected, 64 * block, 64 * block + k)
  planes.mask_counts(counted.selected[at], 8, counted.selected, 8 * at, k % 8)
  planes.ones_below(counted.selected[at], k % 8)
}

spec fn counted_place(bits: u32, half: Int, k: Int) -> Int {
  require 0 <= half < 2, 0 <= k <= 16

  whole = u32(0xffff) << (16 * half)
  ((bits & (whole & (whole <<% k))) ^ whole).count_ones()
}

proof fn place_from_the_end(selected: Plane, pair: Int, half: Int, k: Int) {
  require 0 <= pair < 32, 0 <= half < 2, 0 <= k < 16

  spec first = 16 * (2 * pair + half)
  spec bits = selected.load_le32(4 * pair)
  spec later = rank(selected, first + 16) - rank(selected, first + k)

  claim ((bits & bits_from[half][k]) ^ half_bits[half][k]).count_ones() == 16 - later
  claim if is_set(selected, first + k) { later > 0 }

  whole = u32(0xffff) << (16 * half)
  prove half_bits[half][k] == whole and bits_from[half][k] == whole & (whole <<% k)

  counts_from_the_end(selected, pair, half, k)
  planes.place_is_before(selected, first + k, first + 16)
}

proof fn counts_from_the_end(selected: Plane, pair: Int, half: Int, k: Int) {
  require 0 <= pair < 32, 0 <= half < 2, 0 <= k <= 16
  decreases 16 - k

  spec first = 16 * (2 * pair + half)
  spec bits = selected.load_le32(4 * pair)

  claim counted_place(bits, half, k)
    == 16 - (rank(selected, first + 16) - rank(selected, first + k))

  if k == 16 {
    prove counted_place(bits, half, 16) == 16 by bits
  } else {
    counts_from_the_end(selected, pair, half, k + 1)
    planes.mask_of_32(selected, 4 * pair)
    one_more_word(bits, half, k)
  }
}

proof fn one_more_word(bits: u32, half: Int, k: Int) {
  require 0 <= half < 2, 0 <= k < 16
  claim counted_place(bits, half, k) + Int(has_bit(bits, 16 * half + k))
    == counted_place(bits, half, k + 1)
}
