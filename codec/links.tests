import random

test "the links are what a dictionary of links gives" (seed: Int) {
  // With few positions in use, the chains within a row are long.
  var rng = random.new(seed), positions = Positions {}
  position_count = rng.between(1, 16)
  for i in 0..words_per_page { positions.bytes[i] = u8(15 - rng.below(position_count)) }
  positions.used.copy_from(rng.bytes(positions.used.size))
  positions.fill_planes()

  for pair in 0..pairs_per_page {
    for half in 0..2 {
      row = 2 * pair + half
      links = positions.links(positions.users(pair), pair, half)
      var dictionary = row_of(p => u32(16 + p))
      for k in 0..16 {
        i = 16 * row + k
        position = positions.bytes[i]
        expect links.positions[k] == position and links.found[k] == dictionary[position]
        if (positions.used[i / 8] >> (i % 8)) & 1 == 1 { dictionary[position] = u32(15 - k) }
      }

      expect links.left == dictionary
    }
  }
}
