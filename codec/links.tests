import random

test "the links are what a dictionary of links gives" (seed: Int) {
  // With few positions in use, the chains within a row are long.
  var rng = random.new(seed), positions = Positions {}
  position_count = rng.between(1, 16)
  for i in 0..words_per_page { positions.bytes[i] = u8(15 - rng.below(position_count)) }
  positions.used.copy_from(rng.bytes(positions.used.size))
  positions.fill_planes()

  var rows_seen = 0
  for pair in 0..pairs_per_page {
    positions.link_pair(pair, (row, row_positions, links) => {
      expect row == rows_seen
      rows_seen += 1

      var dictionary = row_of(p => u32(16 + p))
      for k in 0..16 {
        i = 16 * row + k
        position = positions.bytes[i]
        expect row_positions[k] == position and links.found[k] == dictionary[position]
        if (positions.used[i / 8] >> (i % 8)) & 1 == 1 { dictionary[position] = u32(15 - k) }
      }

      expect links.left == dictionary
    })
  }

  expect rows_seen == 64
}
