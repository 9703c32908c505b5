// Unpacks a page in passes, none of which branches on a word. The first ones find every word's
// position, and the last replays the dictionary a row at a time. Until then, the page itself is
// their scratch memory.

import ./fields
import ./format {
  Layout, Tags, blocks_per_page, count_ones, dictionary_size, page_size, plane_of, position_of,
  tags_size, words_per_page,
}
import ./links { Positions, follow, pairs_per_page }
import ./model
import ./rows {
  Row, blend, load_bytes, load_row, pick, row_of, row_size, store_bytes, store_words, words_per_row,
}
import ./spread { Counted, merge_bytes, spread_words }

// Returns the size of the packed page that `packed` begins with, or none if its tags are cut short.
pub simd fn packed_size(packed: [u8]) -> Size? {
  claim (result is none) == (packed.size < tags_size)
  claim if result is some(size) { size == model.low_bits_end(packed) }

  if packed.size < tags_size { return none }
  Tags.read(packed).layout().size
}

// Overwrites `page` with a packed page.
pub simd fn unpack(packed: [u8], edit page: [u8]) {
  require page.size == page_size, packed.size >= tags_size, packed_size(packed) == packed.size

  tags = Tags.read(packed)
  var positions = Positions {}
  find_positions(packed, tags, edit positions, edit page)
  fields.unpack_ten_bits(packed, count_ones(tags.partial_words()), edit page)
  replay_dictionary(packed, tags, positions, edit page)
}

// The new words' positions and the matches' are listed in the scratch memory, and these are where
// the lists end. Each has room for every word, with a row to spare on either side.
const new_list_end = row_size + words_per_page
const match_list_end = 2 * new_list_end

inline fn find_positions(packed: [u8], tags: Tags, edit positions: Positions, edit scratch: [u8]) {
  require scratch.size == page_size

  Layout { positions_start, low_bits_start, .. } = tags.layout()
  new_words = tags.new_words()
  new_count = count_ones(new_words)
  for row in 0..(new_count + 15) / words_per_row {
    words = load_row(packed, positions_start - row_size * (row + 1))
    to = new_list_end - words_per_row * (row + 1)
    for k in 0..words_per_row { scratch[to + k] = position_of(words[k]) }
  }

  section_size = low_bits_start - positions_start
  fields.unpack_nibbles(packed[..low_bits_start], section_size, edit scratch[..match_list_end])

  counted_new = Counted(new_words)
  counted_matches = Counted(tags.matches)
  var new_at = new_list_end - new_count, match_at = match_list_end - 2 * section_size
  for block in 0..blocks_per_page {
    of_new = load_bytes(scratch, new_at)
    of_matches = load_bytes(scratch, match_at)
    merged = merge_bytes(counted_matches, of_matches, counted_new, of_new, block)
    store_bytes(edit positions.bytes, row_size * block, merged)
    new_at += new_words.load_le64(8 * block).count_ones()
    match_at += tags.matches.load_le64(8 * block).count_ones()
  }

  positions.used = plane_of(at => tags.matches.load_le64(at) | tags.differs.load_le64(at))
  positions.fill_planes()
}

// The page ends with the partial matches' low bits, a word for each. A row never overwrites those
// of a later row, since there are no more of them than there are words after it.
inline fn replay_dictionary(packed: [u8], tags: Tags, positions: Positions, edit page: [u8]) {
  require page.size == page_size

  new_words = tags.new_words()
  partial_words = tags.partial_words()
  var new_end = tags_size, low_bits_end = page_size - 4 * count_ones(partial_words)
  var dictionary = [u32(0); dictionary_size], pair = 0
  while pair < pairs_per_page {
    // Compressed pages tend to lie end to end, and be restored in order.
    packed.prefetch(packed.size + row_size * pair)

    users = positions.users(pair)
    for half in 0..2 {
      row = 2 * pair + half
      row_links = positions.links(users, pair, half)
      new_end += 4 * new_words.load_le16(2 * row).count_ones()
      low_bits_end += 4 * partial_words.load_le16(2 * row).count_ones()
      if_new = spread_words(load_row(packed, new_end - row_size), new_words, pair, half, 0)
      changes =
        spread_words(load_row(page, low_bits_end - row_size), partial_words, pair, half, 0xf)

      // This is right for each word but those that matched an earlier word of the same row.
      matches = tags.matches.load_le16(2 * row)
      bases = blend(matches, pick(dictionary, row_links.positions), if_new)
      starts = row_of(k => bases[k] ^ (changes[k] >> 4))

      chains = resolve_chains(matches, row_links.found, changes)
      firsts = pick(starts, chains)
      words = row_of(k => firsts[k] ^ (chains[k] >> 4))
      dictionary = follow(row_links.left, words, dictionary)
      store_words(edit page, row, words)
    }

    pair += 1
  }
}

// A word that matched an earlier one of its row is part of a chain. For each word, this returns the
// lane where its chain starts, and above those four bits, the XOR of every change since then.
inline fn resolve_chains(matches: u16, found: Row, changes: Row) -> Row {
  // XORing a link with the four ones below a change turns it into a lane.
  var chains = row_of(k => {
    is_chained = ((matches >> k) & 1 != 0) & (found[k] < words_per_row)
    if is_chained { changes[k] ^ found[k] } else { own_lanes[k] }
  })

  // Each round doubles how far back a word reaches, and a chain has at most 15 steps.
  for _ in 0..4 {
    further = pick(chains, chains)
    chains = row_of(k => (chains[k] & ~0xf) ^ further[k])
  }

  chains
}

const own_lanes: Row = row_of(k => u32(k))
