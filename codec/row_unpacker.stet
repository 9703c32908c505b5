// Unpacks a page with AVX-512, in passes, none of which branches on a word. The first ones find
// every word's position, and the last replays the dictionary a row at a time. Until then, the page
// itself is their scratch memory.

part proofs/row_unpacker

import ./fields { has_numbers_from, widened }
import ./format {
  blocks_per_page, dictionary_size, page_size, position_of, tags_size, words_per_page,
}
import ./links { Links, Positions, follow, pairs_per_page }
import ./model {
  byte_at, hash, is_set, is_used, is_whole, low_bits_at, low_bits_in, matches_in, new_in,
  new_word_at, new_words_in, nibble_at, partial_in, position_at, positions_in, rank, unpacked_word,
  unpacking_entry, word_at,
}
import ./planes { Plane, count_words }
import ./rows {
  Row, blend, load_bytes, load_row, pick, row_of, row_size, store_bytes, store_words, words_per_row,
}
import ./spread { Counted, merge_bytes, spread_words }
import ./tags { Layout, Tags, packed_size }

pub inline fn unpack(packed: [u8], edit page: [u8]) {
  require page.size == page_size, packed.size >= tags_size, packed_size(packed) == packed.size
  claim model.is_unpacking(packed, page)

  tags = Tags.read(packed)
  var positions = Positions {}
  find_positions(packed, tags, edit positions, edit page)
  fields.unpack_ten_bits(packed, count_words(tags.partial_words()), edit page)
  replay_dictionary(packed, tags, positions, edit page)
}

// The new words' positions and the matches' are listed in the scratch memory, and these are where
// the lists end. Each has room for every word, with a row to spare on either side.
const new_list_end = row_size + words_per_page
const match_list_end = 2 * new_list_end

inline fn find_positions(packed: [u8], tags: Tags, edit positions: Positions, edit scratch: [u8]) {
  require scratch.size == page_size
  proved require is_whole(packed), tags.are_in(packed)
  claim has_positions(packed, positions) and positions.has_planes()

  Layout { positions_start, low_bits_start, .. } = tags.layout()
  new_words = tags.new_words()
  new_count = count_words(new_words)
  list_new_positions(packed, positions_start, new_count, edit scratch)

  section_size = low_bits_start - positions_start
  fields.unpack_nibbles(packed[..low_bits_start], section_size, edit scratch[..match_list_end])

  spec new_start = new_list_end - new_count
  spec match_start = match_list_end - 2 * section_size

  counted_new = Counted(new_words)
  counted_matches = Counted(tags.matches)
  var new_at = new_list_end - new_count, match_at = match_list_end - 2 * section_size
  for block in 0..blocks_per_page {
    invariant new_at == new_start + rank(new_in(packed), 64 * block)
    invariant match_at == match_start + rank(matches_in(packed), 64 * block)

    of_new = load_bytes(scratch, new_at)
    of_matches = load_bytes(scratch, match_at)
    merged = merge_bytes(counted_matches, of_matches, counted_new, of_new, block)
    prove every k in 0..64 {
      if is_used(packed, 64 * block + k) { merged[k] == position_at(packed, 64 * block + k) }
    } by {
      position_is_listed(packed, scratch, new_start, match_start, 64 * block + k)
    }

    store_bytes(edit positions.bytes, row_size * block, merged)
    proof planes.mask_of_64(new_words, 8 * block)
    proof planes.mask_of_64(tags.matches, 8 * block)
    new_at += new_words.load_le64(8 * block).count_ones()
    match_at += tags.matches.load_le64(8 * block).count_ones()
  }

  positions.used = planes.either(tags.matches, tags.differs)
  positions.fill_planes()
}

// Lists the positions of the `count` new words that end at `end`.
inline fn list_new_positions(packed: [u8], end: Size, count: Size, edit scratch: [u8]) {
  require scratch.size == page_size
  proved require is_whole(packed), count == rank(new_in(packed), 1024), end == 256 + 4 * count
  claim every j in 0..count {
    byte_at(scratch, new_list_end - count + j) == hash(word_at(new_words_in(packed), j))
  }

  for row in 0..(count + 15) / words_per_row {
    invariant every at in new_list_end - 16 * row..new_list_end {
      byte_at(scratch, at) == hash(word_at(packed, 64 + count - new_list_end + at))
    }

    words = load_row(packed, end - row_size * (row + 1))
    to = new_list_end - words_per_row * (row + 1)
    for k in 0..words_per_row { scratch[to + k] = position_of(words[k]) }
  }
}

// The page ends with the partial matches' low bits, a word for each. A row never overwrites those
// of a later row, since there are no more of them than there are words after it.
inline fn replay_dictionary(packed: [u8], tags: Tags, positions: Positions, edit page: [u8]) {
  require page.size == page_size
  proved require is_whole(packed), tags.are_in(packed)
  proved require has_positions(packed, positions), positions.has_planes()
  proved require is_replayed(packed, page, 0)
  claim model.is_unpacking(packed, page)

  new_words = tags.new_words()
  partial_words = tags.partial_words()
  var new_end = tags_size, low_bits_end = page_size - 4 * count_words(partial_words)
  var dictionary = [u32(0); dictionary_size], pair = 0
  while pair < pairs_per_page {
    invariant new_end == tags_size + 4 * rank(new_in(packed), 32 * pair)
    invariant low_bits_end == 4 * low_bits_place(packed, 32 * pair)
    invariant is_dictionary(packed, dictionary, 32 * pair) and is_replayed(packed, page, 32 * pair)

    // Compressed pages tend to lie end to end, and be restored in order.
    packed.prefetch(packed.size + row_size * pair)

    users = positions.users(pair)
    for half in 0..2 {
      invariant new_end == tags_size + 4 * rank(new_in(packed), 16 * (2 * pair + half))
      invariant low_bits_end == 4 * low_bits_place(packed, 16 * (2 * pair + half))
      invariant is_dictionary(packed, dictionary, 16 * (2 * pair + half))
      invariant is_replayed(packed, page, 16 * (2 * pair + half))

      row = 2 * pair + half
      row_links = positions.links(users, pair, half)
      if_new = next_new_words(packed, new_words, pair, half, edit new_end)
      changes = next_changes(page, partial_words, pair, half, edit low_bits_end, proof_only(packed))
      proof planes.mask_of_16(tags.matches, 2 * row)
      words = restore_row(
        tags.matches.load_le16(2 * row),
        if_new,
        changes,
        row_links,
        edit dictionary,
        proof_only(Place { packed, positions, row }),
      )

      spec before = page
      store_words(edit page, row, words)
      proof row_is_replayed(packed, row, words, before, page)
    }

    pair += 1
  }
}

// Returns a row's new words, and zero for its others.
inline fn next_new_words(
  packed: [u8],
  new_words: Plane,
  pair: Int,
  half: Int,
  edit end: Int,
) -> Row {
  require 0 <= pair < pairs_per_page, 0 <= half < 2
  spec first = 16 * (2 * pair + half)

  proved require is_whole(packed), new_words == new_in(packed)
  proved require end == tags_size + 4 * rank(new_words, first)
  claim end == tags_size + 4 * rank(new_words, first + 16)
  claim every k in 0..16 { result[k] == new_word_at(packed, first + k) }

  proof planes.mask_of_16(new_words, 4 * pair + 2 * half)
  proof planes.rank_grows(new_words, first + 16, 1024)
  end += 4 * new_words.load_le16(4 * pair + 2 * half).count_ones()
  words = spread_words(load_row(packed, end - row_size), new_words, pair, half, 0)
  prove every k in 0..16 { words[k] == new_word_at(packed, first + k) } by {
    planes.place_is_before(new_words, first + k, first + 16)
    prove if is_set(new_words, first + k) {
      words[k] == word_at(packed, 64 + rank(new_words, first + k))
    }
  }

  words
}

// Returns a row's low bits, each above four ones.
inline fn next_changes(
  page: [u8],
  partial_words: Plane,
  pair: Int,
  half: Int,
  edit end: Int,
  packed: ProofOnly<List<u8>>,
) -> Row {
  require page.size == page_size, 0 <= pair < pairs_per_page, 0 <= half < 2
  spec first = 16 * (2 * pair + half)

  proved require partial_words == partial_in(packed), is_replayed(packed, page, first)
  proved require end == 4 * low_bits_place(packed, first)
  claim end == 4 * low_bits_place(packed, first + 16)
  claim every k in 0..16 { result[k] == widened(low_bits_at(packed, first + k)) }

  proof planes.mask_of_16(partial_words, 4 * pair + 2 * half)
  proof planes.rank_grows(partial_words, first + 16, 1024)
  end += 4 * partial_words.load_le16(4 * pair + 2 * half).count_ones()
  changes = spread_words(load_row(page, end - row_size), partial_words, pair, half, 0xf)
  prove every k in 0..16 { changes[k] == widened(low_bits_at(packed, first + k)) } by {
    planes.rank_grows(partial_words, first, first + k)
    prove if is_set(partial_words, first + k) {
      changes[k] == word_at(page, low_bits_place(packed, first + k))
    }
  }

  changes
}

inline fn restore_row(
  matches: u16,
  if_new: Row,
  changes: Row,
  row_links: Links,
  edit dictionary: Row,
  place: ProofOnly<Place>,
) -> Row {
  spec first = 16 * place.row

  proved require place.has(matches, if_new, changes, row_links, dictionary)
  claim every k in 0..16 { result[k] == unpacked_word(place.packed, first + k) }
  claim is_dictionary(place.packed, dictionary, first + 16)

  // This is right for each word but those that matched an earlier word of the same row.
  bases = blend(matches, pick(dictionary, row_links.positions), if_new)
  starts = row_of(k => bases[k] ^ (changes[k] >> 4))

  spec answers = range_list(0, 16).map(k => unpacked_word(place.packed, first + k))
  prove every k in 0..16 {
    if is_chained(matches, row_links.found, k) {
      has_parent(answers, row_links.found, changes, k)
    } else {
      starts[k] == answers[k]
    }
  } by {
    word_follows_its_link(place, matches, if_new, changes, row_links, dictionary, k)
  }

  chains = resolve_chains(matches, row_links.found, changes, proof_only(answers))
  firsts = pick(starts, chains)
  words = row_of(k => firsts[k] ^ (chains[k] >> 4))
  prove every k in 0..16 { words[k] == answers[k] }

  dictionary = follow(row_links.left, words, dictionary)
  prove every p in 0..16 {
    dictionary[p] == unpacking_entry(place.packed, first + 16, p)
  } by {
    link_names_entry(place.packed, place.positions, place.row, 16, p)
  }

  words
}

// A word that matched an earlier one of its row is part of a chain. For each word, this returns the
// lane where its chain starts, and above those four bits, the XOR of every change since then.
inline fn resolve_chains(
  matches: u16,
  found: Row,
  changes: Row,
  words: ProofOnly<List<u32>>,
) -> Row {
  proved require words.size == 16 and every k in 0..16 {
    if is_chained(matches, found, k) { has_parent(words, found, changes, k) }
  }

  claim every k in 0..16 {
    not is_chained(matches, found, lane_of(result[k])) and leads_to(words, k, result[k])
  }

  // XORing a link with the four ones below a change turns it into a lane.
  var chains = row_of(k => {
    has_link = ((matches >> k) & 1 != 0) & (found[k] < words_per_row)
    if has_link { changes[k] ^ found[k] } else { own_lanes[k] }
  })

  prove every k in 0..16 { reaches(words, matches, found, k, chains[k], 1) } by {
    first_step(words, matches, found, changes, k, chains[k])
  }

  // Each round doubles how far back a word reaches, and a chain has at most 15 steps.
  for round in 0..4 {
    invariant every k in 0..16 { reaches(words, matches, found, k, chains[k], 1 << round) }

    spec before = chains
    further = pick(chains, chains)
    chains = row_of(k => (chains[k] & ~0xf) ^ further[k])
    prove every k in 0..16 {
      reaches(words, matches, found, k, chains[k], 2 * (1 << round))
    } by {
      two_steps(words, matches, found, k, before[k], before[lane_of(before[k])], 1 << round)
    }
  }

  chains
}

const own_lanes: Row = row_of(k => u32(k))
