// Works out what the dictionary would do with a row of 16 words, without going a word at a time.
//
// A word finds the last word before it that had the same position, or else the entry that was there
// when the row began. That depends only on the positions. So take the 16 entries and then the row's
// 16 words as one list, and give each position a 32-bit mask of the items that use it. What a word
// finds is then the highest bit below its own in its position's mask, and what's left in the
// dictionary is each mask's highest bit. A *link* names such an item by the zeros above its bit.

part proofs/links

import masks
import ./format { blocks_per_page, words_per_block, words_per_page }
import ./model { is_set }
import ./planes { Plane, blank_plane, put_block }
import ./rows { Row, load_bytes, pick, pick_from_two, row_of, words_per_row }

pub const pairs_per_page = words_per_page / (2 * words_per_row)

// Each word's position, both as a byte and as four planes, one for each of its bits. A word that
// isn't in `used` has the tag zero, so it leaves the dictionary alone whatever its position says.
pub data Positions {
  bytes: [u8; words_per_page] = [0; words_per_page],
  planes: [Plane; 4] = [blank_plane; 4],
  used: Plane = blank_plane,
}

pub spec fn Positions.position(self, i: Int) -> Int { Int(model.byte_at(@bytes, i) & 15) }

pub spec fn Positions.uses(self, i: Int, position: Int) -> Bool {
  is_set(@used, i) and @position(i) == position
}

pub spec fn Positions.has_planes(self) -> Bool {
  every bit in 0..4 { has_plane(@bytes, bit, @planes[bit], words_per_page) }
}

// Sets the planes from the bytes.
pub inline fn Positions.fill_planes(edit self) {
  claim @has_planes() and @bytes == old @bytes and @used == old @used

  for block in 0..blocks_per_page {
    invariant every bit in 0..4 {
      has_plane(@bytes, bit, @planes[bit], words_per_block * block)
    }

    positions = load_bytes(@bytes, words_per_block * block)
    for bit in 0..4 {
      invariant every b in 0..4 {
        has_plane(@bytes, b, @planes[b], words_per_block * (block + Int(b < bit)))
      }

      mask = masks.bitmask_x64(k => positions[k] & (u8(1) << bit) != 0)

      put_block(edit @planes[bit], block, mask)
    }
  }
}

// Links 0 to 15 name a row's words, from the last. Links 16 to 31 name the entries of the
// dictionary as it was before the row.
pub data Links {
  positions: Row,  // For each word, its position.
  found: Row,      // For each word, what it finds at its position.
  left: Row,       // For each position, what's there after the row.
}

// What's at a position after the first k words of a row.
pub spec fn Positions.link_at(self, row: Int, k: Int, position: Int) -> Int {
  decreases max(k, 0)
  claim result == 16 + position or 16 - k <= result < 16

  if k <= 0 { return 16 + position }
  if @uses(16 * row + k - 1, position) { 16 - k } else { @link_at(row, k - 1, position) }
}

pub spec fn Positions.has_links(self, row: Int, links: Links) -> Bool {
  every k in 0..16 {
    links.positions[k] == @bytes.get(16 * row + k)
      and links.found[k] == @link_at(row, k, @position(16 * row + k))
      and links.left[k] == @link_at(row, 16, k)
  }
}

// Returns the word or entry that each link names.
pub inline fn follow(links: Row, words: Row, dictionary: Row) -> Row {
  claim every k in 0..16 {
    if links[k] < 16 { result[k] == words[15 - Int(links[k])] }
  }

  claim every k in 0..16 {
    if 16 <= links[k] < 32 { result[k] == dictionary[Int(links[k]) - 16] }
  }

  pick_from_two(row_of(k => words[words_per_row - 1 - k]), dictionary, links)
}

pub spec fn Positions.has_users(self, pair: Int, users: Row) -> Bool {
  every p in 0..16 {
    every k in 0..32 { has_bit(users[p], k) == @uses(32 * pair + k, p) }
  }
}

// Returns, for each position, a mask of the 32 words in a pair of rows that use it. Call it from a
// `while`, since a `for` over the pairs would be unrolled into 32 copies.
pub inline fn Positions.users(self, pair: Int) -> Row {
  require 0 <= pair < pairs_per_page
  proved require @has_planes()
  claim @has_users(pair, result)

  used = @used.load_le32(4 * pair)
  var users = row_of(_ => used)
  for bit in 0..4 {
    invariant every p in 0..16 { users[p] == @agreeing(pair, p, bit) }

    plane = @planes[bit].load_le32(4 * pair)
    flip = flips[bit]
    users = row_of(p => users[p] & (plane ^ flip[p]))
  }

  prove every p in 0..16 {
    every k in 0..32 { has_bit(users[p], k) == @uses(32 * pair + k, p) }
  } by {
    all_bits_agree(self, pair, p, k)
  }

  users
}

// Returns the links of a pair's first or second row.
pub inline fn Positions.links(self, users: Row, pair: Int, half: Int) -> Links {
  require 0 <= pair < pairs_per_page, 0 <= half < 2
  proved require @has_users(pair, users)
  claim @has_links(2 * pair + half, result)

  row = 2 * pair + half
  var positions = [u32(0); words_per_row]
  for k in 0..words_per_row { positions[k] = @bytes[words_per_row * row + k] }
  in_row = row_of(p => if half == 0 { users[p] <<% 16 } else { users[p] & 0xffff_0000 })

  // No mask is zero, since each has its own entry's bit.
  items = row_of(p => in_row[p] | entry_bits[p])
  prove every p in 0..16 { @has_items(row, p, items[p]) } by {
    items_of_half(self, pair, half, p, users[p])
  }

  same_position = pick(items, positions)
  found = row_of(k => u32((same_position[k] & earlier_bits[k]).leading_zeros()))
  left = row_of(p => u32(items[p].leading_zeros()))
  prove every k in 0..16 { found[k] == @link_at(row, k, @position(16 * row + k)) } by {
    prove earlier_bits[k] == u32.max_value() >> (16 - k)
    highest_bit_is_link(self, row, k, @position(16 * row + k), same_position[k])
  }

  Links { positions, found, left }
}

const entry_bits: Row = row_of(p => u32(1) << (15 - p))
const earlier_bits: Row = row_of(k => (u32(1) << (16 + k)) - 1)

// XORing a plane with these leaves a one for each word that agrees with position p in that bit.
const flips: [Row; 4] = [flips_for(0), flips_for(1), flips_for(2), flips_for(3)]

fn flips_for(bit: Int) -> Row {
  require 0 <= bit < 4

  row_of(p => if (p >> bit) & 1 == 1 { 0 } else { u32.max_value() })
}
