// Works out what the dictionary would do with a row of 16 words, without going a word at a time.
//
// A word finds the last word before it that had the same position, or else the entry that was there
// when the row began. That depends only on the positions. So take the 16 entries and then the row's
// 16 words as one list, and give each position a 32-bit mask of the items that use it. What a word
// finds is then the highest bit below its own in its position's mask, and what's left in the
// dictionary is each mask's highest bit. A *link* names such an item by the zeros above its bit.

import masks
import ./format { Plane, blank_plane, blocks_per_page, words_per_block, words_per_page }
import ./rows { ByteRow, Row, byte_row_of, pick, pick_from_two, row_of, words_per_row }

pub const pairs_per_page = words_per_page / (2 * words_per_row)

// Each word's position, both as a byte and as four planes, one for each of its bits. A word that
// isn't in `used` has the tag zero, so it leaves the dictionary alone whatever its position says.
pub data Positions {
  bytes: [u8; words_per_page] = [0; words_per_page],
  planes: [Plane; 4] = [blank_plane; 4],
  used: Plane = blank_plane,
}

// Sets the planes from the bytes.
pub inline fn Positions.fill_planes(edit self) {
  for block in 0..blocks_per_page {
    positions = byte_row_of(k => @bytes[words_per_block * block + k])
    for bit in 0..4 {
      @planes[bit].store_le64(8 * block, masks.bitmask_x64(k => positions[k] & (u8(1) << bit) != 0))
    }
  }
}

// Links 0 to 15 name a row's words, from the last. Links 16 to 31 name the entries of the
// dictionary as it was before the row.
pub data Links {
  found: Row,  // For each word, what it finds at its position.
  left: Row,   // For each position, what's there after the row.
}

// Returns the word or entry that each link names.
pub inline fn follow(links: Row, words: Row, dictionary: Row) -> Row {
  pick_from_two(row_of(k => words[words_per_row - 1 - k]), dictionary, links)
}

// Calls `visit` for two rows in turn, with each one's number, positions and links. Call it from
// a `while`, since a `for` over the pairs would be unrolled into 32 copies.
pub inline fn Positions.link_pair(self, pair: Int, visit: fn(Int, Row, Links)) {
  require 0 <= pair < pairs_per_page

  users = @users(pair)
  for half in 0..2 {
    row = 2 * pair + half
    positions = row_of(k => @bytes[words_per_row * row + k])
    in_row = row_of(p => if half == 0 { users[p] <<% 16 } else { users[p] & 0xffff_0000 })
    visit(row, positions, link(row_of(p => in_row[p] | entry_bits[p]), positions))
  }
}

// Returns, for each position, a mask of the 32 words in a pair of rows that use it.
inline fn Positions.users(self, pair: Int) -> Row {
  require 0 <= pair < pairs_per_page

  used = @used.load_le32(4 * pair)
  var users = row_of(_ => used)
  for bit in 0..4 {
    plane = @planes[bit].load_le32(4 * pair)
    users = row_of(p => users[p] & (plane ^ flips[bit][p]))
  }

  users
}

inline fn link(users: Row, positions: Row) -> Links {
  // No mask is zero, since each has its own entry's bit.
  same_position = pick(users, positions)
  Links {
    found: row_of(k => u32((same_position[k] & earlier_bits[k]).leading_zeros())),
    left: row_of(p => u32(users[p].leading_zeros())),
  }
}

const entry_bits: Row = row_of(p => u32(1) << (15 - p))
const earlier_bits: Row = row_of(k => (u32(1) << (16 + k)) - 1)

// XORing a plane with these leaves a one for each word that agrees with position p in that bit.
const flips: [Row; 4] = [flips_for(0), flips_for(1), flips_for(2), flips_for(3)]

fn flips_for(bit: Int) -> Row {
  row_of(p => if (p >> bit) & 1 == 1 { 0 } else { u32.max_value() })
}
