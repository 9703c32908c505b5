// Moves the items that a plane selects together. Each byte of the plane looks up a shuffle for its
// eight items, and all eight are stored, so that the next group overwrites those that weren't
// selected.

part proofs/squeeze

import ./format { page_size, plane_size, tags_size, words_per_page }
import ./model { is_set, rank, word_at }
import ./planes { Plane }
import ./rows { only_changes, pick, pick_bytes, row_size, store_bytes }
import ./shorts { Shorts, short_at }

// `output` is the place for the tags and then exactly the selected words. This goes backward, so
// that what it stores beyond the words lands in the tags' place.
pub inline fn squeeze_words(page: [u8], selected: Plane, edit output: [u8]) {
  require page.size == page_size
  proved require output.size == tags_size + 4 * rank(selected, words_per_page)
  claim model.has_new_words(page, selected, output[tags_size..])

  var end = output.size, first = plane_size

  // The words never outlast the plane, but a user's `must not panic` needs the test to see that.
  while end > tags_size and first >= 4 {
    // No claim needs this, but it keeps guards out of the loop.
    invariant end <= output.size and first <= plane_size
    invariant first >= 0 and first % 4 == 0 and end == tags_size + 4 * rank(selected, 8 * first)
    decreases first

    first -= 4
    bytes = page[32 * first..32 * (first + 4)]
    for group in reverse 0..4 {
      invariant end == tags_size + 4 * rank(selected, 8 * (first + group))

      mask = selected[first + group]
      moved = to_the_back(bytes[32 * group..32 * group + 32], mask)
      proof planes.mask_of_8(selected, first + group)
      spec before = output
      store_before(edit output, end, moved)
      proof group_of_words(page, selected, first + group, moved, before, output)
      end -= 4 * mask.count_ones()
    }
  }
}

// Returns eight words that end with the selected ones.
inline fn to_the_back(bytes: [u8], mask: u8) -> [u32; 8] {
  require bytes.size == 32
  claim every k in 0..8 {
    if has_bit(mask, k) { result.get(back_place(mask, k)) == bytes.load_le32(4 * k) }
  }

  var words = [u32(0); 8], order = [u32(0); 8]
  for k in 0..8 { words[k] = bytes.load_le32(4 * k) }
  for k in 0..8 { order[k] = to_back[8 * Int(mask) + k] }
  prove every k in 0..8 {
    if has_bit(mask, k) { order.get(back_place(mask, k)) == u32(k) }
  } by {
    tables_are_right(mask, k)
  }

  pick(words, order)
}

inline fn store_before(edit output: [u8], end: Int, words: [u32; 8]) {
  require 32 <= end <= output.size
  claim every k in 0..8 { output.load_le32(end - 32 + 4 * k) == words[k] }
  claim only_changes(old output, output, end - 32, end)

  for k in 0..8 { output.store_le32(end - 32 + 4 * k, words[k]) }
}

// Keeps those of the first 8 * `group_count` numbers that are selected, and puts a row of zeros
// after them. It returns how many it kept.
pub inline fn squeeze_shorts(edit numbers: Shorts, selected: Plane, group_count: Size) -> Size {
  require group_count <= plane_size
  claim result == rank(selected, 8 * group_count)
  claim is_squeezed(old numbers, selected, numbers, 8 * group_count)
  claim every j in result..result + 32 { short_at(numbers, j) == 0 }

  var count = 0
  for group in 0..group_count {
    // The stores never get ahead of the loads, so they need no guard.
    invariant 0 <= count <= 8 * group
    invariant count == rank(selected, 8 * group)
      and only_changes(old numbers, numbers, 0, 16 * group)
    invariant is_squeezed(old numbers, selected, numbers, 8 * group)

    mask = selected[group]
    moved = to_the_front(numbers, group, mask)
    proof planes.mask_of_8(selected, group)
    spec before = numbers
    store_bytes(edit numbers, 2 * count, moved)
    proof still_squeezed(old numbers, selected, before, numbers, 8 * group)
    count += mask.count_ones()
  }

  store_bytes(edit numbers, 2 * count, [u8(0); row_size])
  count
}

// Returns eight numbers that begin with a group's selected ones.
inline fn to_the_front(numbers: Shorts, group: Int, mask: u8) -> [u8; 16] {
  require 0 <= group < plane_size
  claim every k in 0..8 {
    if has_bit(mask, k) {
      short_at(result, count_ones(mask, k)) == short_at(numbers, 8 * group + k)
    }
  }

  // A development build would run a loop a byte at a time, and `copy_from` is quick in any build.
  var bytes = [u8(0); 16], order = [u8(0); 16]
  bytes.copy_from(numbers[16 * group..16 * group + 16])
  order.copy_from(to_front[16 * Int(mask)..16 * Int(mask) + 16])
  moved = pick_bytes(bytes, order)
  prove every k in 0..8 {
    if has_bit(mask, k) {
      short_at(moved, count_ones(mask, k)) == short_at(numbers, 8 * group + k)
    }
  } by {
    tables_are_right(mask, k)
  }

  moved
}

// Whether those of the first `count` numbers that are selected have moved to their places.
pub spec fn is_squeezed(before: [u8], selected: [u8], after: [u8], count: Int) -> Bool {
  every i in 0..count {
    if is_set(selected, i) { short_at(after, rank(selected, i)) == short_at(before, i) }
  }
}

// For each mask, eight indexes that end with those of its selected words.
const to_back: [u8; 256 * 8] = word_orders()

// For each mask, 16 indexes that begin with those of its selected numbers' bytes.
const to_front: [u8; 256 * 16] = short_orders()

fn word_orders() -> [u8; 256 * 8] {
  var orders = [u8(0); 256 * 8]
  for mask in 0..256 {
    bits = set_bits(mask)
    for i, bit in bits { orders[8 * (mask + 1) - bits.size + i] = u8(bit) }
  }

  orders
}

fn short_orders() -> [u8; 256 * 16] {
  var orders = [u8(0); 256 * 16]
  for mask in 0..256 {
    for i, bit in set_bits(mask) {
      orders[16 * mask + 2 * i] = u8(2 * bit)
      orders[16 * mask + 2 * i + 1] = u8(2 * bit + 1)
    }
  }

  orders
}

fn set_bits(mask: Int) -> List<Int> { List.filled_by(8, k => k).filter(k => (mask >> k) & 1 == 1) }
