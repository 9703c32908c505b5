// Moves the items that a plane selects together. Each byte of the plane looks up a shuffle for its
// eight items, and all eight are stored, so that the next group overwrites those that weren't
// selected.

import ./format { Plane, page_size, plane_size, tags_size, words_per_page }
import ./rows { pick, pick_bytes, row_size, store_bytes }
import ./shorts { Shorts }

// `output` is the place for the tags and then exactly the selected words. This goes backward, so
// that what it stores beyond the words lands in the tags' place.
pub inline fn squeeze_words(page: [u8], selected: Plane, edit output: [u8]) {
  require page.size == page_size

  var end = output.size, first = plane_size
  while end > tags_size {
    // No claim needs this, but it keeps guards out of the loop.
    invariant end <= output.size and first <= plane_size
    decreases first

    first -= 4
    bytes = page[32 * first..32 * (first + 4)]
    for group in reverse 0..4 {
      mask = selected[first + group]
      var words = [u32(0); 8], order = [u32(0); 8]
      for k in 0..8 { words[k] = bytes.load_le32(32 * group + 4 * k) }
      for k in 0..8 { order[k] = to_back[8 * Int(mask) + k] }

      moved = pick(words, order)
      for k in 0..8 { output.store_le32(end - 32 + 4 * k, moved[k]) }
      end -= 4 * mask.count_ones()
    }
  }
}

// Keeps those of the first 8 * `group_count` numbers that are selected, and puts a row of zeros
// after them. It returns how many it kept.
pub inline fn squeeze_shorts(edit numbers: Shorts, selected: Plane, group_count: Size) -> Size {
  require group_count <= plane_size

  var count = 0
  for group in 0..group_count {
    // The stores never get ahead of the loads, so they need no guard.
    invariant 0 <= count <= 8 * group

    mask = selected[group]
    var bytes = [u8(0); 16], order = [u8(0); 16]
    for k in 0..16 { bytes[k] = numbers[16 * group + k] }
    for k in 0..16 { order[k] = to_front[16 * Int(mask) + k] }
    store_bytes(edit numbers, 2 * count, pick_bytes(bytes, order))
    count += mask.count_ones()
  }

  store_bytes(edit numbers, 2 * count, [u8(0); row_size])
  count
}

// For each mask, eight indexes that end with those of its selected words.
const to_back: [u8; 256 * 8] = word_orders()

// For each mask, 16 indexes that begin with those of its selected numbers' bytes.
const to_front: [u8; 256 * 16] = short_orders()

fn word_orders() -> [u8; 256 * 8] {
  var orders = [u8(0); 256 * 8]
  for mask in 0..256 {
    bits = set_bits(mask)
    for i, bit in bits { orders[8 * (mask + 1) - bits.size + i] = u8(bit) }
  }

  orders
}

fn short_orders() -> [u8; 256 * 16] {
  var orders = [u8(0); 256 * 16]
  for mask in 0..256 {
    for i, bit in set_bits(mask) {
      orders[16 * mask + 2 * i] = u8(2 * bit)
      orders[16 * mask + 2 * i + 1] = u8(2 * bit + 1)
    }
  }

  orders
}

fn set_bits(mask: Int) -> List<Int> { List.filled_by(8, k => k).filter(k => (mask >> k) & 1 == 1) }
