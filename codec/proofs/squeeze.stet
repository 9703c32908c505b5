part of squeeze

spec fn back_place(mask: u8, k: Int) -> Int {
  require 0 <= k < 8

  8 - mask.count_ones() + count_ones(mask, k)
}

// The build looks at each entry of the tables, so nothing has to be proved of how they're made.
const are_tables_right: Bool = check_tables()

fn check_tables() -> Bool {
  claim if result {
    every mask in 0..256 {
      every k in 0..8 { is_entry_right(u8(mask), k) }
    }
  }

  for mask in 0..256 {
    for k in 0..8 {
      if not is_entry_right(u8(mask), k) { return false }
    }
  }

  true
}

fn is_entry_right(mask: u8, k: Int) -> Bool {
  require 0 <= k < 8

  if (mask >> k) & 1 == 0 { return true }
  place = (mask & ((u8(1) << k) - 1)).count_ones()
  to_back.get(8 * Int(mask) + 8 - mask.count_ones() + place) == u8(k)
    and to_front.get(16 * Int(mask) + 2 * place) == u8(2 * k)
    and to_front.get(16 * Int(mask) + 2 * place + 1) == u8(2 * k + 1)
}

proof fn tables_are_right(mask: u8, k: Int) {
  require 0 <= k < 8, has_bit(mask, k)
  claim 0 <= back_place(mask, k) < 8 and to_back[8 * Int(mask) + back_place(mask, k)] == k
  claim to_front[16 * Int(mask) + 2 * count_ones(mask, k)] == 2 * k
  claim to_front[16 * Int(mask) + 2 * count_ones(mask, k) + 1] == 2 * k + 1

  prove are_tables_right
  prove is_entry_right(mask, k)

  planes.ones_below(mask, k)
}

// Whether the selected words from the `first` on are in their places, after the tags.
spec fn has_words_from(page: [u8], selected: [u8], output: [u8], first: Int) -> Bool {
  every i in first..1024 {
    if is_set(selected, i) { word_at(output, 64 + rank(selected, i)) == word_at(page, i) }
  }
}

proof fn group_of_words(
  page: [u8],
  selected: Plane,
  group: Int,
  moved: [u32; 8],
  before: [u8],
  after: [u8],
) {
  spec end = 256 + 4 * rank(selected, 8 * group + 8)

  require page.size == 4096, 0 <= group < 128, end <= after.size
  require has_words_from(page, selected, before, 8 * group + 8)
  require every k in 0..8 {
    if has_bit(selected[group], k) {
      moved.get(back_place(selected[group], k)) == word_at(page, 8 * group + k)
    }
  }

  require only_changes(before, after, end - 32, end)
  require every k in 0..8 { after.load_le32(end - 32 + 4 * k) == moved[k] }

  claim has_words_from(page, selected, after, 8 * group)

  planes.mask_of_8(selected, group)
  prove every i in 8 * group..1024 {
    if is_set(selected, i) { word_at(after, 64 + rank(selected, i)) == word_at(page, i) }
  } by {
    if i < 8 * group + 8 {
      k = i - 8 * group
      planes.mask_counts(selected[group], 8, selected, 8 * group, k)
    } else {
      planes.rank_grows(selected, 8 * group + 8, i)
    }
  }
}

// A store after the numbers that are already in place leaves them there.
proof fn still_squeezed(first: [u8], selected: [u8], before: [u8], after: [u8], count: Int) {
  require is_squeezed(first, selected, before, count)
  require only_changes(before, after, 2 * rank(selected, count), after.size)
  claim is_squeezed(first, selected, after, count)
}
