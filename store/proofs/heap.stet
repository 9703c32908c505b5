part of heap

// Where page i starts among a chain's bytes. The table has a byte for each page, and the size and
// body of each earlier page take one byte more than its compressed size.
spec fn start_of(heap: [u8], i: Int) -> Int { heap.size / 4096 + compressed_total(heap, i) + i }

pub spec fn spec_size_in_chain(heap: [u8]) -> Int { start_of(heap, heap.size / 4096) }

spec fn spec_marker_for(size: Int) -> u8 {
  if size == 1 { 0 } else if size == 4097 { 1 } else { 2 }
}

spec fn is_page_at(bytes: [u8], at: Int, page: [u8]) -> Bool {
  opaque

  claim if result {
    page.size == 4096 and 0 <= at and at + 1 + compressed_size(page) <= bytes.size
  }

  size = compressed_size(page)
  page.size == 4096
    and 0 <= at
    and at + 1 + size <= bytes.size
    and bytes[at] + 256 * bytes[at + 1] == size
    and is_compressed(page, [spec_marker_for(size)] + bytes[at + 2..at + 1 + size])
}

spec fn holds_first(bytes: [u8], heap: [u8], count: Int) -> Bool {
  bytes.size == start_of(heap, count)
    and every i in 0..count { is_page_at(bytes, start_of(heap, i), page_of(heap, i)) }
}

// Whether the table has the bookmarks of the first `count` groups.
spec fn marks_first(bytes: [u8], blocks: [u32], heap: [u8], count: Int) -> Bool {
  8 * count <= bytes.size and every group in 0..count {
    is_bookmark(bytes[8 * group..8 * group + 8], blocks, start_of(heap, 8 * group + 8))
  }
}

// Whether a chain with these bytes and blocks holds the heap.
pub spec fn holds(bytes: [u8], blocks: [u32], heap: [u8]) -> Bool {
  opaque

  claim if result { bytes.size == spec_size_in_chain(heap) }

  page_count = heap.size / 4096
  holds_first(bytes, heap, page_count) and marks_first(bytes, blocks, heap, page_count / 8)
}

spec fn is_one_page_more(bytes: [u8], earlier: [u8], page: [u8]) -> Bool {
  bytes.size == earlier.size + 1 + compressed_size(page)
    and bytes[..earlier.size] == earlier
    and is_page_at(bytes, earlier.size, page)
}

proof fn has_its_size(page: [u8], bytes: [u8]) {
  require page.size == 4096, is_compressed(page, bytes)
  claim bytes.size == compressed_size(page) and codec.is_one_page(bytes)
  claim bytes[0] == spec_marker_for(bytes.size)
}

proof fn starts_rise(heap: [u8], i: Int, j: Int) {
  require 0 <= i <= j
  decreases j
  claim start_of(heap, i) <= start_of(heap, j)

  if i < j { starts_rise(heap, i, j - 1) }
}

proof fn adds_one_page(earlier: [u8], added: [u8], page: [u8], compressed: [u8]) {
  require page.size == 4096, is_compressed(page, compressed), added.size == 1 + compressed.size
  require added[0] + 256 * added[1] == compressed.size, added[2..] == compressed[1..]
  claim is_one_page_more(earlier + added, earlier, page)
}

proof fn holds_one_more(earlier: [u8], bytes: [u8], heap: [u8], count: Int) {
  require count >= 0, holds_first(earlier, heap, count)
  require is_one_page_more(bytes, earlier, page_of(heap, count))
  claim holds_first(bytes, heap, count + 1)
}
