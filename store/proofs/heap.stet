part of heap

// Where page i starts among a chain's bytes.
spec fn start_of(heap: [u8], i: Int) -> Int { compressed_total(heap, i) + 2 * i }

pub spec fn size_when_stored(heap: [u8]) -> Int { start_of(heap, heap.size / 4096) }

spec fn is_page_at(bytes: [u8], at: Int, page: [u8]) -> Bool {
  opaque

  claim if result {
    page.size == 4096 and 0 <= at and at + 2 + compressed_size(page) <= bytes.size
  }

  size = compressed_size(page)
  page.size == 4096
    and 0 <= at
    and at + 2 + size <= bytes.size
    and bytes[at] + 256 * bytes[at + 1] == size
    and is_compressed(page, bytes[at + 2..at + 2 + size])
}

spec fn holds_first(bytes: [u8], heap: [u8], count: Int) -> Bool {
  bytes.size == start_of(heap, count)
    and every i in 0..count { is_page_at(bytes, start_of(heap, i), page_of(heap, i)) }
}

// Whether a chain with these bytes holds the heap.
pub spec fn holds(bytes: [u8], heap: [u8]) -> Bool {
  opaque

  claim if result { bytes.size == size_when_stored(heap) }

  holds_first(bytes, heap, heap.size / 4096)
}

spec fn is_one_page_more(bytes: [u8], earlier: [u8], page: [u8]) -> Bool {
  bytes.size == earlier.size + 2 + compressed_size(page)
    and bytes[..earlier.size] == earlier
    and is_page_at(bytes, earlier.size, page)
}

proof fn has_its_size(page: [u8], bytes: [u8]) {
  require page.size == 4096, is_compressed(page, bytes)
  claim bytes.size == compressed_size(page) and codec.is_one_page(bytes)
}

proof fn starts_rise(heap: [u8], i: Int, j: Int) {
  require 0 <= i <= j
  decreases j
  claim start_of(heap, i) <= start_of(heap, j)

  if i < j { starts_rise(heap, i, j - 1) }
}

proof fn adds_one_page(earlier: [u8], added: [u8], page: [u8]) {
  require page.size == 4096, added.size == 2 + compressed_size(page)
  require added[0] + 256 * added[1] == compressed_size(page), is_compressed(page, added[2..])
  claim is_one_page_more(earlier + added, earlier, page)
}

proof fn holds_one_more(earlier: [u8], bytes: [u8], heap: [u8], count: Int) {
  require count >= 0, holds_first(earlier, heap, count)
  require is_one_page_more(bytes, earlier, page_of(heap, count))
  claim holds_first(bytes, heap, count + 1)
}
