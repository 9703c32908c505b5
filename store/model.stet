// The store's rules, in words that claims can use. Like codec/model.stet, this is never built, and
// shares no code with the package.

import ../codec/model { is_blank, part_of, size_when_packed }

pub spec fn is_heap(bytes: [u8]) -> Bool { bytes.size > 0 and bytes.size % 4096 == 0 }

pub spec fn page_of(heap: [u8], i: Int) -> [u8] { part_of(heap, 4096 * i, 4096 * (i + 1)) }

// How many bytes `compress` gives for a page.
pub spec fn compressed_size(page: [u8]) -> Int {
  opaque

  claim 1 <= result <= 4097

  if is_blank(page) { return 1 }
  if 1 + size_when_packed(page) < 4096 { 1 + size_when_packed(page) } else { 4097 }
}

// The sum of the compressed sizes of a heap's first `count` pages.
pub spec fn compressed_total(heap: [u8], count: Int) -> Int {
  decreases max(count, 0)
  claim max(count, 0) <= result <= 4097 * max(count, 0)

  if count <= 0 { return 0 }
  compressed_total(heap, count - 1) + compressed_size(page_of(heap, count - 1))
}

// README.md's two formulas.

pub spec fn heap_cost(heap: [u8]) -> Int {
  page_count = heap.size / 4096
  256 + (compressed_total(heap, page_count) + 2 * page_count + 255) / 256 * 256
}

pub spec fn room_in(size: Int) -> Int { size / 260 * 256 }

// What a store holds is a list of these, longest suspended first.
pub spec data Suspended { number: u32, heap: List<u8> }

pub spec fn is_in(held: [Suspended], number: u32) -> Bool { held.any(app => app.number == number) }

// The heap that's suspended under a number, or no bytes if there's none.
pub spec fn heap_in(held: [Suspended], number: u32) -> [u8] {
  at = held.find_where(app => app.number == number) else return []
  held[at].heap
}

pub spec fn all_but(held: [Suspended], number: u32) -> [Suspended] {
  held.filter(app => app.number != number)
}

pub spec fn total_cost(held: [Suspended]) -> Int { held.sum(app => heap_cost(app.heap)) }
