// The pages and heaps of the owner's cases. A page that isn't blank depends on its number, so a
// read that lands on the wrong one shows.

import ./pages { blank_page, page_of }

// Compresses to 2,061 bytes.
pub fn pointer_page(k: Size) -> List<u8> {
  page_of(List.filled_by(1024, i => u32(0x2000_0000 + 4 * (1024 * k + i + 1))))
}

// Doesn't shrink. Its words only fit for k up to 4,094.
pub fn noise_page(k: Size) -> List<u8> {
  page_of(List.filled_by(1024, i => u32(1024 * (1024 * k + i + 1))))
}

pub fn heap_of(page_count: Size, page_at: fn(Size) -> List<u8>) -> List<u8> {
  var heap = List<u8>()
  for k in 0..page_count { heap.extend(page_at(k)) }
  heap
}

pub fn blank_heap(page_count: Size) -> List<u8> { heap_of(page_count, _ => blank_page()) }

pub fn pointer_heap(page_count: Size) -> List<u8> { heap_of(page_count, pointer_page) }

pub fn mixed_heap(page_count: Size) -> List<u8> {
  heap_of(page_count, k => match k % 3 {
    0 => blank_page()
    1 => pointer_page(k)
    else => noise_page(k)
  })
}
