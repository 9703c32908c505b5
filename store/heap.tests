import ../tests/pages { blank_heap, blank_page, mixed_page, random_page, striped_heap }
import ./header { Header }
import ./pool { blocks_for }

fn check_every_run_of_pages(heap: [u8]) {
  // There's room for any pages, since the thorough tests damage the heap for just one of its calls.
  page_count = heap.size / page_size
  var pool = Pool(260 * blocks_for(4099 * page_count))
  head = pool.start_chain(Header { number: 0, page_count: u32(page_count), size: 0 })
  write(edit pool, head, page_count, heap)
  expect pool.capacity() - pool.free_count() == blocks_for(size_in_chain(heap))

  for first in 0..page_count {
    var output = List.filled(heap.size - first * page_size, u8(0xa5))
    read(pool, head, first, edit output, proof_only(heap))
    expect output == heap[first * page_size..]
  }
}

test "a page takes two bytes more than its compressed size" {
  expect size_in_chain(blank_page()) == 3 and size_in_chain(blank_page() + random_page(1)) == 4102
}

test "a heap takes just the blocks that its size calls for, and is read from any page" (seed: Int) {
  check_every_run_of_pages(mixed_page(seed) + blank_page() + random_page(seed) + mixed_page(~seed))
}

test "a page's size can cross from one block to the next" {
  // The table takes 87 bytes, and the blank pages take 168.
  check_every_run_of_pages(blank_heap(84) + random_page(1) + mixed_page(1) + random_page(2))
}

test "a page is found on either side of a group's edge" {
  page_count = each(7, 8, 9, 15, 16, 17)
  check_every_run_of_pages(striped_heap(page_count))
}

test "the table and a group can each end at a block's edge" {
  page_count = each(255, 256, 257, 264)
  check_every_run_of_pages(blank_heap(page_count - 1) + random_page(1))
}
