// Reading a suspended application's pages. test/reads.sh has the cases with 65,536 pages.

import pagepress { Store, compress }
import ./filling { fill_with }
import ./pages {
  barely_packable_page, blank_page, heap_of, noise_page, pointer_heap, pointer_page, striped_heap,
}
import ./store_helpers { expect_back, expect_no_page, expect_page, small_store }

test "every page of a heap can be read, and none beyond it" {
  var store = Store(64 << 20)
  page_counts = [1, 2, 255, 256, 257, 1000, 3000]
  heap = striped_heap(3000)
  for count in page_counts { store.suspend(u32(count), heap[..count * 4096]) }

  for count in page_counts {
    for k in 0..count { expect_page(store, u32(count), k, heap.chunk(k, 4096)) }
    expect_no_page(store, u32(count), -1)
    expect_no_page(store, u32(count), count)
  }
}

test "every page of a scattered heap can be read" {
  var store = Store(64 << 20)
  count = u32(fill_with(edit store, blank_page()))
  expect count == 129_055
  for number in 0..count by 2 { store.discard(number) }
  heap = striped_heap(3000)
  store.suspend(200_000, heap)
  for k in reverse 0..3000 { expect_page(store, 200_000, k, heap.chunk(k, 4096)) }

  store.discard(200_000)
  for number in 1..count by 2 { store.discard(number) }
  expect store.free_room() == 66_076_416
}

test "a page is read from the heap that was suspended last" {
  var store = Store(64 << 20)
  store.suspend(1, pointer_heap(3000))
  expect_page(store, 1, 2999, pointer_page(2999))

  store.suspend(1, striped_heap(1000))
  expect_page(store, 1, 998, noise_page(998))
  expect_page(store, 1, 999, blank_page())
  expect_no_page(store, 1, 2999)
}

test "the largest packed page is told from a stored one" {
  packed = barely_packable_page(4)
  stored = barely_packable_page(5)
  expect compress(packed).size == 4095 and compress(stored).size == 4097

  var store = small_store()
  heap = heap_of(9, k => [packed, stored, blank_page()][k % 3])
  expect Store.cost_of(heap) == 25_088
  store.suspend(1, heap)
  for k in 0..9 { expect_page(store, 1, k, heap.chunk(k, 4096)) }
  expect_back(edit store, 1, heap)
  expect store.free_room() == 64_512
}

test "replacing makes an application the newest, and reading doesn't move it" {
  var store = small_store()
  for number in [5, 0, u32.max_value(), 9] { store.suspend(number, pointer_page(0)) }
  expect_page(store, 5, 0, pointer_page(0))
  store.suspend(0, blank_page() + blank_page())
  store.discard(9)
  expect store.numbers() == [5, 4_294_967_295, 0]
  expect store.discard(9) fails :not_there
}
