// The store as a caller sees it, in the cases that its owner gave. Reading and making room have
// files of their own.

import pagepress { Refused, Store, compress }
import ./filling { fill_with }
import ./pages {
  blank_heap, blank_page, noise_heap, noise_page, pointer_heap, pointer_page, striped_heap,
}
import ./store_helpers { buffer_of, expect_back, expect_no_page, expect_page, small_store }

// Suspending and resuming.

test "an application is suspended, read and resumed" {
  var store = small_store()
  heap = blank_page() + pointer_page(0) + noise_page(0)
  expect Store.cost_of(heap) == 6656
  store.suspend(7, heap)
  expect store.page_count(7) == 3 and store.cost(7) == 6656 and store.free_room() == 57_856

  expect_page(store, 7, 1, pointer_page(0))
  expect_no_page(store, 7, 3)

  expect_back(edit store, 7, heap)
  expect store.numbers().is_empty() and store.free_room() == 64_512
  var buffer = buffer_of(heap.size)
  expect store.resume(7, edit buffer) fails :not_there
}

test "the room of the heap that's replaced counts as free" {
  var store = small_store()
  store.suspend(1, noise_heap(0, 7))
  expect Store.cost_of(noise_heap(8, 15)) == 33_280 and store.free_room() == 31_232
  expect store.suspend(2, noise_heap(8, 15)) fails :no_room(2048)

  store.suspend(1, noise_heap(8, 15))
  store.suspend(1, noise_heap(0, 13))
  expect_back(edit store, 1, noise_heap(0, 13))
}

test "a replacement that doesn't fit leaves the old heap" {
  var store = small_store()
  store.suspend(1, noise_heap(0, 7))
  store.suspend(2, blank_page())
  expect store.cost(1) == 33_280 and store.free_room() == 30_720
  expect Store.cost_of(noise_heap(0, 15)) == 66_048
  expect store.suspend(1, noise_heap(0, 15)) fails :no_room(2048)
  expect store.numbers() == [1, 2] and store.free_room() == 30_720
  expect_back(edit store, 1, noise_heap(0, 7))
}

test "a copy of a store is independent of it" {
  var original = small_store()
  original.suspend(1, pointer_page(0))
  var copied = copy original
  copied.discard(1)
  copied.suspend(2, blank_page())
  expect copied.numbers() == [2] and copied.free_room() == 64_000
  expect original.numbers() == [1] and original.free_room() == 61_952
  expect_page(original, 1, 0, pointer_page(0))
}

// Room and cost.

test "the cases' pages have the sizes that they assume" {
  expect compress(pointer_page(0)).size == 2061 and compress(noise_page(15)).size == 4097
}

test "heaps of 256 pages have the costs that the owner gave" {
  expect Store.cost_of(blank_heap(256)) == 1024
  expect Store.cost_of(pointer_heap(256)) == 528_384
  expect Store.cost_of(striped_heap(256)) == 524_288
}

test "10,000 blank pages fit in 64 KiB" {
  var store = small_store()
  heap = List.filled(40_960_000, u8(0))
  expect Store.cost_of(heap) == 30_464
  store.suspend(1, heap)
  expect_back(edit store, 1, heap)
}

test "a store of two blocks holds 85 blank pages, and refuses one more" {
  var store = Store(520)
  expect store.free_room() == 512
  store.suspend(1, blank_heap(85))
  expect store.free_room() == 0

  expect store.suspend(1, blank_heap(86)) fails :no_room(256)
  expect store.suspend_making_room(2, blank_heap(86)) fails :no_room(256)
  expect store.page_count(1) == 85
  expect_page(store, 1, 84, blank_page())
}

test "scattered room is as good as any" {
  var store = small_store()
  count = u32(fill_with(edit store, noise_page(0)))
  expect count == 14
  for number in 0..count by 2 { store.discard(number) }
  store.suspend(100, noise_heap(1, 4))
  expect_back(edit store, 100, noise_heap(1, 4))
  for number in 1..count by 2 { expect_back(edit store, number, noise_page(0)) }
  expect store.free_room() == 64_512
}

// Refusals.

// test/store.sh makes the store of 1 GiB.
test "a store's size is from 0 to 1 GiB" {
  var store = Store(0)
  expect store.free_room() == 0 and store.numbers().is_empty()
  expect Store.cost_of(blank_page()) == 512
  expect store.suspend(1, blank_page()) fails :no_room(512)
  expect Store(each(-1, (1 << 30) + 1, Int.min_value(), Int.max_value())) fails :bad_store_size
}

test "a refusal gives the first reason that applies, and changes nothing" {
  var store = small_store(), buffer = buffer_of(12_288)
  heap = pointer_page(0) + pointer_page(0)
  store.suspend(3, heap)
  for size in [0, 4095, 4097] {
    expect store.suspend(3, buffer[..size]) fails :wrong_size
    expect Store.cost_of(buffer[..size]) fails :wrong_size
  }

  expect store.suspend(3, noise_heap(0, 20) + [0]) fails :wrong_size
  expect store.resume(3, edit buffer[..4096]) fails :wrong_size
  expect store.resume(3, edit buffer) fails :wrong_size
  expect store.read_page(3, 0, edit buffer[..4095]) fails :wrong_size
  expect store.read_page(3, 0, edit buffer[..8192]) fails :wrong_size
  for page_number in [2, -1, 1 << 32, Int.min_value(), Int.max_value()] {
    expect store.read_page(3, page_number, edit buffer[..4095]) fails :no_such_page
  }

  expect store.resume(4, edit buffer[..1]) fails :not_there
  expect store.read_page(4, -1, edit buffer[..1]) fails :not_there
  expect store.page_count(4) fails :not_there
  expect store.cost(4) fails :not_there
  expect buffer == buffer_of(12_288)
  expect_back(edit store, 3, heap)
}

test "a refusal says what's wrong" {
  expect "{Refused.bad_store_size}" == "a store's size has to be from 0 to 1 GiB"
  expect "{Refused.not_there}" == "no application is suspended under that number"
  expect "{Refused.no_such_page}" == "the application has no such page"
  expect "{Refused.wrong_size}" == "the heap or the buffer is the wrong size"
  expect "{Refused.no_room(512)}" == "the store lacks 512 bytes of room"
}
