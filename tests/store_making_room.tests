// Suspending a heap by discarding the longest suspended applications.

import pagepress { Store }
import ./filling { fill_with }
import ./pages { blank_page, noise_heap, noise_page, pointer_heap, pointer_page }
import ./store_helpers { buffer_of, expect_back, expect_page, small_store }

// Has noise k under each k from 0 to 13, which leaves no room free.
fn full_store() -> Store {
  var store = small_store()
  for k in 0..=13 { store.suspend(u32(k), noise_page(k)) }
  store
}

fn numbers_from(first: u32, last: u32) -> List<u32> {
  List.filled_by(last - first + 1, i => first + u32(i))
}

test "making room discards nothing if the heap fits anyway" {
  var store = small_store()
  store.suspend(1, pointer_page(0))
  expect store.suspend_making_room(2, pointer_page(0)) == 0
  expect store.numbers() == [1, 2] and store.free_room() == 59_392
}

test "making room discards the oldest, where suspending is refused" {
  var store = full_store(), page = buffer_of(4096)
  expect store.suspend(20, noise_page(20)) fails :no_room(4608)
  expect store.suspend_making_room(20, noise_page(20)) == 1
  expect store.numbers() == numbers_from(1, 13) + [20] and store.free_room() == 0
  expect store.resume(0, edit page) fails :not_there
}

test "making room leaves the rest to come back, and loses no room" {
  var store = full_store()
  expect Store.cost_of(noise_heap(20, 23)) == 16_896
  expect store.suspend_making_room(20, noise_heap(20, 23)) == 4
  expect store.numbers() == numbers_from(4, 13) + [20] and store.free_room() == 1536
  for k in 4..=13 { expect_back(edit store, u32(k), noise_page(k)) }
  expect_back(edit store, 20, noise_heap(20, 23))
  expect store.free_room() == 64_512
}

test "making room goes by when each was last suspended, and not when it was read" {
  var store = full_store()
  expect_page(store, 0, 0, noise_page(0))
  store.suspend(1, noise_page(1))
  expect store.suspend_making_room(20, noise_heap(20, 21)) == 2 and store.free_room() == 512
  expect store.suspend_making_room(21, blank_page()) == 0
  expect store.numbers() == numbers_from(3, 13) + [1, 20, 21] and store.free_room() == 0
}

test "making room doesn't count the heap that it replaces" {
  var store = full_store()
  expect Store.cost_of(noise_heap(20, 22)) == 12_800
  expect store.suspend_making_room(0, noise_heap(20, 22)) == 2
  expect store.numbers() == numbers_from(3, 13) + [0] and store.free_room() == 1024
  expect_back(edit store, 0, noise_heap(20, 22))
}

test "making room has the replaced heap's room from the start, however new that is" {
  var store = full_store()
  expect store.suspend_making_room(13, noise_page(20)) == 0
  expect store.suspend_making_room(13, noise_heap(20, 21)) == 1
  expect store.numbers() == numbers_from(1, 13) and store.free_room() == 512
  expect_back(edit store, 13, noise_heap(20, 21))
}

test "making room discards in order, whatever the sizes" {
  var store = small_store()
  store.suspend(1, blank_page())
  store.suspend(2, blank_page())
  store.suspend(3, noise_heap(0, 7))
  store.suspend(4, noise_heap(8, 13))
  expect store.free_room() == 5120
  expect store.suspend_making_room(5, noise_heap(20, 21)) == 3
  expect store.numbers() == [4, 5] and store.free_room() == 30_720
}

test "making room gives a heap the blocks of many small applications" {
  var store = small_store()
  expect fill_with(edit store, blank_page()) == 126 and store.free_room() == 0

  expect store.suspend_making_room(200, pointer_heap(17)) == 69
  expect store.numbers() == numbers_from(69, 125) + [200] and store.free_room() == 0
  for k in 0..17 { expect_page(store, 200, k, pointer_page(k)) }
}

test "making room can discard every application" {
  var store = full_store()
  expect Store.cost_of(noise_heap(20, 34)) == 61_952
  expect store.suspend_making_room(20, noise_heap(20, 34)) == 14
  expect store.numbers() == [20] and store.free_room() == 2560
}

test "making room can use a store's last block, and no more" {
  var exact = Store(18 * 260), smaller = Store(18 * 260 - 1)
  exact.suspend(1, blank_page())
  expect exact.suspend_making_room(2, noise_page(0)) == 1 and exact.free_room() == 0
  expect smaller.suspend_making_room(2, noise_page(0)) fails :no_room(256)

  var roomless = Store(0)
  expect roomless.suspend_making_room(1, blank_page()) fails :no_room(512)
}

test "making room refuses a heap of the wrong size" {
  var store = small_store()
  expect store.suspend_making_room(1, buffer_of(each(0, 4095, 4097))) fails :wrong_size
}

test "making room discards nothing when it's refused" {
  var store = full_store()
  number = each(u32(0), 13, 20)

  // This is more than the empty store's 64,512, so no discarding would help.
  expect Store.cost_of(noise_heap(20, 35)) == 66_048
  expect store.suspend_making_room(number, noise_heap(20, 35)) fails :no_room(1536)
  expect store.suspend_making_room(number, noise_heap(20, 35) + [0]) fails :wrong_size
  expect store.numbers() == numbers_from(0, 13) and store.free_room() == 0
  for k in 0..=13 { expect_back(edit store, u32(k), noise_page(k)) }
}
