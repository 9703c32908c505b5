// The store as a caller sees it, in the cases that its owner gave.

import pagepress { Refused, Store, compress }
import ./pages {
  barely_packable_page, blank_heap, blank_page, heap_of, noise_heap, noise_page, pointer_heap,
  pointer_page, striped_heap,
}

fn small_store() -> Store { Store(64 << 10) }

// Has noise k under each k from 0 to 13, which leaves no room free.
fn full_store() -> Store {
  var store = small_store()
  for k in 0..=13 { store.suspend(u32(k), noise_page(k)) }
  store
}

fn numbers_from(first: u32, last: u32) -> List<u32> {
  List.filled_by(last - first + 1, i => first + u32(i))
}

fn buffer_of(size: Size) -> List<u8> { List.filled(size, u8(0xa5)) }

fn expect_back(edit store: Store, number: u32, heap: [u8]) {
  var buffer = buffer_of(heap.size)
  store.resume(number, edit buffer)
  expect buffer == heap
}

fn expect_page(store: Store, number: u32, page_number: Int, expected: [u8]) {
  var page = buffer_of(4096)
  store.read_page(number, page_number, edit page)
  expect page == expected
}

fn expect_no_page(store: Store, number: u32, page_number: Int) {
  var page = buffer_of(4096)
  expect store.read_page(number, page_number, edit page) fails :no_such_page
  expect page == buffer_of(4096)
}

test "the cases' pages have the sizes that they assume" {
  expect compress(pointer_page(0)).size == 2061 and compress(noise_page(15)).size == 4097
}

test "an application is suspended, read and resumed" {
  var store = small_store(), page = buffer_of(4096)
  empty_room = store.free_room()
  heap = blank_page() + pointer_page(0) + noise_page(0)
  quoted = Store.cost_of(heap)
  store.suspend(7, heap)
  expect store.page_count(7) == 3 and store.cost(7) == quoted and 6159 <= quoted <= 7379
  expect store.free_room() == empty_room - quoted

  store.read_page(7, 1, edit page)
  expect page == pointer_page(0)
  expect store.read_page(7, 3, edit page) fails :no_such_page

  expect_back(edit store, 7, heap)
  expect store.numbers().is_empty() and store.free_room() == empty_room
  var buffer = buffer_of(heap.size)
  expect store.resume(7, edit buffer) fails :not_there
}

test "the room of the heap that's replaced counts as free" {
  var store = small_store()
  store.suspend(1, noise_heap(0, 7))
  expected = Store.cost_of(noise_heap(8, 15)) - store.free_room()
  expect store.suspend(2, noise_heap(8, 15)) fails :no_room(lacking) and lacking == expected

  store.suspend(1, noise_heap(8, 15))
  store.suspend(1, noise_heap(0, 13))
  expect_back(edit store, 1, noise_heap(0, 13))
}

test "a replacement that doesn't fit leaves the old heap" {
  var store = small_store()
  store.suspend(1, noise_heap(0, 7))
  store.suspend(2, blank_page())
  room = store.free_room()
  expected = Store.cost_of(noise_heap(0, 15)) - room - store.cost(1)
  expect store.suspend(1, noise_heap(0, 15)) fails :no_room(lacking) and lacking == expected
  expect store.numbers() == [1, 2] and store.free_room() == room
  expect_back(edit store, 1, noise_heap(0, 7))
}

test "scattered room is as good as any" {
  var store = small_store(), count = u32(0)
  empty_room = store.free_room()
  loop {
    store.suspend(count, noise_page(0)) catch :no_room(_) { break }
    count += 1
  }

  expect count == empty_room / Store.cost_of(noise_page(0)) and count >= 12
  for number in 0..count by 2 { store.discard(number) }
  store.suspend(100, noise_heap(1, 4))
  expect_back(edit store, 100, noise_heap(1, 4))
  for number in 1..count by 2 { expect_back(edit store, number, noise_page(0)) }
  expect store.free_room() == empty_room
}

test "replacing makes an application the newest, and reading doesn't move it" {
  var store = small_store(), page = buffer_of(4096)
  for number in [5, 0, u32.max_value(), 9] { store.suspend(number, pointer_page(0)) }
  store.read_page(5, 0, edit page)
  store.suspend(0, blank_page() + blank_page())
  store.discard(9)
  expect store.numbers() == [5, 4_294_967_295, 0]
  expect store.discard(9) fails :not_there
}

test "a refusal gives the first reason that applies, and changes nothing" {
  var store = small_store(), buffer = buffer_of(12_288)
  heap = pointer_page(0) + pointer_page(0)
  store.suspend(3, heap)
  for size in [0, 4095, 4097] {
    expect store.suspend(3, buffer[..size]) fails :wrong_size
    expect Store.cost_of(buffer[..size]) fails :wrong_size
  }

  expect store.suspend(3, noise_heap(0, 20) + [0]) fails :wrong_size
  expect store.resume(3, edit buffer[..4096]) fails :wrong_size
  expect store.resume(3, edit buffer) fails :wrong_size
  expect store.read_page(3, 0, edit buffer[..4095]) fails :wrong_size
  expect store.read_page(3, 0, edit buffer[..8192]) fails :wrong_size
  for page_number in [2, -1, 1 << 32, Int.min_value(), Int.max_value()] {
    expect store.read_page(3, page_number, edit buffer[..4095]) fails :no_such_page
  }

  expect store.resume(4, edit buffer[..1]) fails :not_there
  expect store.read_page(4, -1, edit buffer[..1]) fails :not_there
  expect store.page_count(4) fails :not_there
  expect store.cost(4) fails :not_there
  expect buffer == buffer_of(12_288)
  expect_back(edit store, 3, heap)
}

test "10,000 blank pages fit in 64 KiB" {
  var store = small_store()
  heap = List.filled(40_960_000, u8(0))
  expect 10_000 <= Store.cost_of(heap) <= 51_324
  store.suspend(1, heap)
  expect_back(edit store, 1, heap)
}

// test/reads.sh has the cases with 65,536 pages.
test "every page of a heap can be read, and none beyond it" {
  var store = Store(64 << 20)
  page_counts = [1, 2, 255, 256, 257, 1000, 3000]
  heap = striped_heap(3000)
  for count in page_counts { store.suspend(u32(count), heap[..count * 4096]) }

  for count in page_counts {
    for k in 0..count { expect_page(store, u32(count), k, heap.chunk(k, 4096)) }
    expect_no_page(store, u32(count), -1)
    expect_no_page(store, u32(count), count)
  }
}

test "every page of a scattered heap can be read" {
  var store = Store(64 << 20), count = u32(0)
  page = blank_page()
  loop {
    store.suspend(count, page) catch :no_room(_) { break }
    count += 1
  }

  expect count == 129_055
  for number in 0..count by 2 { store.discard(number) }
  heap = striped_heap(3000)
  store.suspend(200_000, heap)
  for k in reverse 0..3000 { expect_page(store, 200_000, k, heap.chunk(k, 4096)) }

  store.discard(200_000)
  for number in 1..count by 2 { store.discard(number) }
  expect store.free_room() == 66_076_416
}

test "a page is read from the heap that was suspended last" {
  var store = Store(64 << 20)
  store.suspend(1, pointer_heap(3000))
  expect_page(store, 1, 2999, pointer_page(2999))

  store.suspend(1, striped_heap(1000))
  expect_page(store, 1, 998, noise_page(998))
  expect_page(store, 1, 999, blank_page())
  expect_no_page(store, 1, 2999)
}

test "heaps of 256 pages have the costs that the owner gave" {
  expect Store.cost_of(blank_heap(256)) == 1024
  expect Store.cost_of(pointer_heap(256)) == 528_384
  expect Store.cost_of(striped_heap(256)) == 524_288
}

// test/store.sh makes the store of 1 GiB.
test "a store's size is from 0 to 1 GiB" {
  var store = Store(0)
  expect store.free_room() == 0 and store.numbers().is_empty()
  cost = Store.cost_of(blank_page())
  expect store.suspend(1, blank_page()) fails :no_room(lacking) and lacking == cost
  expect Store(each(-1, (1 << 30) + 1, Int.min_value(), Int.max_value())) fails :bad_store_size
}

test "making room discards nothing if the heap fits anyway" {
  var store = small_store()
  store.suspend(1, pointer_page(0))
  expect store.suspend_making_room(2, pointer_page(0)) == 0
  expect store.numbers() == [1, 2] and store.free_room() == 59_392
}

test "making room discards the oldest, where suspending is refused" {
  var store = full_store(), page = buffer_of(4096)
  expect store.suspend(20, noise_page(20)) fails :no_room(4608)
  expect store.suspend_making_room(20, noise_page(20)) == 1
  expect store.numbers() == numbers_from(1, 13) + [20] and store.free_room() == 0
  expect store.resume(0, edit page) fails :not_there
}

test "making room leaves the rest to come back, and loses no room" {
  var store = full_store()
  expect Store.cost_of(noise_heap(20, 23)) == 16_896
  expect store.suspend_making_room(20, noise_heap(20, 23)) == 4
  expect store.numbers() == numbers_from(4, 13) + [20] and store.free_room() == 1536
  for k in 4..=13 { expect_back(edit store, u32(k), noise_page(k)) }
  expect_back(edit store, 20, noise_heap(20, 23))
  expect store.free_room() == 64_512
}

test "making room goes by when each was last suspended, and not when it was read" {
  var store = full_store(), page = buffer_of(4096)
  store.read_page(0, 0, edit page)
  store.suspend(1, noise_page(1))
  expect store.suspend_making_room(20, noise_heap(20, 21)) == 2 and store.free_room() == 512
  expect store.suspend_making_room(21, blank_page()) == 0
  expect store.numbers() == numbers_from(3, 13) + [1, 20, 21] and store.free_room() == 0
}

test "making room doesn't count the heap that it replaces" {
  var store = full_store()
  expect Store.cost_of(noise_heap(20, 22)) == 12_800
  expect store.suspend_making_room(0, noise_heap(20, 22)) == 2
  expect store.numbers() == numbers_from(3, 13) + [0] and store.free_room() == 1024
  expect_back(edit store, 0, noise_heap(20, 22))
}

test "making room has the replaced heap's room from the start, however new that is" {
  var store = full_store()
  expect store.suspend_making_room(13, noise_page(20)) == 0
  expect store.suspend_making_room(13, noise_heap(20, 21)) == 1
  expect store.numbers() == numbers_from(1, 13) and store.free_room() == 512
  expect_back(edit store, 13, noise_heap(20, 21))
}

test "making room discards in order, whatever the sizes" {
  var store = small_store()
  store.suspend(1, blank_page())
  store.suspend(2, blank_page())
  store.suspend(3, noise_heap(0, 7))
  store.suspend(4, noise_heap(8, 13))
  expect store.free_room() == 5120
  expect store.suspend_making_room(5, noise_heap(20, 21)) == 3
  expect store.numbers() == [4, 5] and store.free_room() == 30_720
}

test "making room can discard every application" {
  var store = full_store()
  expect Store.cost_of(noise_heap(20, 34)) == 61_952
  expect store.suspend_making_room(20, noise_heap(20, 34)) == 14
  expect store.numbers() == [20] and store.free_room() == 2560
}

test "making room refuses a heap of the wrong size" {
  var store = small_store()
  expect store.suspend_making_room(1, buffer_of(each(0, 4095, 4097))) fails :wrong_size
}

test "making room discards nothing when it's refused" {
  var store = full_store()
  number = each(u32(0), 13, 20)

  // This is more than the empty store's 64,512, so no discarding would help.
  expect Store.cost_of(noise_heap(20, 35)) == 66_048
  expect store.suspend_making_room(number, noise_heap(20, 35)) fails :no_room(1536)
  expect store.suspend_making_room(number, noise_heap(20, 35) + [0]) fails :wrong_size
  expect store.numbers() == numbers_from(0, 13) and store.free_room() == 0
  for k in 0..=13 { expect_back(edit store, u32(k), noise_page(k)) }
}

test "making room can use a store's last block, and no more" {
  var exact = Store(18 * 260), smaller = Store(18 * 260 - 1)
  exact.suspend(1, blank_page())
  expect exact.suspend_making_room(2, noise_page(0)) == 1 and exact.free_room() == 0
  expect smaller.suspend_making_room(2, noise_page(0)) fails :no_room(256)

  var roomless = Store(0)
  expect roomless.suspend_making_room(1, blank_page()) fails :no_room(512)
}

test "a store of two blocks holds 85 blank pages, and refuses one more" {
  var store = Store(520)
  expect store.free_room() == 512
  store.suspend(1, blank_heap(85))
  expect store.free_room() == 0

  expect store.suspend(1, blank_heap(86)) fails :no_room(256)
  expect store.suspend_making_room(2, blank_heap(86)) fails :no_room(256)
  expect store.page_count(1) == 85
  expect_page(store, 1, 84, blank_page())
}

test "the largest packed page is told from a stored one" {
  packed = barely_packable_page(4)
  stored = barely_packable_page(5)
  expect compress(packed).size == 4095 and compress(stored).size == 4097

  var store = small_store()
  heap = heap_of(9, k => [packed, stored, blank_page()][k % 3])
  expect Store.cost_of(heap) == 25_088
  store.suspend(1, heap)
  for k in 0..9 { expect_page(store, 1, k, heap.chunk(k, 4096)) }
  expect_back(edit store, 1, heap)
  expect store.free_room() == 64_512
}

test "making room gives a heap the blocks of many small applications" {
  var store = small_store()
  for number in numbers_from(0, 125) { store.suspend(number, blank_page()) }
  expect store.free_room() == 0

  expect store.suspend_making_room(200, pointer_heap(17)) == 69
  expect store.numbers() == numbers_from(69, 125) + [200] and store.free_room() == 0
  for k in 0..17 { expect_page(store, 200, k, pointer_page(k)) }
}

test "a copy of a store is independent of it" {
  var original = small_store()
  original.suspend(1, pointer_page(0))
  var copied = copy original
  copied.discard(1)
  copied.suspend(2, blank_page())
  expect copied.numbers() == [2] and copied.free_room() == 64_000
  expect original.numbers() == [1] and original.free_room() == 61_952
  expect_page(original, 1, 0, pointer_page(0))
}

test "a refusal says what's wrong" {
  expect "{Refused.bad_store_size}" == "a store's size has to be from 0 to 1 GiB"
  expect "{Refused.not_there}" == "no application is suspended under that number"
  expect "{Refused.no_such_page}" == "the application has no such page"
  expect "{Refused.wrong_size}" == "the heap or the buffer is the wrong size"
  expect "{Refused.no_room(512)}" == "the store lacks 512 bytes of room"
}
