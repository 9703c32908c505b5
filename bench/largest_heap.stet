// Fills the largest store to its last block with one heap of noise, first by suspending it and then
// by making room for it.

import pagepress { Store, page_size }
import ../tests/filling { fill_with }
import ../tests/pages { blank_page, noise_word }
import ./timing { check_time }

const page_count = 257_922

fn fill_by_suspending(edit store: Store, heap: [u8]) {
  store.suspend(1, heap)
  if store.free_room() != 0 { panic("the store isn't full") }
  store.suspend(1, heap)  // This fits only in the room of the one that it replaces.

  var page = [u8(0); page_size]
  store.read_page(1, page_count - 1, edit page)
  if page != heap.last_items(page_size) { panic("the last page came back changed") }
}

fn fill_by_making_room(edit store: Store, heap: [u8]) {
  count = fill_with(edit store, blank_page(), step: 2)
  began = Clock.monotonic()
  if store.suspend_making_room(1, heap) != count { panic("all should have been discarded") }
  check_time("making room for it by discarding {count} applications", Clock.monotonic() - began)
}

// Resumes over the heap itself, since another buffer would take 1 GiB more.
fn resume_and_check(edit store: Store, edit heap: [u8], empty_room: Size) {
  heap.fill(0)
  store.resume(1, edit heap)
  for i in 0..heap.size / 4 {
    if heap.load_le32(4 * i) != noise_word(i) { panic("the heap came back changed") }
  }

  if store.free_room() != empty_room { panic("some room was lost") }
}

fn main() {
  var store = Store(1 << 30), heap = List.filled(page_count * page_size, u8(0))
  for i in 0..heap.size / 4 { heap.store_le32(4 * i, noise_word(i)) }
  empty_room = store.free_room()

  fill_by_suspending(edit store, heap)
  resume_and_check(edit store, edit heap, empty_room)
  Console.print("one heap of {page_count} pages filled 1024 MiB, and came back")

  fill_by_making_room(edit store, heap)
  resume_and_check(edit store, edit heap, empty_room)
}
