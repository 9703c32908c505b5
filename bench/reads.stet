// Times reading every page of a 256 MiB heap, and checks every byte that's read.

import pagepress { Store, page_size }
import random
import ../tests/filling { fill_with }
import ../tests/pages {
  Shares, any_page, blank_heap, blank_page, heap_of, pointer_heap, random_page,
}
import ./timing { check_time, time_limit }

const page_count = 65_536

// Reads the pages of application 1, where the nth read is of page `page_at(n)`.
fn time_reads(job: Str, store: Store, heap: [u8], page_at: fn(Size) -> Int) {
  var page = [u8(0); page_size]
  began = Clock.monotonic()
  for n in 0..page_count {
    page_number = page_at(n)
    page.fill(0xff)
    store.read_page(1, page_number, edit page)
    if page != heap.chunk(page_number, page_size) { panic("a page was read wrongly") }
    if Clock.monotonic() - began > time_limit { break }  // The check below will fail.
  }

  check_time(job, Clock.monotonic() - began)
}

fn read_pointer_heap() {
  heap = pointer_heap(page_count)
  var store = Store(256 << 20)
  store.suspend(1, heap)
  store.suspend(2, blank_heap(1))
  room = store.free_room()

  time_reads("pointers, first to last", store, heap, n => n)
  time_reads("pointers, in strides", store, heap, n => 40_503 * n % page_count)
  if store.numbers() != [1, 2] or store.free_room() != room { panic("reading changed the store") }

  var resumed = List.filled(heap.size, u8(0xff))
  store.resume(1, edit resumed)
  if resumed != heap { panic("the heap came back changed") }
}

fn read_blank_heap() {
  heap = blank_heap(page_count)
  var store = Store(256 << 20)
  store.suspend(1, heap)
  time_reads("blank, last to first", store, heap, n => page_count - 1 - n)
}

fn shuffled(count: Size, edit rng: random.Rng) -> List<Int> {
  var numbers = List.filled_by(count, n => n)
  rng.shuffle(edit numbers)
  numbers
}

// Fills the store with the smallest applications, and discards them in a random order. That leaves
// its free blocks in pairs that are far apart, so following a chain keeps missing the cache.
fn scatter(edit store: Store, edit rng: random.Rng) {
  count = fill_with(edit store, blank_page())
  for number in shuffled(count, edit rng) { store.discard(u32(number)) }
}

// Has as many pages of each kind, in a random order.
fn any_heap(edit rng: random.Rng) -> List<u8> {
  seeds = shuffled(page_count, edit rng)
  heap_of(page_count, k => any_page(seeds[k], Shares { blank: 1, random: 1, pointer: 1, mixed: 1 }))
}

fn read_in_each_order(kind: Str, edit store: Store, heap: [u8], edit rng: random.Rng) {
  store.suspend(1, heap)
  order = shuffled(page_count, edit rng)
  time_reads("{kind}, first to last", store, heap, n => n)
  time_reads("{kind}, last to first", store, heap, n => page_count - 1 - n)
  time_reads("{kind}, shuffled", store, heap, n => order[n])
}

// The limit holds whatever the pages hold, in any order, and however scattered the store is.
fn read_each_kind_of_heap() {
  var store = Store(1 << 30), rng = random.new(1)
  scatter(edit store, edit rng)
  read_in_each_order("scattered blank", edit store, blank_heap(page_count), edit rng)
  read_in_each_order("scattered pointers", edit store, pointer_heap(page_count), edit rng)
  read_in_each_order("scattered random", edit store, heap_of(page_count, random_page), edit rng)
  read_in_each_order("scattered mixture", edit store, any_heap(edit rng), edit rng)
}

fn main() {
  read_each_kind_of_heap()
  read_pointer_heap()
  read_blank_heap()
}
