// Times reading every page of a 256 MiB heap, and checks every byte that's read.

import pagepress { Store, page_size }
import ../tests/numbered { blank_heap, pointer_heap }

const page_count = 65_536
const time_limit = 10s

// Reads the pages of application 1, where the nth read is of page `page_at(n)`.
fn time_reads(job: Str, store: Store, heap: [u8], page_at: fn(Size) -> Int) {
  var page = [u8(0); page_size]
  began = Clock.monotonic()
  for n in 0..page_count {
    page_number = page_at(n)
    page.fill(0xff)
    store.read_page(1, page_number, edit page)
    if page != heap.chunk(page_number, page_size) { panic("a page was read wrongly") }
    if Clock.monotonic() - began > time_limit {
      Console.print("{job}: only {n + 1} pages in {time_limit}")
      panic("reading took too long")
    }
  }

  Console.print("{job}: {(Clock.monotonic() - began).float_seconds().to_fixed(2)} s")
}

fn read_pointer_heap() {
  heap = pointer_heap(page_count)
  var store = Store(256 << 20)
  store.suspend(1, heap)
  store.suspend(2, blank_heap(1))
  room = store.free_room()

  time_reads("pointers, first to last", store, heap, n => n)
  time_reads("pointers, in strides", store, heap, n => 40_503 * n % page_count)
  if store.numbers() != [1, 2] or store.free_room() != room { panic("reading changed the store") }

  var resumed = List.filled(heap.size, u8(0xff))
  store.resume(1, edit resumed)
  if resumed != heap { panic("the heap came back changed") }
}

fn read_blank_heap() {
  heap = blank_heap(page_count)
  var store = Store(256 << 20)
  store.suspend(1, heap)
  time_reads("blank, last to first", store, heap, n => page_count - 1 - n)
}

fn main() {
  read_pointer_heap()
  read_blank_heap()
}
