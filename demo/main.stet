// Counts how many suspended applications fit in a pocket organiser, with and without compression,
// and then switches among them.

import pagepress { Store, page_size }
import random
import ./heaps { App }

const memory_size = 4 << 20
const switch_count = 1000

// The user opens each kind of application in turn, and each one has a heap of its own.
fn heap_of(number: Size) -> List<u8> { heaps.make(App.all[number % App.all.size], number) }

fn count_uncompressed() -> Int {
  var count = 0, used = heap_of(0).size
  while used <= memory_size {
    count += 1
    used += heap_of(count).size
  }

  count
}

fn print_sizes() {
  Console.print("Application      Heap  Compressed")
  for app in App.all {
    heap = heaps.make(app, Int(app))
    size = heap.chunks(page_size).map(page => pagepress.compress(page).size).sum()
    before = "{heap.size / 1024} KiB".pad_start(9)
    after = "{size.ceil_div(1024)} KiB".pad_start(12)
    Console.print("{app.title.pad_end(12)}{before}{after}  {100 * size / heap.size}%")
  }
}

// Suspends applications until one doesn't fit, and returns how many did.
fn fill(edit store: Store) -> Size {
  var count = 0
  loop {
    store.suspend(u32(count), heap_of(count)) catch :no_room(_) { return count }
    count += 1
  }
}

fn resume(edit store: Store, number: u32) -> List<u8> {
  var heap = List.filled(store.page_count(number) * page_size, u8(0))
  store.resume(number, edit heap)
  if heap != heap_of(number) { panic("application {number} came back changed") }
  heap
}

// Each switch resumes another application, and suspends the one that was running.
fn switch_among(edit store: Store) {
  var rng = random.new(1), running = u32(0), heap = resume(edit store, running)
  for _ in 0..switch_count {
    next = rng.choice(store.numbers()) else panic("more than one application fits")
    next_heap = resume(edit store, next)
    store.suspend(running, heap)
    (running, heap) = (next, next_heap)
  }

  store.suspend(running, heap)
}

fn main() {
  print_sizes()

  var store = Store(memory_size)
  empty_room = store.free_room()
  count = fill(edit store)
  used = empty_room - store.free_room()
  Console.print("\nSuspended applications that fit in {memory_size >> 20} MiB:")
  Console.print("  {count_uncompressed()} as they are")
  Console.print("  {count} compressed, in {used.with_commas()} bytes of room")

  switch_among(edit store)
  for number in 0..count { _ = resume(edit store, u32(number)) }
  Console.print("After {switch_count.with_commas()} switches, all {count} came back byte for byte.")
}
