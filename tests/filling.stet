// Fills a store, for the tests and benchmarks.

import pagepress { Store }

// Suspends the heap under numbers from 0 that are `step` apart, until it's refused. Returns how
// many were accepted.
pub fn fill_with(edit store: Store, heap: [u8], step: u32 = 1) -> Size {
  expected = store.free_room() / Store.cost_of(heap)
  var count = 0
  loop {
    store.suspend(u32(count) * step, heap) catch :no_room(_) { break }
    count += 1
  }

  if count != expected {
    panic("the store took {count} heaps, but had room for {expected}")
  }

  if store.free_room() >= Store.cost_of(heap) { panic("the store isn't full") }
  count
}
