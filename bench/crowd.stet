// Times each call in the largest store, when it's crowded with the smallest applications. A call
// that took time by how many there are would miss the limit by far.

import pagepress { Store, page_size }
import random
import ../tests/filling { fill_with }
import ./timing { check_time }

const round_count = 20_000

fn make_each_call(edit store: Store, count: Size, step: u32) {
  var rng = random.new(1), page = [u8(0); page_size]
  began = Clock.monotonic()
  for _ in 0..round_count {
    number = u32(rng.below(count)) * step
    store.read_page(number, 0, edit page)
    store.suspend(number, page)
    store.discard(number)
    store.suspend(number, page)
    store.resume(number, edit page)
    store.suspend(number, page)
  }

  time = Clock.monotonic() - began
  check_time("{round_count} rounds of each call among {count} numbers, {step} apart", time)
  if store.numbers().size != count or page != [u8(0); page_size] { panic("something was lost") }
}

// Each round discards the oldest for a new number, and then replaces that number's heap.
fn make_room(edit store: Store, count: Size, step: u32) {
  page = [u8(0); page_size]
  added = List.filled_by(round_count, i => u32(count + i) * step)
  expected = store.numbers()[round_count..] + added

  began = Clock.monotonic()
  for number in added {
    if store.suspend_making_room(number, page) != 1 { panic("one should have been discarded") }
    if store.suspend_making_room(number, page) != 0 { panic("none should have been discarded") }
  }

  check_time("{round_count} rounds of making room among them", Clock.monotonic() - began)
  if store.numbers() != expected { panic("the wrong ones were discarded") }
}

fn main() {
  for step in [u32(1), 2048] {
    var store = Store(1 << 30)
    count = fill_with(edit store, [u8(0); page_size], step)
    make_each_call(edit store, count, step)
    make_room(edit store, count, step)
  }
}
