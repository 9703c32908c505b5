// Times the store at its real sizes, and checks every byte that comes back.

import pagepress { Store, page_size }
import random
import ../demo/heaps { App }
import ../tests/pages { noise_word }

const switch_count = 20_000
const time_limit = 10s

fn check_time(job: Str, began: MonotonicTime) {
  time = Clock.monotonic() - began
  Console.print("{job}: {time.float_seconds().to_fixed(2)} s")
  if time > time_limit { panic("that took more than {time_limit}") }
}

data Sample { heap: List<u8>, cost: Size }

// `held[number]` is the sample that's suspended under that number.
type Organiser { store: Store, samples: List<Sample>, held: List<Size> = [] }

// Suspends more applications, until not even the smallest fits.
fn Organiser.top_up(edit self, edit rng: random.Rng) {
  while @pick(edit rng) is some(sample) {
    @store.suspend(u32(@held.size), @samples[sample].heap)
    @held.push(sample)
  }
}

// Returns one of the samples that there's room for.
fn Organiser.pick(self, edit rng: random.Rng) -> Size? {
  first = rng.below(@samples.size)
  for i in first..first + @samples.size {
    if @samples[i % @samples.size].cost <= @store.free_room() { return i % @samples.size }
  }

  none
}

fn Organiser.resume(edit self, number: Size, edit buffer: [u8]) {
  expected = @samples[@held[number]].heap
  @store.resume(u32(number), edit buffer[..expected.size])
  if buffer[..expected.size] != expected { panic("application {number} came back changed") }
}

fn switch_among_heaps(mebibytes: Size, count: Size) {
  samples = List.filled_by(200, seed => {
    heap = heaps.make(App.all[seed % App.all.size], seed)
    Sample { heap, cost: Store.cost_of(heap) }
  })

  var organiser = Organiser { store: Store(mebibytes << 20), samples }
  var rng = random.new(1), buffer = List.filled(App.sheet.page_count * page_size, u8(0))
  empty_room = organiser.store.free_room()
  organiser.top_up(edit rng)

  began = Clock.monotonic()
  for _ in 0..count {
    number = rng.below(organiser.held.size)
    organiser.resume(number, edit buffer)
    sample = organiser.pick(edit rng) else panic("the one that was resumed fits")
    organiser.store.suspend(u32(number), organiser.samples[sample].heap)
    organiser.held[number] = sample
    organiser.top_up(edit rng)
  }

  check_time("{count} switches in {mebibytes} MiB", began)
  for number in 0..organiser.held.size { organiser.resume(number, edit buffer) }
  if organiser.store.free_room() != empty_room { panic("some room was lost") }
}

// Fills a store with the smallest applications, numbered `step` apart, and returns how many fit.
fn fill_with_blank_pages(edit store: Store, step: u32) -> Size {
  page = [u8(0); page_size]
  count = store.free_room() / Store.cost_of(page)
  for i in 0..count { store.suspend(u32(i) * step, page) }
  if store.free_room() >= Store.cost_of(page) { panic("the store isn't full") }
  count
}

// Crowds the largest store, so that any call that took time by how many applications there are
// would miss the limit by far.
fn crowd_with_blank_pages(step: u32) {
  var store = Store(1 << 30), rng = random.new(1), page = [u8(0); page_size]
  count = fill_with_blank_pages(edit store, step)

  began = Clock.monotonic()
  for _ in 0..switch_count {
    number = u32(rng.below(count)) * step
    store.read_page(number, 0, edit page)
    store.suspend(number, page)
    store.discard(number)
    store.suspend(number, page)
    store.resume(number, edit page)
    store.suspend(number, page)
  }

  check_time("{switch_count} rounds of each call among {count} numbers, {step} apart", began)
  if store.numbers().size != count or page != [u8(0); page_size] { panic("something was lost") }
  make_room_in_crowd(edit store, count, step)
}

// Each round discards the oldest for a new number, and then replaces that number's heap.
fn make_room_in_crowd(edit store: Store, count: Size, step: u32) {
  page = [u8(0); page_size]
  added = List.filled_by(switch_count, i => u32(count + i) * step)
  expected = store.numbers()[switch_count..] + added

  began = Clock.monotonic()
  for number in added {
    if store.suspend_making_room(number, page) != 1 { panic("one should have been discarded") }
    if store.suspend_making_room(number, page) != 0 { panic("none should have been discarded") }
  }

  check_time("{switch_count} rounds of making room among them", began)
  if store.numbers() != expected { panic("the wrong ones were discarded") }
}

// Fills the largest store with one heap, to its last block, by suspending and then by making room.
fn fill_with_one_heap() {
  page_count = 257_922
  word_count = page_count * page_size / 4
  var store = Store(1 << 30), heap = List.filled(4 * word_count, u8(0)), page = [u8(0); page_size]
  for i in 0..word_count { heap.store_le32(4 * i, noise_word(i)) }
  empty_room = store.free_room()

  store.suspend(1, heap)
  if store.free_room() != 0 { panic("the store isn't full") }
  store.suspend(1, heap)  // This fits only in the room of the one that it replaces.
  store.read_page(1, page_count - 1, edit page)
  if page != heap.last_items(page_size) { panic("the last page came back changed") }

  resume_noise(edit store, 1, edit heap)
  if store.free_room() != empty_room { panic("some room was lost") }
  Console.print("one heap of {page_count} pages filled 1024 MiB, and came back")

  count = fill_with_blank_pages(edit store, 2)
  began = Clock.monotonic()
  if store.suspend_making_room(1, heap) != count { panic("all should have been discarded") }
  check_time("making room for it by discarding {count} applications", began)
  resume_noise(edit store, 1, edit heap)
  if store.free_room() != empty_room { panic("some room was lost") }
}

fn resume_noise(edit store: Store, number: u32, edit heap: [u8]) {
  heap.fill(0)
  store.resume(number, edit heap)
  for i in 0..heap.size / 4 {
    if heap.load_le32(4 * i) != noise_word(i) { panic("the heap came back changed") }
  }
}

fn main() {
  switch_among_heaps(256, switch_count)
  switch_among_heaps(1024, switch_count / 4)
  crowd_with_blank_pages(1)
  crowd_with_blank_pages(2048)
  fill_with_one_heap()
}
