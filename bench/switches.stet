// Times switching among the demo's heaps in a full store, and checks every byte that comes back.

import pagepress { Store, page_size }
import random
import ../demo/heaps { App }
import ./timing { check_time }

data Sample { heap: List<u8>, cost: Size }

// `held[number]` is the sample that's suspended under that number.
type Organiser { store: Store, samples: List<Sample>, held: List<Size> = [] }

// Suspends more applications, until not even the smallest fits.
fn Organiser.top_up(edit self, edit rng: random.Rng) {
  while @pick(edit rng) is some(sample) {
    @store.suspend(u32(@held.size), @samples[sample].heap)
    @held.push(sample)
  }
}

// Returns one of the samples that there's room for.
fn Organiser.pick(self, edit rng: random.Rng) -> Size? {
  first = rng.below(@samples.size)
  for i in first..first + @samples.size {
    if @samples[i % @samples.size].cost <= @store.free_room() { return i % @samples.size }
  }

  none
}

fn Organiser.resume(edit self, number: Size, edit buffer: [u8]) {
  expected = @samples[@held[number]].heap
  @store.resume(u32(number), edit buffer[..expected.size])
  if buffer[..expected.size] != expected { panic("application {number} came back changed") }
}

fn switch_among_heaps(mebibytes: Size, count: Size) {
  samples = List.filled_by(200, seed => {
    heap = heaps.make(App.all[seed % App.all.size], seed)
    Sample { heap, cost: Store.cost_of(heap) }
  })

  var organiser = Organiser { store: Store(mebibytes << 20), samples }
  var rng = random.new(1), buffer = List.filled(App.sheet.page_count * page_size, u8(0))
  empty_room = organiser.store.free_room()
  organiser.top_up(edit rng)

  began = Clock.monotonic()
  for _ in 0..count {
    number = rng.below(organiser.held.size)
    organiser.resume(number, edit buffer)
    sample = organiser.pick(edit rng) else panic("the one that was resumed fits")
    organiser.store.suspend(u32(number), organiser.samples[sample].heap)
    organiser.held[number] = sample
    organiser.top_up(edit rng)
  }

  check_time("{count} switches in {mebibytes} MiB", Clock.monotonic() - began)
  for number in 0..organiser.held.size { organiser.resume(number, edit buffer) }
  if organiser.store.free_room() != empty_room { panic("some room was lost") }
}

fn main() {
  switch_among_heaps(256, 20_000)
  switch_among_heaps(1024, 5000)
}
