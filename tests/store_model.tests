// Compares the store with a plain list of heaps. It takes the two formulas from README.md, and
// checks those against the limits that the owner set.

import pagepress { Refused, Store, compress }
import sim
import ./pages { Shares, any_page, blank_page, heap_of }

fn compressed_size(heap: [u8]) -> Int { heap.chunks(4096).map(page => compress(page).size).sum() }

fn plain_cost(heap: [u8]) -> Int {
  256 + (compressed_size(heap) + heap.size / 2048).round_up(256)
}

fn plain_room(size: Int) -> Int { size / 260 * 256 }

data Held { number: u32, heap: List<u8>, cost: Int }

data Model { empty_room: Int, held: List<Held> = [] }

fn Model.free_room(self) -> Int { @empty_room - @held.sum(app => app.cost) }

fn Model.heap_of(self, number: u32) -> List<u8> {
  app = @held.first_where(app => app.number == number) else fail Refused.not_there
  app.heap
}

fn Model.suspend(edit self, number: u32, heap: [u8]) {
  if heap.size == 0 or heap.size % 4096 != 0 { fail Refused.wrong_size }
  cost = plain_cost(heap)
  others = @held.filter(app => app.number != number)
  lacking = cost + others.sum(app => app.cost) - @empty_room
  if lacking > 0 { fail Refused.no_room(lacking) }
  @held = others + [Held { number, heap, cost }]
}

// The loop that callers used to write. It works on a copy, so that a refusal changes nothing.
fn Model.suspend_making_room(edit self, number: u32, heap: [u8]) -> Int {
  var trial = copy self, discarded = 0
  while refusal_of(() => trial.suspend(number, heap)) is some(refusal) {
    if refusal is not :no_room(_) { fail refusal }
    oldest = trial.held.find_where(app => app.number != number) else fail refusal
    trial.held.remove(oldest)
    discarded += 1
  }

  @held = trial.held
  discarded
}

fn Model.discard(edit self, number: u32) {
  _ = @heap_of(number)
  @held.retain(app => app.number != number)
}

fn Model.resume(edit self, number: u32, edit buffer: [u8]) {
  heap = @heap_of(number)
  if buffer.size != heap.size { fail Refused.wrong_size }
  buffer.copy_from(heap)
  @discard(number)
}

fn Model.read_page(self, number: u32, page_number: Int, edit buffer: [u8]) {
  heap = @heap_of(number)
  if page_number < 0 or page_number >= heap.size / 4096 { fail Refused.no_such_page }
  if buffer.size != 4096 { fail Refused.wrong_size }
  buffer.copy_from(heap.chunk(page_number, 4096))
}

fn any_heap(page_count: Size) -> List<u8> {
  heap_of(page_count, _ => any_page(Sim.below(1000), Shares { blank: 1, random: 1, mixed: 2 }))
}

fn refusal_of(call: fn() fails Refused) -> Refused? {
  call() catch e { return e }
  none
}

const numbers: List<u32> = [0, 1, 2, 0x4000_0000, 0x8000_0000, 0xffff_fffe, 0xffff_ffff]

// Makes one call of both, which is sometimes given a wrong size.
fn take_step(edit store: Store, edit model: Model) {
  number = numbers[Sim.below(numbers.size)]
  extra = if Sim.below(8) == 7 { [1, 4095, 4096][Sim.below(3)] } else { 0 }
  match Sim.below(10) {
    0..=3 => {
      heap = any_heap(Sim.below(5)) + List.filled(extra, u8(1))
      expect refusal_of(() => store.suspend(number, heap))
        == refusal_of(() => model.suspend(number, heap))
    }
    4 | 5 => {
      size = model.heap_of(number).size catch _ { 4096 }
      var found = List.filled(size + extra, u8(0xa5)), expected = copy found
      expect refusal_of(() => store.resume(number, edit found))
        == refusal_of(() => model.resume(number, edit expected))
      expect found == expected
    }
    6 => {
      page_number = Sim.below(6) - 1
      var found = List.filled(4096 + extra, u8(0xa5)), expected = copy found
      expect refusal_of(() => store.read_page(number, page_number, edit found))
        == refusal_of(() => model.read_page(number, page_number, edit expected))
      expect found == expected
    }
    7 | 8 => {
      heap = any_heap(Sim.below(9)) + List.filled(extra, u8(1))
      var found: Int? = none, expected: Int? = none
      expect refusal_of(() => { found = store.suspend_making_room(number, heap) })
        == refusal_of(() => { expected = model.suspend_making_room(number, heap) })
      expect found == expected
    }
    else => {
      expect refusal_of(() => store.discard(number)) == refusal_of(() => model.discard(number))
    }
  }
}

test "a store agrees with a plain list of heaps" (size: u16) {
  set_time_limit(120s)
  var store = Store(size), model = Model { empty_room: plain_room(size) }
  for _ in 0..50 {
    take_step(edit store, edit model)
    expect store.free_room() == model.free_room()
    expect store.numbers() == model.held.map(app => app.number)
    for app in model.held {
      expect store.cost(app.number) == app.cost
      expect store.page_count(app.number) == app.heap.size / 4096
    }
  }

  for app in model.held {
    var found = List.filled(app.heap.size, u8(0xa5))
    store.resume(app.number, edit found)
    expect found == app.heap
  }

  expect store.free_room() == model.empty_room
}

// The heaps above are short. Most of this one's pages are blank, so that it's quick to make.
test "a long heap takes just its cost, and any of its pages can be read" (length: u16, gaps: u8) {
  var heap = List<u8>()
  for _ in 0..=length % 600 {
    heap.append(if Sim.below(16) == 15 { any_heap(1) } else { blank_page() })
  }

  // It has to fill the gaps that are left between some small applications.
  var store = Store((plain_cost(heap) + Int(gaps) * 1024) / 256 * 260), page = blank_page()
  for number in 1..=2 * u32(gaps) { store.suspend(number, page) }
  for number in 1..=2 * u32(gaps) by 2 { store.discard(number) }
  store.suspend(0, heap)
  expect store.free_room() == Int(gaps) * 512

  for i in reverse 0..heap.size / 4096 {
    store.read_page(0, i, edit page)
    expect page == heap.chunk(i, 4096)
  }

  var resumed = List.filled(heap.size, u8(0xa5))
  store.resume(0, edit resumed)
  expect resumed == heap
}

test "a heap costs what the formula gives, which is within the limits" (page_count: u8) {
  heap = any_heap(1 + page_count % 8)
  cost = Store.cost_of(heap)
  size = compressed_size(heap)
  expect cost == plain_cost(heap) and size <= cost <= size * 103 / 100 + heap.size / 1024 + 1024
}

test "a heap is accepted in just its cost, and refused in a block less" (page_count: u8) {
  heap = any_heap(1 + page_count % 4)
  size = plain_cost(heap) / 256 * 260
  var exact = Store(size), smaller = Store(size - 1)
  exact.suspend(1, heap)
  exact.suspend(1, heap)
  expect exact.free_room() == 0
  expect smaller.suspend(1, heap) fails :no_room(256)
}

test "an empty store of 64 KiB or more has at least 97% of its size as room" {
  for size in 65_536..65_536 + 260 {
    room = Store(size).free_room()
    expect room == plain_room(size) and 100 * room >= 97 * size
  }
}
