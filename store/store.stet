// Keeps suspended applications in a fixed amount of memory. Each call makes all of its checks
// before it changes anything, so one that's refused leaves the store and the buffer as they were.

part proofs/store

import ../pagepress { page_size }
import ./header { Header, block_size }
import ./heap as heaps { holds, spec_size_in_chain }
import ./index { Index }
import ./model {
  Suspended, all_but, heap_cost, heap_in, is_heap, is_in, page_of, room_in, total_cost,
}
import ./pool { Pool, blocks_for, spec_blocks_for, max_size }
import ./queue { Queue }

// Why a store refused a call. If several of these apply, it gives the first.
pub type Refused = bad_store_size | not_there | no_such_page | wrong_size | no_room(lacking: Size)

pub Refused is Shown {
  fn text(self) -> Text {
    match self {
      :bad_store_size => "a store's size has to be from 0 to 1 GiB"
      :not_there => "no application is suspended under that number"
      :no_such_page => "the application has no such page"
      :wrong_size => "the heap or the buffer is the wrong size"
      :no_room(lacking) => "the store lacks {lacking} bytes of room"
    }
  }
}

pub type Store {
  pool: Pool,
  index: Index = Index(),
  queue: Queue = Queue(),

  // For proofs: the size that it was made with, and the heaps that it was given and still has.
  size: ProofOnly<Int>,
  held: ProofOnly<List<Suspended>> = proof_only([]),
}
  // No room is ever lost.
  claim 256 * @pool.spec_free_count() == room_in(@size) - total_cost(@held)
  // There are as many blocks as fit in the size, along with their links.
  claim 260 * @pool.spec_capacity() <= @size < 260 * (@pool.spec_capacity() + 1)
  claim @index.is_valid(@pool) and @queue.is_valid(@pool)
  claim all_agree(@pool, @index, @queue, @held)

// Whether no call can tell two stores apart. Each call's claims give its answer from just these.
pub spec fn are_alike(a: Store, b: Store) -> Bool { a.held == b.held and a.size == b.size }

// Makes an empty store, and takes all the memory that it will ever need.
pub fn Store.new(size: Int) -> Store fails Refused {
  claim if 0 <= size <= 1 << 30 { succeeds } else { fails :bad_store_size }
  claim if succeeds { result.size == size and result.held.is_empty() }

  if not 0 <= size <= max_size { fail :bad_store_size }
  Store { pool: Pool(size), size: proof_only(size) }
}

// Returns the bytes of room that a heap would take, in any store.
pub fn Store.cost_of(heap: [u8]) -> Size fails Refused {
  claim if is_heap(heap) { succeeds and result == heap_cost(heap) } else { fails :wrong_size }

  cost_for(measure(heap))
}

pub fn Store.free_room(self) -> Size {
  claim result <= 1 << 30
  claim result == room_in(@size) - total_cost(@held)

  @pool.free_count() * block_size
}

// Keeps a heap under a number, in place of any that's already there.
pub fn Store.suspend(edit self, number: u32, heap: [u8]) fails Refused {
  spec others = all_but(old @held, number)
  spec excess = total_cost(others) + heap_cost(heap) - room_in(old @size)

  claim if not is_heap(heap) { fails :wrong_size }
  claim if is_heap(heap) and excess > 0 { fails :no_room(lacking) and lacking == excess }
  claim if is_heap(heap) and excess <= 0 { succeeds }
  claim if succeeds {
    @held == others + [Suspended { number, heap }] and @size == old @size
  }

  claim if fails { identical(self, old self) }
  claim never allocates

  // The heap is compressed once here and again below. Its size has to be known before the old one
  // is given up, and there's nowhere to keep its bytes in between.
  size = measure(heap)
  replaced = @index.find(@pool, number)
  proof finds_what_is_held(self, number)
  room = @free_room() + if replaced is some(head) { cost_for(@pool.header(head).size) } else { 0 }
  if cost_for(size) > room { fail :no_room(cost_for(size) - room) }

  if replaced is some(head) { @remove(number, head) }
  @add(number, heap, size)
}

// Suspends a heap, after discarding the longest suspended applications until it fits. Returns how
// many it discarded, not counting one that it replaced.
pub fn Store.suspend_making_room(edit self, number: u32, heap: [u8]) -> Size fails Refused {
  spec others = all_but(old @held, number)
  spec excess = heap_cost(heap) - room_in(old @size)

  claim if not is_heap(heap) { fails :wrong_size }
  claim if is_heap(heap) and excess > 0 { fails :no_room(lacking) and lacking == excess }
  claim if is_heap(heap) and excess <= 0 { succeeds }
  claim if succeeds { result <= others.size and @size == old @size }
  claim if succeeds { @held == others[result..] + [Suspended { number, heap }] }

  // The heap wouldn't have fitted if any fewer had been discarded.
  claim if succeeds {
    every fewer in 0..result { total_cost(others[fewer..]) + excess > 0 }
  }

  claim if fails { identical(self, old self) }
  claim never allocates

  size = measure(heap)
  cost = cost_for(size)
  empty_room = @pool.capacity() * block_size
  if cost > empty_room { fail :no_room(cost - empty_room) }

  proof finds_what_is_held(self, number)
  if @index.find(@pool, number) is some(head) { @remove(number, head) }
  var discarded = 0
  while cost > @free_room() {
    spec left = @held.size

    invariant 0 <= discarded <= others.size and discarded <= @pool.spec_free_count()
    invariant @held == others[discarded..] and @size == old @size
    invariant every fewer in 0..discarded { total_cost(others[fewer..]) + excess > 0 }
    decreases left

    @remove_oldest()
    discarded += 1
  }

  @add(number, heap, size)
  discarded
}

// Overwrites `heap` with an application's heap, which has to be the same size, and removes it.
pub fn Store.resume(edit self, number: u32, edit heap: [u8]) fails Refused {
  spec is_there = is_in(old @held, number)
  spec kept = heap_in(old @held, number)

  claim if not is_there { fails :not_there }
  claim if is_there {
    if heap.size == kept.size { succeeds } else { fails :wrong_size }
  }

  claim if succeeds {
    heap == kept and @held == all_but(old @held, number) and @size == old @size
  }

  claim if fails { identical(self, old self) and heap == old heap }
  claim never allocates

  head = @head_of(number)
  if heap.size != Int(@pool.header(head).page_count) * page_size { fail :wrong_size }

  heaps.read(@pool, head, 0, edit heap, proof_only(kept))
  @remove(number, head)
}

// Overwrites `page` with one of an application's pages, counted from 0, and leaves it suspended.
pub fn Store.read_page(self, number: u32, page_number: Int, edit page: [u8]) fails Refused {
  spec kept = heap_in(@held, number)
  spec has_page = 0 <= page_number < kept.size / 4096

  claim if not is_in(@held, number) { fails :not_there }
  claim if is_in(@held, number) and not has_page { fails :no_such_page }
  claim if has_page {
    if page.size == 4096 { succeeds } else { fails :wrong_size }
  }

  claim page == if succeeds { page_of(kept, page_number) } else { old page }
  claim never allocates

  head = @head_of(number)
  if not 0 <= page_number < @pool.header(head).page_count { fail :no_such_page }
  if page.size != page_size { fail :wrong_size }

  heaps.read(@pool, head, page_number, edit page, proof_only(kept))
}

pub fn Store.discard(edit self, number: u32) fails Refused {
  claim if is_in(old @held, number) { succeeds } else { fails :not_there }
  claim if succeeds { @held == all_but(old @held, number) and @size == old @size }
  claim if fails { identical(self, old self) }
  claim never allocates

  @remove(number, @head_of(number))
}

pub fn Store.page_count(self, number: u32) -> Size fails Refused {
  claim if succeeds { 1 <= result < 1 << 32 }
  claim if is_in(@held, number) { succeeds } else { fails :not_there }
  claim if succeeds { 4096 * result == heap_in(@held, number).size }

  @pool.header(@head_of(number)).page_count
}

// Returns the bytes of room that a suspended application takes.
pub fn Store.cost(self, number: u32) -> Size fails Refused {
  claim if is_in(@held, number) { succeeds } else { fails :not_there }
  claim if succeeds { result == heap_cost(heap_in(@held, number)) }

  cost_for(@pool.header(@head_of(number)).size)
}

// Returns the applications' numbers, longest suspended first.
pub fn Store.numbers(self) -> List<u32> {
  claim result == @held.map(app => app.number)

  @queue.numbers(@pool)
}

fn measure(heap: [u8]) -> Size fails Refused {
  claim if is_heap(heap) { succeeds } else { fails :wrong_size }
  claim if succeeds { result == spec_size_in_chain(heap) }

  if heap.is_empty() or heap.size % page_size != 0 { fail :wrong_size }
  heaps.size_in_chain(heap)
}

fn cost_for(size_in_chain: Size) -> Size {
  proved require size_in_chain <= 1 << 49

  blocks_for(size_in_chain) * block_size
}

fn Store.head_of(self, number: u32) -> u32 fails Refused {
  claim if is_in(@held, number) { succeeds } else { fails :not_there }
  claim if succeeds { @index.heads.get(number) == result }
  claim if succeeds { keeps(@pool, result, number, heap_in(@held, number)) }

  @index.find(@pool, number) else fail :not_there
}

fn Store.add(edit self, number: u32, heap: [u8], size: Size) {
  proved require not is_in(@held, number) and is_heap(heap) and size == spec_size_in_chain(heap)
  proved require spec_blocks_for(size) <= @pool.spec_free_count()
  claim @held == old @held + [Suspended { number, heap }] and @size == old @size

  proof finds_what_is_held(self, number)
  page_count = u32(heap.size / page_size)
  head = @pool.start_chain(Header { number, page_count, size: u32(size) })
  heaps.write(edit @pool, head, page_count, heap)
  proof index.stays_valid(@index, old @pool, @pool)
  @index.add(edit @pool, head)
  proof queue.stays_valid(@queue, old @pool, @pool)
  spec indexed = @pool
  @queue.push(edit @pool, head)
  proof index.stays_valid(@index, indexed, @pool)
  @held = proof_only(@held + [Suspended { number, heap }])
  proof agree_after_adding(old self, @pool, @index, @queue, head, number, heap)
}

fn Store.remove(edit self, number: u32, head: u32) {
  proved require @index.heads.get(number) == head
  claim @held == all_but(old @held, number) and @size == old @size

  proof finds_what_is_held(self, number)
  size = @pool.header(head).size
  @index.remove(edit @pool, number)
  spec unindexed = @pool
  proof queue.stays_valid(@queue, old @pool, @pool)
  @queue.remove(edit @pool, head)
  spec unqueued = @pool
  @pool.release(head, size)
  proof index.stays_valid(@index, unindexed, @pool)
  proof queue.stays_valid(@queue, unqueued, @pool)
  @held = proof_only(all_but(@held, number))
  proof agree_after_removing(old self, @pool, @index, @queue, head, number)
}

fn Store.remove_oldest(edit self) {
  proved require not @held.is_empty()
  claim @held == (old @held)[1..] and @size == old @size
  claim @pool.spec_free_count() > (old @pool).spec_free_count()

  head = @queue.first()
  number = @pool.header(head).number
  proof finds_what_is_held(self, number)
  @remove(number, head)
}
