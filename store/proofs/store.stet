part of store

// Whether the chain at `head` is this application.
spec fn keeps(pool: Pool, head: u32, number: u32, heap: [u8]) -> Bool {
  header = pool.spec_header(head)
  pool.headers.has(head)
    and header.number == number
    and 4096 * header.page_count == heap.size > 0
    and header.size == spec_size_in_chain(heap)
    and holds(pool.bytes_of(head), pool.blocks_of(head), heap)
}

// Whether the queue and the index have just the applications that are held.
spec fn all_agree(pool: Pool, index: Index, queue: Queue, held: [Suspended]) -> Bool {
  held.size == queue.heads.size
    and (every i, app in held {
      keeps(pool, queue.heads[i], app.number, app.heap)
        and index.heads.get(app.number) == queue.heads[i]
    })
    and every number, head in index.heads {
      queue.heads.has(head) and pool.spec_header(head).number == number
    }
}

spec fn Store.place_of(self, head: u32) -> Int { @queue.heads.find(head) else 0 }

proof fn finds_what_is_held(store: Store, number: u32) {
  claim store.index.heads.has(number) == is_in(store.held, number)
  claim if not is_in(store.held, number) { all_but(store.held, number) == store.held }
  claim if store.index.heads.get(number) is some(head) {
    keeps(store.pool, head, number, heap_in(store.held, number))
      and store.queue.heads.has(head)
      and all_but(store.held, number) == store.held.without(store.place_of(head))
      and total_cost(all_but(store.held, number))
        == total_cost(store.held) - heap_cost(heap_in(store.held, number))
  }

  if store.index.heads.get(number) is some(head) {
    at = store.place_of(head)
    one_has_the_number(store.held, number, at)
  }
}

proof fn one_has_the_number(held: [Suspended], number: u32, at: Int) {
  require 0 <= at < held.size, every i, app in held { (app.number == number) == (i == at) }
  claim is_in(held, number) and heap_in(held, number) == held[at].heap
  claim all_but(held, number) == held.without(at)
  claim total_cost(held.without(at)) == total_cost(held) - heap_cost(held[at].heap)

  // The filter drops the one at `at`, and keeps those on either side.
  prove held == held[..at] + [held[at]] + held[at + 1..]
  prove all_but(held[at + 1..], number) == held[at + 1..]
}

spec fn others_stay(pool: Pool, earlier: Pool, head: u32) -> Bool {
  every other: u32 {
    if other != head and earlier.headers.has(other) {
      pool.headers.has(other)
        and pool.spec_header(other).number == earlier.spec_header(other).number
        and pool.spec_header(other).page_count == earlier.spec_header(other).page_count
        and pool.spec_header(other).size == earlier.spec_header(other).size
        and pool.bytes_of(other) == earlier.bytes_of(other)
        and pool.blocks_of(other) == earlier.blocks_of(other)
    }
  }
}

proof fn agree_after_adding(
  was: Store,
  pool: Pool,
  index: Index,
  queue: Queue,
  head: u32,
  number: u32,
  heap: [u8],
) {
  require not was.pool.headers.has(head), not was.index.heads.has(number)
  require others_stay(pool, was.pool, head), keeps(pool, head, number, heap)
  require identical(index.heads, was.index.heads.with_entry(number, head))
  require queue.heads == was.queue.heads + [head]
  claim all_agree(pool, index, queue, was.held + [Suspended { number, heap }])
}

proof fn agree_after_removing(
  was: Store,
  pool: Pool,
  index: Index,
  queue: Queue,
  head: u32,
  number: u32,
) {
  require was.index.heads.get(number) == head, others_stay(pool, was.pool, head)
  require every other: u32 {
    index.heads.get(other) == if other == number { none } else { was.index.heads.get(other) }
  }

  require queue.heads == was.queue.heads.without(was.place_of(head))
  claim all_agree(pool, index, queue, was.held.without(was.place_of(head)))
}
