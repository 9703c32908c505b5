// Keeps suspended applications in a fixed amount of memory. Each call makes all of its checks
// before it changes anything, so one that's refused leaves the store and the buffer as they were.

import ../pagepress { page_size }
import ./header { Header, block_size }
import ./heap as stored_heap
import ./index { Index }
import ./pool { Pool, blocks_for, max_size }
import ./queue { Queue }

// Why a store refused a call. If several of these apply, it gives the first.
pub type Refused = bad_store_size | not_there | no_such_page | wrong_size | no_room(lacking: Size)

pub Refused is Shown {
  fn text(self) -> Text {
    match self {
      :bad_store_size => "a store's size has to be from 0 to 1 GiB"
      :not_there => "no application is suspended under that number"
      :no_such_page => "the application has no such page"
      :wrong_size => "the heap or the buffer is the wrong size"
      :no_room(lacking) => "the store lacks {lacking} bytes of room"
    }
  }
}

pub type Store { pool: Pool, index: Index = Index(), queue: Queue = Queue() }

// Makes an empty store, and takes all the memory that it will ever need.
pub fn Store.new(size: Int) -> Store fails Refused {
  if not 0 <= size <= max_size { fail :bad_store_size }
  Store { pool: Pool(size) }
}

// Returns the bytes of room that a heap would take, in any store.
pub fn Store.cost_of(heap: [u8]) -> Size fails Refused { cost_for(measure(heap)) }

pub fn Store.free_room(self) -> Size { @pool.free_count() * block_size }

// Keeps a heap under a number, in place of any that's already there.
pub fn Store.suspend(edit self, number: u32, heap: [u8]) fails Refused {
  // The heap is compressed once here and again below. Its size has to be known before the old one
  // is given up, and there's nowhere to keep its bytes in between.
  size = measure(heap)
  replaced = @index.find(@pool, number)
  room = @free_room() + if replaced is some(head) { cost_for(@pool.header(head).size) } else { 0 }
  if cost_for(size) > room { fail :no_room(cost_for(size) - room) }

  if replaced is some(head) { @remove(head) }
  @add(number, heap, size)
}

// Overwrites `heap` with an application's heap, which has to be the same size, and removes it.
pub fn Store.resume(edit self, number: u32, edit heap: [u8]) fails Refused {
  head = @head_of(number)
  if heap.size != Int(@pool.header(head).page_count) * page_size { fail :wrong_size }

  stored_heap.read(@pool, head, 0, edit heap)
  @remove(head)
}

// Overwrites `page` with one of an application's pages, counted from 0, and leaves it suspended.
pub fn Store.read_page(self, number: u32, page_number: Int, edit page: [u8]) fails Refused {
  head = @head_of(number)
  if not 0 <= page_number < @pool.header(head).page_count { fail :no_such_page }
  if page.size != page_size { fail :wrong_size }

  stored_heap.read(@pool, head, page_number, edit page)
}

pub fn Store.discard(edit self, number: u32) fails Refused { @remove(@head_of(number)) }

pub fn Store.page_count(self, number: u32) -> Size fails Refused {
  @pool.header(@head_of(number)).page_count
}

// Returns the bytes of room that a suspended application takes.
pub fn Store.cost(self, number: u32) -> Size fails Refused {
  cost_for(@pool.header(@head_of(number)).size)
}

// Returns the applications' numbers, longest suspended first.
pub fn Store.numbers(self) -> List<u32> { @queue.numbers(@pool) }

fn measure(heap: [u8]) -> Size fails Refused {
  if heap.is_empty() or heap.size % page_size != 0 { fail :wrong_size }
  stored_heap.stored_size(heap)
}

fn cost_for(stored_size: Size) -> Size { blocks_for(stored_size) * block_size }

fn Store.head_of(self, number: u32) -> u32 fails Refused {
  @index.find(@pool, number) else fail :not_there
}

fn Store.add(edit self, number: u32, heap: [u8], size: Size) {
  page_count = u32(heap.size / page_size)
  head = @pool.start_chain(Header { number, page_count, size: u32(size) })
  stored_heap.write(edit @pool, head, heap)
  @index.add(edit @pool, head)
  @queue.push(edit @pool, head)
}

fn Store.remove(edit self, head: u32) {
  header = @pool.header(head)
  @index.remove(edit @pool, header.number)
  @queue.remove(edit @pool, head)
  @pool.release(head, header.size)
}
