// A heap as the bytes of a chain. Each page is its compressed size, in two bytes, and then its
// compressed bytes. Pages follow each other with no padding, and can cross from block to block.

part proofs/heap

import ../codec/model as codec { is_compressed }
import ../codec/round_trip
import ../pagepress { compress_into, decompress_into, max_compressed_size, page_size }
import ./model { compressed_size, compressed_total, page_of }
import ./pool { Cursor, Pool, chain_length }

const size_field = 2

// How many bytes `write` would add for this heap.
pub fn stored_size(heap: [u8]) -> Size {
  claim result == size_when_stored(heap)

  var scratch = [u8(0); max_compressed_size], total = 0
  for i in 0..heap.size / page_size {
    invariant total == start_of(heap, i)

    size = compress_into(heap.chunk(i, page_size), edit scratch)
    proof has_its_size(page_of(heap, i), scratch[..size])
    total += size_field + size
  }

  total
}

// Compresses the heap into a chain that has no bytes yet.
pub fn write(edit pool: Pool, head: u32, heap: [u8]) {
  proved require pool.headers.has(head) and pool.bytes_of(head).is_empty()
  proved require chain_length(size_when_stored(heap)) - 1 <= pool.free_blocks()
  claim holds(pool.bytes_of(head), heap) and pool.only_grew_at(head, old pool)

  var end = Cursor.start_of(head)
  for i in 0..heap.size / page_size {
    invariant end.head == head and end.is_at_end(pool) and pool.only_grew_at(head, old pool)
    invariant holds_first(pool.bytes_of(head), heap, i)

    proof starts_rise(heap, i + 1, heap.size / page_size)
    spec earlier = pool.bytes_of(head)
    write_page(edit pool, edit end, heap.chunk(i, page_size))
    proof holds_one_more(earlier, pool.bytes_of(head), heap, i)
  }
}

fn write_page(edit pool: Pool, edit end: Cursor, page: [u8]) {
  spec earlier = (old pool).bytes_of(old end.head)

  require page.size == page_size
  proved require pool.can_append(end, 2 + compressed_size(page))
  claim end.head == old end.head and end.is_at_end(pool) and pool.only_grew_at(end.head, old pool)
  claim is_one_page_more(pool.bytes_of(end.head), earlier, page)

  var scratch = [u8(0); size_field + max_compressed_size]
  size = compress_into(page, edit scratch[size_field..])
  scratch.store_le16(0, u16(size))
  pool.append(edit end, scratch[..size_field + size])
  proof adds_one_page(earlier, scratch[..size_field + size], page)
}

// Fills `output` with the pages of the heap that's in the chain, from page `first` on.
pub fn read(pool: Pool, head: u32, first: Size, edit output: [u8], heap: ProofOnly<List<u8>>) {
  spec from = 4096 * first

  proved require pool.headers.has(head) and holds(pool.bytes_of(head), heap)
  proved require output.size % 4096 == 0 and 4096 * first + output.size <= heap.size
  claim output == heap[from..from + output.size]

  var cursor = Cursor.start_of(head)
  for i in 0..first {
    invariant cursor.head == head and cursor.is_in(pool) and cursor.position == start_of(heap, i)

    size = read_size(pool, edit cursor, proof_only(page_of(heap, i)))
    pool.skip(edit cursor, size)
  }

  for i in 0..output.size / page_size {
    invariant cursor.position == start_of(heap, first + i)

    // The pages so far are the heap's.
    invariant every at in 0..4096 * i { output[at] == heap[from + at] }

    spec page = page_of(heap, first + i)
    read_page(pool, edit cursor, edit output[i * page_size..(i + 1) * page_size], proof_only(page))
  }
}

fn read_page(pool: Pool, edit cursor: Cursor, edit output: [u8], page: ProofOnly<List<u8>>) {
  require output.size == page_size
  proved require cursor.is_in(pool)
    and is_page_at(pool.bytes_of(cursor.head), cursor.position, page)
  claim cursor.head == old cursor.head and cursor.is_in(pool)
  claim cursor.position == old cursor.position + 2 + compressed_size(page) and output == page

  var scratch = [u8(0); max_compressed_size]
  size = read_size(pool, edit cursor, page)
  pool.read(edit cursor, edit scratch[..size])

  // These are the bytes that compressing wrote, so they can't be refused.
  proof has_its_size(page, scratch[..size])
  decompress_into(scratch[..size], edit output) catch _ { never }
  proof round_trip.restoring_undoes_compressing(page, scratch[..size], output)
}

fn read_size(pool: Pool, edit cursor: Cursor, page: ProofOnly<List<u8>>) -> Size {
  proved require cursor.is_in(pool)
    and is_page_at(pool.bytes_of(cursor.head), cursor.position, page)
  claim cursor.head == old cursor.head and cursor.is_in(pool)
  claim cursor.position == old cursor.position + 2 and result == compressed_size(page)

  var field = [u8(0); size_field]
  pool.read(edit cursor, edit field)
  field.load_le16(0)
}
