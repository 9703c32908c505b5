// A heap as the bytes of a chain, which are a table of bookmarks and then the pages.
//
// Each page is its compressed size, in two bytes, and then its body. That's its compressed bytes
// without their marker, since the size says which that is. Pages follow each other with no padding,
// and can cross from block to block.
//
// The table has a byte for each page, so in all a page takes two bytes more than its compressed
// size. Each whole group of eight pages uses its eight bytes for a bookmark of where the group
// ends, so a read needn't step over the groups before its own.

part proofs/heap

import ../codec/format { blank_marker, packed_marker, stored_marker }
import ../codec/model as codec { is_compressed }
import ../codec/round_trip
import ../pagepress { compress_into, decompress_into, max_compressed_size, page_size }
import ./header { block_size }
import ./model { compressed_size, compressed_total, page_of }
import ./pool { Bookmark, Cursor, Pool, bookmark_size, spec_blocks_for, is_bookmark }

const size_field = 2
const marker_size = 1
const table_bytes_per_page = 1
const pages_per_group = bookmark_size / table_bytes_per_page
const zeros = [u8(0); block_size]

// How many bytes `write` would add for this heap.
pub fn size_in_chain(heap: [u8]) -> Size {
  claim result == spec_size_in_chain(heap)

  page_count = heap.size / page_size
  var scratch = [u8(0); max_compressed_size], total = table_size(page_count)
  for i in 0..page_count {
    // The table and the pages so far end where the next page will start.
    invariant total == start_of(heap, i)

    size = compress_into(heap.chunk(i, page_size), edit scratch)
    proof has_its_size(page_of(heap, i), scratch[..size])
    total += size_field + body_size(size)
  }

  total
}

// Compresses the heap into a chain that has no bytes yet. `page_count` is the one in its header,
// which is how reading finds the table's end.
pub fn write(edit pool: Pool, head: u32, page_count: Size, heap: [u8]) {
  require heap.size % page_size == 0, heap.size / page_size == page_count
  proved require pool.headers.has(head) and pool.bytes_of(head).is_empty()
  proved require spec_blocks_for(spec_size_in_chain(heap)) - 1 <= pool.spec_free_count()
  claim holds(pool.bytes_of(head), pool.blocks_of(head), heap) and pool.only_grew_at(head, old pool)

  var end = Cursor.start_of(head), slot = Cursor.start_of(head)
  write_blank_table(edit pool, edit end, page_count)
  for i in 0..page_count {
    invariant end.head == head and end.is_at_end(pool) and pool.only_grew_at(head, old pool)
    invariant slot.head == head and slot.is_in(pool) and slot.position == i / 8 * 8
    invariant holds_first(pool.bytes_of(head), heap, i)
    invariant marks_first(pool.bytes_of(head), pool.blocks_of(head), heap, i / 8)

    proof starts_rise(heap, i + 1, page_count)
    spec earlier = pool.bytes_of(head)
    write_page(edit pool, edit end, heap.chunk(i, page_size))
    proof holds_one_more(earlier, pool.bytes_of(head), heap, i)
    if (i + 1) % pages_per_group == 0 { write_bookmark(edit pool, edit slot, end) }
  }
}

// Fills `output` with the pages of the heap that's in the chain, from page `first` on.
pub fn read(pool: Pool, head: u32, first: Size, edit output: [u8], heap: ProofOnly<List<u8>>) {
  spec from = 4096 * first

  proved require pool.headers.has(head) and pool.spec_header(head).page_count == heap.size / 4096
  proved require holds(pool.bytes_of(head), pool.blocks_of(head), heap)
  proved require output.size % 4096 == 0 and 4096 * first + output.size <= heap.size
  claim output == heap[from..from + output.size]

  group = first / pages_per_group
  var cursor = start_of_group(pool, head, group, heap)
  for i in group * pages_per_group..first {
    invariant cursor.head == head and cursor.is_in(pool) and cursor.position == start_of(heap, i)

    size = read_size(pool, edit cursor, proof_only(page_of(heap, i)))
    pool.skip(edit cursor, body_size(size))
  }

  for i in 0..output.size / page_size {
    invariant cursor.position == start_of(heap, first + i)

    // The pages so far are the heap's.
    invariant every at in 0..4096 * i { output[at] == heap[from + at] }

    spec page = page_of(heap, first + i)
    read_page(pool, edit cursor, edit output[i * page_size..(i + 1) * page_size], proof_only(page))
  }
}

// The table of bookmarks.

inline fn table_size(page_count: Size) -> Size { page_count * table_bytes_per_page }

// The table comes before the pages, but each bookmark is only known once its group is written.
fn write_blank_table(edit pool: Pool, edit end: Cursor, page_count: Size) {
  proved require end.position == 0 and pool.can_append(end, page_count)
  claim end.head == old end.head and end.is_at_end(pool) and pool.only_grew_at(end.head, old pool)
  claim end.position == page_count

  size = table_size(page_count)
  while end.position < size {
    invariant pool.only_grew_at(end.head, old pool)
    decreases size - end.position

    pool.append(edit end, zeros[..min(zeros.size, size - end.position)])
  }
}

// Puts a bookmark of a group's end in the table at `slot`, and moves that to the next one's place.
fn write_bookmark(edit pool: Pool, edit slot: Cursor, group_end: Cursor) {
  // `Pool.overwrite` needs the slot to be in one block. It always is, since the table starts where
  // a block does, and a block's size is a multiple of a bookmark's.
  proved require slot.position % bookmark_size == 0 and block_size % bookmark_size == 0
  proved require slot.is_in(pool) and group_end.is_in(pool) and group_end.head == slot.head
  proved require slot.position + bookmark_size <= group_end.position < 1 << 32

  pool.overwrite(edit slot, pool.bookmark(group_end))
}

// The first group starts where the table ends, and any other where the one before it does.
fn start_of_group(pool: Pool, head: u32, group: Size, heap: ProofOnly<List<u8>>) -> Cursor {
  proved require pool.headers.has(head) and pool.spec_header(head).page_count == heap.size / 4096
  proved require holds(pool.bytes_of(head), pool.blocks_of(head), heap)
  proved require 8 * group <= heap.size / 4096
  claim result.head == head and result.is_in(pool) and result.position == start_of(heap, 8 * group)

  proof starts_rise(heap, 8 * group, heap.size / 4096)
  var cursor = Cursor.start_of(head)
  if group == 0 {
    pool.skip(edit cursor, table_size(pool.header(head).page_count))
    return cursor
  }

  var bookmark: Bookmark = [0; bookmark_size]
  pool.skip(edit cursor, (group - 1) * bookmark_size)
  pool.read(edit cursor, edit bookmark)
  Cursor.at_bookmark(head, bookmark)
}

// The pages.

// How many bytes follow the size of a page that compresses to `size`.
inline fn body_size(size: Size) -> Size {
  proved require size >= marker_size

  size - marker_size
}

fn write_page(edit pool: Pool, edit end: Cursor, page: [u8]) {
  spec earlier = (old pool).bytes_of(old end.head)

  require page.size == page_size
  proved require pool.can_append(end, 1 + compressed_size(page))
  claim end.head == old end.head and end.is_at_end(pool) and pool.only_grew_at(end.head, old pool)
  claim is_one_page_more(pool.bytes_of(end.head), earlier, page)

  // The size's second byte goes over the marker, which leaves the size and then the body.
  var scratch = [u8(0); 1 + max_compressed_size]
  size = compress_into(page, edit scratch[1..])
  spec compressed = scratch[1..1 + size]
  scratch.store_le16(0, u16(size))
  added = scratch[..size_field + body_size(size)]
  pool.append(edit end, added)
  proof adds_one_page(earlier, added, page, compressed)
}

fn read_page(pool: Pool, edit cursor: Cursor, edit output: [u8], page: ProofOnly<List<u8>>) {
  require output.size == page_size
  proved require cursor.is_in(pool)
    and is_page_at(pool.bytes_of(cursor.head), cursor.position, page)
  claim cursor.head == old cursor.head and cursor.is_in(pool)
  claim cursor.position == old cursor.position + 1 + compressed_size(page) and output == page

  var scratch = [u8(0); max_compressed_size]
  size = read_size(pool, edit cursor, page)
  scratch[0] = marker_for(size)
  pool.read(edit cursor, edit scratch[marker_size..size])

  // These are the bytes that compressing wrote, so they can't be refused.
  proof has_its_size(page, scratch[..size])
  decompress_into(scratch[..size], edit output) catch _ { never }
  proof round_trip.restoring_undoes_compressing(page, scratch[..size], output)
}

// The marker of a compressed page of this size.
fn marker_for(size: Size) -> u8 {
  if size == 1 { return blank_marker }
  if size == max_compressed_size { stored_marker } else { packed_marker }
}

fn read_size(pool: Pool, edit cursor: Cursor, page: ProofOnly<List<u8>>) -> Size {
  proved require cursor.is_in(pool)
    and is_page_at(pool.bytes_of(cursor.head), cursor.position, page)
  claim cursor.head == old cursor.head and cursor.is_in(pool)
  claim cursor.position == old cursor.position + 2 and result == compressed_size(page)

  var field = [u8(0); size_field]
  pool.read(edit cursor, edit field)
  field.load_le16(0)
}
