// A heap as the bytes of a chain. Each page is its compressed size, in two bytes, and then its
// compressed bytes. Pages follow each other with no padding, and can cross from block to block.

import ../pagepress { compress_into, decompress_into, max_compressed_size, page_size }
import ./pool { Cursor, Pool }

const size_field = 2

// How many bytes `write` would add for this heap.
pub fn stored_size(heap: [u8]) -> Size {
  var scratch = [u8(0); max_compressed_size], size = 0
  for i in 0..heap.size / page_size {
    size += size_field + compress_into(heap.chunk(i, page_size), edit scratch)
  }

  size
}

// Compresses the heap into a chain that has no bytes yet.
pub fn write(edit pool: Pool, head: u32, heap: [u8]) {
  var scratch = [u8(0); size_field + max_compressed_size], end = Cursor.start_of(head)
  for i in 0..heap.size / page_size {
    size = compress_into(heap.chunk(i, page_size), edit scratch[size_field..])
    scratch.store_le16(0, u16(size))
    pool.append(edit end, scratch[..size_field + size])
  }
}

// Fills `output` with the chain's pages, from page `first` on.
pub fn read(pool: Pool, head: u32, first: Size, edit output: [u8]) {
  var scratch = [u8(0); max_compressed_size], cursor = Cursor.start_of(head)
  for _ in 0..first {
    size = read_size(pool, edit cursor)
    pool.skip(edit cursor, size)
  }

  for i in 0..output.size / page_size {
    size = read_size(pool, edit cursor)
    pool.read(edit cursor, edit scratch[..size])
    decompress_into(scratch[..size], edit output.chunk(i, page_size)) catch _ { never }
  }
}

fn read_size(pool: Pool, edit cursor: Cursor) -> Size {
  var field = [u8(0); size_field]
  pool.read(edit cursor, edit field)
  field.load_le16(0)
}
