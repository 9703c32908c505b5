// A store's memory, as blocks of one size. An application has a chain of them: one for its header,
// and then those with its bytes. Any free block will do for any place in a chain, so it doesn't
// matter how scattered the free ones are, and nothing ever has to be moved.

import ./header { Block, Header, block_size, no_block }

pub const max_size = 1 << 30

// Each block has a link to the next one in its chain, which takes this much more of the memory.
const link_size = 4

// The free blocks are a chain too. A chain's length is always known, so its last link is unused.
pub type Pool {
  blocks: List<Block>,
  links: List<u32>,
  first_free: u32,
  pub readonly free_count: Size,
}

// A place among a chain's bytes. `block` has the byte before it, and is the head at the start.
pub type Cursor { block: u32, pub readonly position: Size }

pub fn Cursor.start_of(head: u32) -> Cursor { Cursor { block: head, position: 0 } }

// How many blocks a chain of this many bytes takes, with its header.
pub fn blocks_for(size: Size) -> Size { 1 + size.ceil_div(block_size) }

// Makes as many blocks as fit in `size` bytes, along with their links.
pub fn Pool.new(size: Size) -> Pool {
  require size <= max_size

  // The blocks aren't filled with zeros, since the system would only hand over their memory as each
  // was first used, and might have none left by then.
  count = size / (block_size + link_size)
  Pool {
    blocks: List.filled(count, [u8(0xff); block_size]),
    links: List.filled_by(count, block => u32(block + 1)),
    first_free: 0,
    free_count: count,
  }
}

pub fn Pool.header(self, head: u32) -> Header { Header.read(@blocks[head]) }

pub fn Pool.set_header(edit self, head: u32, header: Header) { header.write(edit @blocks[head]) }

// Starts a chain that has no bytes yet, and returns its head.
pub fn Pool.start_chain(edit self, header: Header) -> u32 {
  head = @first_free
  @first_free = @links[head]
  @free_count -= 1
  header.write(edit @blocks[head])
  head
}

// Adds bytes to the chain whose end is at `end`, and moves that past them.
pub fn Pool.append(edit self, edit end: Cursor, bytes: [u8]) {
  var done = 0
  while done < bytes.size {
    if end.position % block_size == 0 { @add_block(edit end) }
    offset = end.position % block_size
    count = min(block_size - offset, bytes.size - done)
    @blocks[end.block][offset..offset + count].copy_from(bytes[done..done + count])
    end.position += count
    done += count
  }
}

fn Pool.add_block(edit self, edit end: Cursor) {
  @links[end.block] = @first_free
  end.block = @first_free
  @first_free = @links[end.block]
  @free_count -= 1
}

// Fills `output` with the bytes at the cursor, and moves it past them.
pub fn Pool.read(self, edit cursor: Cursor, edit output: [u8]) {
  var done = 0
  while done < output.size {
    offset = cursor.position % block_size
    count = min(block_size - offset, output.size - done)
    @skip(edit cursor, count)
    output[done..done + count].copy_from(@blocks[cursor.block][offset..offset + count])
    done += count
  }
}

pub fn Pool.skip(self, edit cursor: Cursor, count: Size) {
  for _ in blocks_for(cursor.position)..blocks_for(cursor.position + count) {
    cursor.block = @links[cursor.block]
  }

  cursor.position += count
}

// Frees a chain of `size` bytes. Its blocks stay in order, so the next chain gets the same runs.
pub fn Pool.release(edit self, head: u32, size: Size) {
  var end = Cursor.start_of(head)
  @skip(edit end, size)
  @links[end.block] = @first_free
  @first_free = head
  @free_count += blocks_for(size)
}
