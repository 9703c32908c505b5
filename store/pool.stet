// A store's memory, as blocks of one size. An application has a chain of them: one for its header,
// and then those with its bytes. Any free block will do for any place in a chain, so it doesn't
// matter how scattered the free ones are, and nothing ever has to be moved.

import ./chains { Chains, link_size }
import ./header { Block, Header, block_size, no_block }

pub const max_size = 1 << 30

// For proofs, `headers` and `contents` say what each chain holds, by its head. The other modules'
// proofs go by those alone, and never see a block.
pub type Pool {
  blocks: List<Block>,
  chains: Chains,
  pub readonly headers: ProofOnly<SpecMap<u32, Header>>,
  pub readonly contents: ProofOnly<SpecMap<u32, List<u8>>>,
}
  claim @blocks.size == @chains.block_count() <= max_size / (block_size + link_size)
  claim every head: u32 { @headers.has(head) == @chains.used.has(head) }
  claim every head: u32 { @contents.has(head) == @chains.used.has(head) }
  claim every head, header in @headers {
    head < @blocks.size and Header.read(@blocks[head]) == header
  }
  claim every head, bytes in @contents { holds(@blocks, @chains.blocks_of(head), bytes) }

spec fn holds(blocks: [Block], chain: [u32], bytes: [u8]) -> Bool {
  chain.size == spec_blocks_for(bytes.size) and every at in 0..bytes.size {
    chain[1 + at / 256] < blocks.size and blocks[chain[1 + at / 256]][at % 256] == bytes[at]
  }
}

pub spec fn spec_blocks_for(size: Int) -> Int { 1 + (size + 255) / 256 }

pub spec fn Pool.bytes_of(self, head: u32) -> [u8] { @contents.get(head) else [] }

pub spec fn Pool.blocks_of(self, head: u32) -> [u32] { @chains.blocks_of(head) }

pub spec fn Pool.spec_header(self, head: u32) -> Header {
  @headers.get(head) else Header { number: 0, page_count: 0, size: 0 }
}

// Whether this is the earlier pool, but for the links in its headers.
pub spec fn Pool.is_relinked(self, earlier: Pool) -> Bool {
  identical(@contents, earlier.contents)
    and identical(@chains, earlier.chains)
    and every head: u32 {
      @spec_header(head).number == earlier.spec_header(head).number
        and @spec_header(head).page_count == earlier.spec_header(head).page_count
        and @spec_header(head).size == earlier.spec_header(head).size
    }
}

// Whether every chain but one has the blocks that it had, so that its bookmarks are still good.
pub spec fn Pool.keeps_blocks_except(self, head: u32, earlier: Pool) -> Bool {
  every other: u32 {
    other == head or @blocks_of(other) == earlier.blocks_of(other)
  }
}

pub spec fn Pool.spec_capacity(self) -> Int { @blocks.size }

pub spec fn Pool.spec_free_count(self) -> Int { @chains.free_count }

// A place among a chain's bytes. `block` has the byte before it, and is the head at the start.
pub type Cursor { pub readonly head: u32, block: u32, pub readonly position: Size }

pub fn Cursor.start_of(head: u32) -> Cursor { Cursor { head, block: head, position: 0 } }

pub spec fn Cursor.is_in(self, pool: Pool) -> Bool {
  @position <= pool.bytes_of(@head).size
    and pool.chains.blocks_of(@head).get(spec_blocks_for(@position) - 1) == @block
}

pub spec fn Cursor.is_at_end(self, pool: Pool) -> Bool {
  @is_in(pool) and @position == pool.bytes_of(@head).size
}

// A bookmark is a cursor's position and block, as bytes that a chain can keep. It stays good for as
// long as its chain does, since blocks never move.
pub const bookmark_size = 8

pub type Bookmark = [u8; bookmark_size]

// Whether the bytes are a bookmark for this position, in the chain that has these blocks.
pub spec fn is_bookmark(bytes: [u8], blocks: [u32], position: Int) -> Bool {
  bytes.size == 8
    and number_at(bytes, 0) == position
    and blocks.get(spec_blocks_for(position) - 1) is some(block)
    and number_at(bytes, 4) == block
}

spec fn number_at(bytes: [u8], at: Int) -> Int {
  require 0 <= at and at + 4 <= bytes.size

  bytes[at] + 256 * (bytes[at + 1] + 256 * (bytes[at + 2] + 256 * bytes[at + 3]))
}

pub fn Pool.bookmark(self, cursor: Cursor) -> Bookmark {
  proved require cursor.is_in(self) and cursor.position < 1 << 32
  claim is_bookmark(result, @blocks_of(cursor.head), cursor.position)

  var bookmark: Bookmark = [0; bookmark_size]
  bookmark.store_le32(0, u32(cursor.position))
  bookmark.store_le32(4, cursor.block)
  bookmark
}

pub fn Cursor.at_bookmark(head: u32, bookmark: Bookmark) -> Cursor {
  Cursor { head, block: bookmark.load_le32(4), position: bookmark.load_le32(0) }
}

// How many blocks a chain of this many bytes takes, with its header.
pub fn blocks_for(size: Size) -> Size {
  claim result == spec_blocks_for(size)

  1 + size.ceil_div(block_size)
}

// Makes as many blocks as fit in `size` bytes, along with their links.
pub fn Pool.new(size: Size) -> Pool {
  require size <= max_size
  claim result.spec_capacity() == size / 260 and result.spec_free_count() == size / 260
  claim result.headers.is_empty()

  // The blocks aren't filled with zeros, since the system would only hand over their memory as each
  // was first used, and might have none left by then.
  count = size / (block_size + link_size)
  Pool {
    blocks: List.filled(count, [u8(0xff); block_size]),
    chains: Chains(count),
    headers: proof_only(SpecMap<u32, Header>()),
    contents: proof_only(SpecMap<u32, List<u8>>()),
  }
}

// How many blocks there are, free or not.
pub fn Pool.capacity(self) -> Size {
  claim result == @spec_capacity()

  @blocks.size
}

pub fn Pool.free_count(self) -> Size {
  claim result == @spec_free_count() <= @spec_capacity()

  @chains.free_count
}

pub fn Pool.header(self, head: u32) -> Header {
  proved require @headers.has(head)
  claim @headers.get(head) == result

  Header.read(@blocks[head])
}

pub fn Pool.set_header(edit self, head: u32, header: Header) {
  proved require @headers.has(head)
  claim identical(@headers, (old @headers).with_entry(head, header))
  claim identical(@contents, old @contents) and identical(@chains, old @chains)

  header.write(edit @blocks[head])
  @headers = proof_only(@headers.with_entry(head, header))
}

// Starts a chain that has no bytes yet, and returns its head.
pub fn Pool.start_chain(edit self, header: Header) -> u32 {
  proved require @spec_free_count() > 0
  claim not (old @headers).has(result) and result != no_block
  claim identical(@headers, (old @headers).with_entry(result, header))
  claim identical(@contents, (old @contents).with_entry(result, []))
  claim @keeps_blocks_except(result, old self)
  claim @spec_free_count() == old @spec_free_count() - 1
    and @spec_capacity() == (old self).spec_capacity()

  head = @chains.start()
  header.write(edit @blocks[head])
  @headers = proof_only(@headers.with_entry(head, header))
  @contents = proof_only(@contents.with_entry(head, []))
  head
}

// Whether there are enough free blocks to add `count` bytes at `end`.
pub spec fn Pool.can_append(self, end: Cursor, count: Int) -> Bool {
  end.is_at_end(self)
    and spec_blocks_for(end.position + count) - spec_blocks_for(end.position) <= @spec_free_count()
}

// Whether this is the earlier pool, but for one chain's bytes and the free blocks that those took.
pub spec fn Pool.only_grew_at(self, head: u32, earlier: Pool) -> Bool {
  (every other: u32 { other == head or @bytes_of(other) == earlier.bytes_of(other) })
    and @keeps_blocks_except(head, earlier)
    and earlier.blocks_of(head).size <= @blocks_of(head).size
    and (every i, block in earlier.blocks_of(head) { @blocks_of(head)[i] == block })
    and identical(@headers, earlier.headers)
    and @spec_capacity() == earlier.spec_capacity()
    and @spec_free_count() + spec_blocks_for(@bytes_of(head).size)
      == earlier.spec_free_count() + spec_blocks_for(earlier.bytes_of(head).size)
}

// How many bytes fit in the rest of a chain's last block, and in the free ones.
fn Pool.space_after(self, end: Cursor) -> Int {
  (block_size - end.position % block_size) % block_size + @free_count() * block_size
}

// Adds bytes to the chain whose end is at `end`, and moves that past them.
pub fn Pool.append(edit self, edit end: Cursor, bytes: [u8]) {
  require bytes.size <= @space_after(end)
  proved require @can_append(end, bytes.size)
  claim end.head == old end.head and end.is_at_end(self) and @only_grew_at(end.head, old self)
  claim @bytes_of(end.head) == (old self).bytes_of(end.head) + bytes

  var done = 0
  while done < bytes.size {
    // The chain has gained the bytes so far, and nothing else has changed.
    invariant @only_grew_at(end.head, old self)
    invariant @bytes_of(end.head) == (old self).bytes_of(end.head) + bytes[..done]

    count = min(block_size - end.position % block_size, bytes.size - done)
    @append_in_block(edit end, bytes[done..done + count])
    done += count
  }
}

fn Pool.append_in_block(edit self, edit end: Cursor, bytes: [u8]) {
  proved require @can_append(end, bytes.size) and 0 < bytes.size <= 256 - end.position % 256
  claim end.head == old end.head and end.is_at_end(self) and @only_grew_at(end.head, old self)
  claim @bytes_of(end.head) == (old self).bytes_of(end.head) + bytes

  offset = end.position % block_size
  if offset == 0 { end.block = @chains.extend(end.head, end.block) }
  @blocks[end.block][offset..offset + bytes.size].copy_from(bytes)
  end.position += bytes.size
  @contents = proof_only(@contents.with_entry(end.head, (old self).bytes_of(end.head) + bytes))
}

// Replaces the bytes at the cursor, which have to be in one block, and moves it past them.
pub fn Pool.overwrite(edit self, edit cursor: Cursor, bytes: [u8]) {
  spec start = old cursor.position
  spec earlier = (old self).bytes_of(old cursor.head)
  spec changed = earlier[..start] + bytes + earlier[start + bytes.size..]

  require 0 < bytes.size <= block_size - cursor.position % block_size
  proved require cursor.is_in(self) and cursor.position + bytes.size <= @bytes_of(cursor.head).size
  claim cursor.is_in(self) and cursor.head == old cursor.head
  claim cursor.position == start + bytes.size
  claim identical(@contents, (old @contents).with_entry(cursor.head, changed))
  claim identical(@headers, old @headers) and identical(@chains, old @chains)

  offset = cursor.position % block_size
  @skip(edit cursor, bytes.size)
  @blocks[cursor.block][offset..offset + bytes.size].copy_from(bytes)
  @contents = proof_only(@contents.with_entry(cursor.head, changed))
}

// Fills `output` with the bytes at the cursor, and moves it past them.
pub fn Pool.read(self, edit cursor: Cursor, edit output: [u8]) {
  spec start = old cursor.position

  proved require cursor.is_in(self) and cursor.position + output.size <= @bytes_of(cursor.head).size
  claim cursor.is_in(self) and cursor.head == old cursor.head
  claim cursor.position == start + output.size
  claim output == @bytes_of(cursor.head)[start..start + output.size]

  var done = 0
  while done < output.size {
    invariant 0 <= done <= output.size and cursor.position == start + done

    // The bytes so far are the chain's.
    invariant every at in 0..done { output[at] == @bytes_of(cursor.head)[start + at] }

    offset = cursor.position % block_size
    count = min(block_size - offset, output.size - done)
    @skip(edit cursor, count)
    output[done..done + count].copy_from(@blocks[cursor.block][offset..offset + count])
    done += count
  }
}

pub fn Pool.skip(self, edit cursor: Cursor, count: Size) {
  proved require cursor.is_in(self) and cursor.position + count <= @bytes_of(cursor.head).size
  claim cursor.is_in(self) and cursor.head == old cursor.head
  claim cursor.position == old cursor.position + count

  for length in blocks_for(cursor.position)..blocks_for(cursor.position + count) {
    invariant @chains.blocks_of(cursor.head).get(length - 1) == cursor.block

    cursor.block = @chains.next(cursor.block)
  }

  cursor.position += count
}

// Frees a chain of `size` bytes.
pub fn Pool.release(edit self, head: u32, size: Size) {
  proved require @headers.has(head) and size == @bytes_of(head).size
  claim identical(@headers, (old @headers).without(head))
  claim identical(@contents, (old @contents).without(head))
  claim @keeps_blocks_except(head, old self)
  claim @spec_free_count() == old @spec_free_count() + spec_blocks_for(size)
  claim @spec_capacity() == (old self).spec_capacity()

  var end = Cursor.start_of(head)
  @skip(edit end, size)
  @chains.release(head, end.block, blocks_for(size))
  @headers = proof_only(@headers.without(head))
  @contents = proof_only(@contents.without(head))
}
