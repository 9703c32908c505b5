// An application's bookkeeping. It's kept in the application's own first block, so there's no table
// to fill up, and only room limits how many there are.

pub const block_size = 256

pub type Block = [u8; block_size]

// Stands for a link that leads nowhere. No store has this many blocks.
pub const no_block = u32.max_value()

// An application is known by the index of its first block, which is called its head.
pub data Header {
  number: u32,
  page_count: u32,

  // How many bytes are in the blocks that follow.
  size: u32,

  // The heads of its neighbors in the queue.
  older: u32 = no_block,
  newer: u32 = no_block,

  // The heads of its children in the index.
  left: u32 = no_block,
  right: u32 = no_block,
}

pub fn Header.read(block: Block) -> Header {
  Header {
    number: block.load_le32(0),
    page_count: block.load_le32(4),
    size: block.load_le32(8),
    older: block.load_le32(12),
    newer: block.load_le32(16),
    left: block.load_le32(20),
    right: block.load_le32(24),
  }
}

pub fn Header.write(self, edit block: Block) {
  claim Header.read(block) == self

  block.store_le32(0, @number)
  block.store_le32(4, @page_count)
  block.store_le32(8, @size)
  block.store_le32(12, @older)
  block.store_le32(16, @newer)
  block.store_le32(20, @left)
  block.store_le32(24, @right)
}
