// The memory in which a pocket organiser keeps its suspended applications.

import pagepress { page_size }

// Each page's size takes two bytes of the memory, just before the page.
const size_field = 2

pub type Organiser { capacity: Size, memory: List<u8> = [] } where memory.size <= capacity

// Where an application's pages are in the memory of the organiser that suspended it.
pub type Suspended { start: Size, end: Size }

pub fn Organiser.new(capacity: Size) -> Organiser { Organiser { capacity } }

pub fn Organiser.bytes_used(self) -> Size { @memory.size }

// Compresses a heap into the memory. If it doesn't all fit, this keeps none of it and returns none.
pub fn Organiser.suspend(edit self, heap: [u8]) -> Suspended? {
  require heap.size % page_size == 0

  start = @memory.size
  var buffer = [u8(0); pagepress.max_compressed_size]
  for page in heap.chunks(page_size) {
    size = pagepress.compress_into(page, edit buffer)
    if @memory.size + size_field + size > @capacity {
      @memory.truncate(start)
      return none
    }

    @memory.extend(u16(size).le_bytes())
    @memory.extend(buffer[..size])
  }

  Suspended { start, end: @memory.size }
}

// Returns a suspended application's heap.
pub fn Organiser.restore(self, app: Suspended) -> List<u8> {
  var heap = List<u8>(), at = app.start
  while at < app.end {
    start = at + size_field
    at = start + @memory.load_le16(at)
    heap.append(pagepress.decompress(@memory[start..at]))
  }

  heap
}
