// A user's program that mustn't panic. slow/importer.sh releases it in a project of its own, where
// the package's own proof that it can't panic doesn't count. It makes every call on any input, and
// relies on each size that README.md promises without testing it.

must not panic
must terminate

import pagepress { Refused, Store, max_compressed_size, page_size }

pub fn compress_both_ways(page: [u8]) -> List<u8> {
  require page.size == page_size

  var output = [u8(0); max_compressed_size]
  compressed = pagepress.compress(page)
  output[..compressed.size].copy_from(compressed)
  size = pagepress.compress_into(page, edit output)
  copy output[..size]
}

pub fn restore_both_ways(input: [u8]) -> Text {
  var page = [u8(0); page_size]
  pagepress.decompress_into(input, edit page) catch _ {}
  restored = pagepress.decompress(input) catch e { return "{e}" }
  page.copy_from(restored)
  "a page of {page[0]}s"
}

// Moves an application to another number, and returns the room that's left.
pub fn renumber(edit store: Store, from: u32, to: u32) -> Size fails Refused {
  var heap = List.filled(store.page_count(from) * page_size, u8(0))
  store.resume(from, edit heap)
  store.suspend(to, heap)
  store.free_room()
}

pub fn use_store(size: Int, heap: [u8], page_number: Int) -> Text fails Refused {
  var store = Store(size), page = [u8(0); page_size]
  quoted = Store.cost_of(heap)
  store.suspend(1, heap)
  room = renumber(edit store, 1, 2) + store.cost(2)
  store.read_page(2, page_number, edit page)
  discarded = store.suspend_making_room(3, heap)
  for number in store.numbers() { store.discard(number) }
  "{quoted} of {room} bytes for a heap of {page[0]}s, with {discarded} discarded"
}

fn main() {
  compressed = compress_both_ways([u8(7); page_size])
  Console.print("{compressed.size} bytes for {restore_both_ways(compressed)}")
  Console.print(use_store(65_536, [u8(7); page_size], 0) catch e { "{e}" })
}
