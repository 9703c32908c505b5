// test/stack.sh counts the stack of the two calls for a page that use no heap.

must terminate
must be proved

import pagepress { max_compressed_size, page_size }

export fn compress_into(page: [u8], edit output: [u8]) -> Int {
  if page.size != page_size or output.size < max_compressed_size { return 0 }
  pagepress.compress_into(page, edit output)
}

export fn decompress_into(compressed: [u8], edit page: [u8]) -> Bool {
  if page.size != page_size { return false }
  pagepress.decompress_into(compressed, edit page) catch _ { return false }
  true
}
