// A user's program that mustn't panic. test/importer.sh releases it in a project of its own, where
// the package's own proof that it can't panic doesn't count. It makes every call on any input, and
// relies on each size that README.md promises without testing it.

must not panic
must terminate

import pagepress { max_compressed_size, page_size }

pub fn compress_both_ways(page: [u8]) -> List<u8> {
  require page.size == page_size

  var output = [u8(0); max_compressed_size]
  compressed = pagepress.compress(page)
  output[..compressed.size].copy_from(compressed)
  size = pagepress.compress_into(page, edit output)
  copy output[..size]
}

pub fn restore_both_ways(input: [u8]) -> Text {
  var page = [u8(0); page_size]
  pagepress.decompress_into(input, edit page) catch _ {}
  restored = pagepress.decompress(input) catch e { return "{e}" }
  page.copy_from(restored)
  "a page of {page[0]}s"
}

fn main() {
  compressed = compress_both_ways([u8(7); page_size])
  Console.print("{compressed.size} bytes for {restore_both_ways(compressed)}")
}
