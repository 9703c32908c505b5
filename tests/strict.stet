// A user's program that mustn't panic. test/importer.sh releases it in a project of its own, where
// the package's own proof that it can't panic doesn't count.

must not panic
must terminate

import pagepress { max_compressed_size, page_size }

fn main() {
  var output = [u8(0); max_compressed_size]
  size = pagepress.compress_into([u8(7); page_size], edit output)
  Console.print("{size} bytes")
}
