// Compresses pointer-filled memory pages against a tiny dictionary of recent words.
//
// The format is described in codec/format.stet. It has no checksum, so a flipped bit can give a
// wrong page. A Store keeps whole heaps of such pages, in a fixed amount of memory.

pub module

// Restoring is handed damaged input, so each index and sum in the package has to be proved safe.
must not panic
must terminate
must be proved

import ./codec/format { blank_marker, packed_marker, stored_marker }
import ./codec/model {
  has_unknown_marker, is_compressed, is_one_page, is_restored, is_too_long, is_too_short,
}
import ./codec/packer
import ./codec/tags { packed_size }
import ./codec/unpacker
import ./store/store

pub const page_size = format.page_size

// The size of a page that won't shrink, which is stored as it is after a one-byte marker.
pub const max_compressed_size = page_size + 1

// Keeps suspended applications in a fixed amount of memory. Its calls are in store/store.stet.
pub type Store = store.Store

// Why a Store refused a call.
pub type Refused = store.Refused

const all_zeros = [u8(0); page_size]

// Why some bytes aren't exactly one compressed page.
pub type Damaged = truncated | trailing_bytes | unknown_marker(u8)

pub Damaged is Shown {
  fn text(self) -> Text {
    match self {
      :truncated => "the compressed page is cut short"
      :trailing_bytes => "there's more data after the compressed page"
      :unknown_marker(marker) => "a compressed page can't begin with the byte {marker}"
    }
  }
}

// Returns a page's compressed bytes.
pub fn compress(page: [u8]) -> List<u8> {
  require page.size == page_size
  claim result.size <= max_compressed_size
  claim result.size < page_size or result == [stored_marker] + page
  claim is_compressed(page, result)

  var output = [u8(0); max_compressed_size]
  size = compress_into(page, edit output)
  copy output[..size]
}

// Returns the page that `compressed` holds.
pub fn decompress(compressed: [u8]) -> List<u8> fails Damaged {
  claim succeeds == is_one_page(compressed)
  claim if is_too_short(compressed) { fails :truncated }
  claim if is_too_long(compressed) { fails :trailing_bytes }
  claim if has_unknown_marker(compressed) { fails :unknown_marker(byte) and byte == compressed[0] }
  claim if succeeds { result.size == page_size }
  claim if succeeds { is_restored(compressed, result) }
  claim if succeeds and compressed[0] == stored_marker { result == compressed[1..] }
  claim terminates

  var page = List.filled(page_size, u8(0))
  decompress_into(compressed, edit page)
  page
}

// Writes a page's compressed bytes at the start of `output`, and returns how many there are. The
// rest of `output` is left as it was.
pub fn compress_into(page: [u8], edit output: [u8]) -> Size {
  require page.size == page_size, output.size >= max_compressed_size

  // A user's `must not panic` can only rely on a size that has a short claim to itself.
  claim result <= max_compressed_size

  // The page shrinks, or else it's stored as it is after one byte.
  claim 1 <= result < page_size
    or (result == page_size + 1 and output[..result] == [stored_marker] + page)
  claim is_compressed(page, output[..result])
  claim output[result..] == (old output)[result..]
  claim never allocates

  // Comparing two slices takes many bytes at a step, and `all` would take one.
  if page == all_zeros {
    output[0] = blank_marker
    return 1
  }

  // This leaves room only for a result that, with its marker, is smaller than the page.
  if packer.pack(page, edit output[1..page_size - 1]) is some(size) {
    output[0] = packed_marker
    return 1 + size
  }

  output[0] = stored_marker
  output[1..max_compressed_size].copy_from(page)
  max_compressed_size
}

// Overwrites `page` with the page that `compressed` holds. If it fails, `page` is left as it was.
pub fn decompress_into(compressed: [u8], edit page: [u8]) fails Damaged {
  require page.size == page_size
  claim succeeds == is_one_page(compressed)
  claim if is_too_short(compressed) { fails :truncated }
  claim if is_too_long(compressed) { fails :trailing_bytes }
  claim if has_unknown_marker(compressed) { fails :unknown_marker(byte) and byte == compressed[0] }
  claim if succeeds { is_restored(compressed, page) } else { page == old page }
  claim if succeeds and compressed[0] == stored_marker { page == compressed[1..] }
  claim never allocates
  claim terminates

  marker = compressed.first() else fail :truncated
  if marker == blank_marker {
    check_size(compressed, 1)
    page.fill(0)
  } else if marker == stored_marker {
    check_size(compressed, max_compressed_size)
    page.copy_from(compressed[1..])
  } else if marker == packed_marker {
    packed = compressed[1..]
    check_size(packed, packed_size(packed) else fail :truncated)
    unpacker.unpack(packed, edit page)
  } else {
    fail :unknown_marker(marker)
  }
}

fn check_size(compressed: [u8], expected: Size) fails Damaged {
  if compressed.size < expected { fail :truncated }
  if compressed.size > expected { fail :trailing_bytes }
}
