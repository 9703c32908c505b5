// The rules as a caller sees them. This file has no "pub module" line, so the package's users can't
// import it.

// A claim says nothing of a call that panics, so without this, a new `require` in the package would
// quietly narrow these rules.
must not panic

import ./codec/round_trip
import ./pagepress { compress, compress_into, decompress, decompress_into }

// Every page comes back byte for byte.
pub fn comes_back(page: [u8]) -> Bool {
  require page.size == 4096
  claim result

  compressed = compress(page)
  restored = decompress(compressed) catch _ { return false }
  proof round_trip.restoring_undoes_compressing(page, compressed, restored)
  restored == page
}

// So it does in the caller's own buffers, whatever earlier pages have left in them.
pub fn comes_back_into(page: [u8], edit output: [u8], edit restored: [u8]) -> Bool {
  require page.size == 4096, output.size >= 4097, restored.size == 4096
  claim result

  size = compress_into(page, edit output)
  decompress_into(output[..size], edit restored) catch _ { return false }
  proof round_trip.restoring_undoes_compressing(page, output[..size], restored)
  restored == page
}

// Any input at all is either accepted by both ways of restoring, or refused by both.
pub fn is_answered(input: [u8], edit page: [u8]) -> Bool {
  require page.size == 4096
  claim result

  var is_refused = false
  decompress_into(input, edit page) catch _ { is_refused = true }
  _ = decompress(input) catch _ { return is_refused }
  not is_refused
}

// A compressed page that has lost any of its last bytes is refused, and for that reason.
pub fn is_refused_when_cut(page: [u8], lost: Size) -> Bool {
  require page.size == 4096, lost > 0
  claim result

  compressed = compress(page)
  cut = compressed[..max(0, compressed.size - lost)]
  proof round_trip.no_page_begins_another(cut, compressed)
  _ = decompress(cut) catch e { return e is :truncated }
  false
}

// So is one that has anything after it, even another page.
pub fn is_refused_when_extended(page: [u8], input: [u8]) -> Bool {
  require page.size == 4096
  claim result

  compressed = compress(page)
  if input.size == compressed.size or not input.starts_with(compressed) { return true }
  proof round_trip.no_page_begins_another(compressed, input)
  _ = decompress(input) catch e { return e is :trailing_bytes }
  false
}
