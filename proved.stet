// The rules as a caller sees them. This file has no "pub module" line, so the package's users can't
// import it.

// A claim says nothing of a call that panics, so without this, a new `require` in the package would
// quietly narrow these rules.
must not panic

import ./codec/round_trip
import ./pagepress { Store, compress, compress_into, decompress, decompress_into }
import ./store/model { compressed_size, compressed_total, heap_cost }
import ./store/store { are_alike }

// Every page comes back byte for byte.
pub fn comes_back(page: [u8]) -> Bool {
  require page.size == 4096
  claim result

  compressed = compress(page)
  restored = decompress(compressed) catch _ { return false }
  proof round_trip.restoring_undoes_compressing(page, compressed, restored)
  restored == page
}

// So it does in the caller's own buffers, whatever earlier pages have left in them.
pub fn comes_back_into(page: [u8], edit output: [u8], edit restored: [u8]) -> Bool {
  require page.size == 4096, output.size >= 4097, restored.size == 4096
  claim result

  size = compress_into(page, edit output)
  decompress_into(output[..size], edit restored) catch _ { return false }
  proof round_trip.restoring_undoes_compressing(page, output[..size], restored)
  restored == page
}

// Any input at all is either accepted by both ways of restoring, or refused by both.
pub fn is_answered(input: [u8], edit page: [u8]) -> Bool {
  require page.size == 4096
  claim result

  var is_refused = false
  decompress_into(input, edit page) catch _ { is_refused = true }
  _ = decompress(input) catch _ { return is_refused }
  not is_refused
}

// A compressed page that has lost any of its last bytes is refused, and for that reason.
pub fn is_refused_when_cut(page: [u8], lost: Size) -> Bool {
  require page.size == 4096, lost > 0
  claim result

  compressed = compress(page)
  cut = compressed[..max(0, compressed.size - lost)]
  proof round_trip.no_page_begins_another(cut, compressed)
  _ = decompress(cut) catch e { return e is :truncated }
  false
}

// So is one that has anything after it, even another page.
pub fn is_refused_when_extended(page: [u8], input: [u8]) -> Bool {
  require page.size == 4096
  claim result

  compressed = compress(page)
  if input.size == compressed.size or not input.starts_with(compressed) { return true }
  proof round_trip.no_page_begins_another(compressed, input)
  _ = decompress(input) catch e { return e is :trailing_bytes }
  false
}

// The store's own claims say what each call does to a plain list of heaps. These say what that
// means for a caller, with any store that there can be.

// A heap that was accepted comes back byte for byte, and then its room is free again.
pub fn heap_comes_back(edit store: Store, number: u32, heap: [u8], edit buffer: [u8]) -> Bool {
  require buffer.size == heap.size
  claim result

  store.discard(number) catch _ {}
  room = store.free_room()
  store.suspend(number, heap) catch _ { return true }
  store.resume(number, edit buffer) catch _ { return false }
  buffer == heap and store.free_room() == room
}

pub type Call = suspend | resume | discard

// No call under another number, whether or not it's refused, disturbs an application's pages.
pub fn others_are_kept(
  edit store: Store,
  number: u32,
  page_number: Int,
  call: Call,
  other: u32,
  edit heap: [u8],
) -> Bool {
  require other != number
  claim result

  var before = [u8(0); 4096], after = [u8(0); 4096]
  store.read_page(number, page_number, edit before) catch _ { return true }
  match call {
    :suspend => store.suspend(other, heap) catch _ {}
    :resume => store.resume(other, edit heap) catch _ {}
    :discard => store.discard(other) catch _ {}
  }

  store.read_page(number, page_number, edit after) catch _ { return false }
  after == before
}

// A new application is accepted exactly when its quoted cost fits, and takes just that much room.
pub fn is_accepted_when_it_fits(edit store: Store, number: u32, heap: [u8]) -> Bool {
  claim result

  store.discard(number) catch _ {}
  room = store.free_room()
  cost = Store.cost_of(heap) catch _ { return heap.size == 0 or heap.size % 4096 != 0 }
  store.suspend(number, heap) catch e {
    return cost > room and e is :no_room(lacking) and lacking == cost - room
  }

  cost <= room and store.free_room() == room - cost
}

// When a heap fits anyway, making room discards nothing, and leaves the store as suspending does.
pub fn is_plain_when_it_fits(store: Store, number: u32, heap: [u8]) -> ProofOnly<Bool> {
  claim result

  var plain = copy store, roomy = copy store
  plain.suspend(number, heap) catch _ { return proof_only(true) }
  discarded = roomy.suspend_making_room(number, heap) catch _ { return proof_only(false) }
  proof_only(discarded == 0 and are_alike(roomy, plain))
}

// Making room never damages another application. One is lost only whole, and only if the call
// succeeded and said that it discarded some.
pub fn others_are_kept_or_discarded(
  edit store: Store,
  number: u32,
  page_number: Int,
  other: u32,
  heap: [u8],
) -> Bool {
  require other != number
  claim result

  var before = [u8(0); 4096], after = [u8(0); 4096]
  store.read_page(number, page_number, edit before) catch _ { return true }
  discarded = store.suspend_making_room(other, heap) catch _ { 0 }
  store.read_page(number, page_number, edit after) catch e {
    return e is :not_there and discarded > 0
  }

  after == before
}

// The heap that room was made for comes back byte for byte.
pub fn comes_back_after_making_room(
  edit store: Store,
  number: u32,
  heap: [u8],
  edit buffer: [u8],
) -> Bool {
  require buffer.size == heap.size
  claim result

  _ = store.suspend_making_room(number, heap) catch _ { return true }
  store.resume(number, edit buffer) catch _ { return false }
  buffer == heap
}

// An empty store of 64 KiB or more has at least 97% of its size as room.
pub fn has_enough_room(size: Int) -> Bool {
  require 65_536 <= size <= 1 << 30
  claim result

  store = Store(size) catch _ { return false }
  97 * size <= 100 * store.free_room() and store.free_room() <= size
}

// A heap costs at least its pages' compressed sizes, and at most 3%, 4 bytes a page and 1 KiB more.
pub proof fn cost_is_within_limits(heap: [u8]) {
  spec page_count = heap.size / 4096
  spec total = compressed_total(heap, page_count)

  claim total <= heap_cost(heap) <= total * 103 / 100 + 4 * page_count + 1024
}

// The sizes that a cost adds up are those that `compress` gives.
pub fn is_counted_as_compressed(page: [u8]) -> Size {
  require page.size == 4096
  claim result == compressed_size(page)

  compress(page).size
}
