import random
import ../tests/pages { mixed_page, odd_packed_page, page_starting_with, random_page }
import ../tests/plain

// A test has no AVX-512, so `unpack` alone would never run the version for it.
fn unpacked(packed: [u8]) -> List<u8> {
  var page = random_page(0), by_rows = random_page(1), by_words = random_page(2)
  unpack(packed, edit page)
  row_unpacker.unpack(packed, edit by_rows)
  word_unpacker.unpack(packed, edit by_words)
  expect by_rows == page and by_words == page
  page
}

test "it undoes the plain version's packing" (seed: Int) {
  page = mixed_page(seed)
  packed = plain.pack(page)
  expect packed_size(packed) == packed.size
  expect unpacked(packed) == page
}

// The longest chains fill a row. These also fill each list in the scratch memory, or leave it
// empty.
test "it undoes the plain version's packing when a run of words has the same tag" {
  run = each(
    List.filled(1024, u32.max_value()),
    List.filled_by(1024, i => u32(1 + i * 389 % 1023)),
    List.filled_by(1024, i => u32(0x2000_0000 + i * 389 % 1024)),
    List.filled_by(1024, i => u32((i + 1) * 1025)),
  )

  count = each(0, 1, 15, 16, 17, 512, 1023, 1024)
  page = page_starting_with(List.filled(each(0, 1024 - count), u32(0)) + run[..count])
  expect unpacked(plain.pack(page)) == page
}

// No packer writes these. They name entries that were never filled, have padding that isn't zero,
// and can be larger than a page.
test "it reads any tags and sections as the plain version does" (seed: Int) {
  var rng = random.new(seed), bytes = List<u8>()
  for _ in 0..2 {
    planes = [List.filled(128, u8(0)), List.filled(128, u8(0xff)), rng.bytes(128), rng.bytes(128)]
    bytes.extend(planes[rng.below(4)])
  }

  size = packed_size(bytes) else panic("the tags are all there")
  bytes.append(rng.bytes(size - bytes.size))
  expect plain.unpack(bytes) == unpacked(bytes)
}

test "it reads runs of tags and long chains of matches as the plain version does" (seed: Int) {
  packed = odd_packed_page(seed)
  expect plain.unpack(packed) == unpacked(packed)
}

test "tags that are cut short give no size" {
  expect packed_size(List.filled(255, u8(0))) is none
  expect packed_size(List.filled(256, u8(0))) == 256
}
