import random
import ../tests/pages { mixed_page, noise_page }
import ../tests/plain

fn unpacked(packed: [u8]) -> List<u8> {
  var page = noise_page(0)
  unpack(packed, edit page)
  page
}

test "it undoes the plain version's packing" (seed: Int) {
  page = mixed_page(seed)
  packed = plain.pack(page)
  expect packed_size(packed) == packed.size
  expect unpacked(packed) == page
}

// No packer writes these. They name entries that were never filled, have padding that isn't zero,
// and can be larger than a page.
test "it reads any tags and sections as the plain version does" (seed: Int) {
  var rng = random.new(seed), bytes = List<u8>()
  for _ in 0..2 {
    planes = [List.filled(128, u8(0)), List.filled(128, u8(0xff)), rng.bytes(128), rng.bytes(128)]
    bytes.extend(planes[rng.below(4)])
  }

  size = packed_size(bytes) else panic("the tags are all there")
  bytes.append(rng.bytes(size - bytes.size))
  expect plain.unpack(bytes) == unpacked(bytes)
}

test "tags that are cut short give no size" {
  expect packed_size(List.filled(255, u8(0))) is none
  expect packed_size(List.filled(256, u8(0))) == 256
}
