import ../tests/pages { mixed_page, page_starting_with, random_page }
import ../tests/plain

fn packed(page: [u8]) -> List<u8> {
  var output = List.filled(2 * page_size, u8(0xff))
  size = pack(page, edit output) else panic("any packed page fits in two pages")
  copy output[..size]
}

test "the format, worked by hand" {
  // The upper bits of 0x400 are 1, which hashes to position 9, and those of 5 hash to position 0.
  // So the tags are new, zero, exact, partial, and partial against the entry's first value of zero.
  page = page_starting_with([0x400, 0, 0x400, 0x7ff, 5])
  matches = [u8(0b11100)] + List.filled(127, u8(0))
  differs = [u8(0b11001)] + List.filled(127, u8(0))
  rest: List<u8> = [0x00, 0x04, 0, 0, 0x99, 0x00, 0xff, 0b0001_0111, 0]
  expect packed(page) == matches + differs + rest
}

test "it packs as the plain version does" (seed: Int) {
  page = mixed_page(seed)
  expect packed(page) == plain.pack(page)
}

test "it packs as the plain version does when every word has the same tag" {
  page = each(
    page_starting_with([]),
    page_starting_with([u32.max_value(); 1024]),
    page_starting_with(List.filled_by(1024, i => u32(1 + i % 1023))),
    random_page(1),
  )

  expect packed(page) == plain.pack(page)
}

test "it writes nothing unless the whole packed page fits" {
  page = mixed_page(1)
  size = packed(page).size
  var output = List.filled(size, u8(7))
  expect pack(page, edit output[..size - 1]) is none and output.all(byte => byte == 7)
  expect pack(page, edit output) == size
}
