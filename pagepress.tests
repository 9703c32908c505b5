import sim
import ./tests/pages {
  barely_packable_page, blank_page, mixed_page, noise_page, page_starting_with, random_page,
}
import ./tests/plain

// One page for each marker. The packed one has every tag.
fn page_of_each_kind() -> List<List<u8>> {
  [blank_page(), random_page(1), page_starting_with([0x400, 0, 0x400, 0x7ff, 5])]
}

fn page_ending_in_one() -> List<u8> { page_starting_with(List.filled(1023, u32(0)) + [1]) }

test "every page comes back" (seed: Int) {
  page = mixed_page(seed)
  expect decompress(compress(page)) == page
}

test "a page with one word that isn't zero comes back" {
  var page = blank_page()
  page.store_le32(4 * each(0, 1, 63, 64, 1023), each(u32(1), 1023, 1024, 1 << 31, u32.max_value()))
  expect decompress(compress(page)) == page
}

test "a page whose only word is its last takes 260 bytes" {
  var expected = List.filled(260, u8(0))
  for (at, byte) in [(0, 2), (128, 0x80), (256, 0x80), (258, 1)] { expected[at] = u8(byte) }
  expect compress(page_ending_in_one()) == expected
}

test "an entry that was never filled is zero, and padding is ignored" {
  var compressed = compress(page_ending_in_one())
  compressed[257] = 0xf5
  compressed[259] = 0xfc
  expect decompress(compressed) == page_ending_in_one()
  expect decompress(compressed[..259]) fails :truncated
}

test "a page's bytes don't depend on the pages before it" (first: Int, second: Int) {
  alone = compress(mixed_page(second))
  other = compress(mixed_page(first))
  expect compress(mixed_page(second)) == alone
  expect decompress(other) == mixed_page(first) and decompress(alone) == mixed_page(second)
}

test "a page is packed only if that makes it smaller" {
  smaller = barely_packable_page(4)
  expect compress(smaller) == [u8(2)] + plain.pack(smaller) and compress(smaller).size == 4095
  expect decompress(compress(smaller)) == smaller

  no_smaller = barely_packable_page(5)
  expect compress(no_smaller) == [u8(1)] + no_smaller
}

test "a packed page that's larger than it need be is still read" {
  page = noise_page(0)
  expect decompress([u8(2)] + plain.pack(page)) == page
}

test "with a damaged tag, a page is read or refused as the plain version does it" (seed: Int) {
  var packed = plain.pack(mixed_page(seed))
  packed[Sim.below(256)] ^= u8(1) << Sim.below(8)
  match plain.unpack(packed) {
    some(page) => expect decompress([u8(2)] + packed) == page
    none => expect decompress([u8(2)] + packed) fails :truncated | :trailing_bytes
  }
}

test "a blank page takes one byte" {
  expect compress(blank_page()) == [0]
  expect decompress([0]) == blank_page()
}

test "a page that won't shrink is stored as it is" (seed: Int) {
  page = random_page(seed)
  expect compress(page) == [u8(1)] + page
  expect decompress(compress(page)) == page
}

test "input that's cut short anywhere is refused" {
  var restored = random_page(2)
  for page in page_of_each_kind() {
    compressed = compress(page)
    for size in 0..compressed.size {
      expect decompress_into(compressed[..size], edit restored) fails :truncated
    }
  }

  expect restored == random_page(2)
}

test "input with anything after the page is refused" (extra: u8) {
  for page in page_of_each_kind() {
    expect decompress(compress(page) + [extra]) fails :trailing_bytes
  }
}

test "an unknown marker is refused" {
  for marker in 3..=255 {
    expect decompress([u8(marker)]) fails :unknown_marker(found) and found == marker
  }
}

test "what was in the caller's buffers makes no difference, and the rest of them is kept" {
  for page in page_of_each_kind() {
    before = random_page(3) + random_page(4)
    var output = copy before
    size = compress_into(page, edit output)
    expect output == compress(page) + before[size..]

    var restored = random_page(5)
    decompress_into(output[..size], edit restored)
    expect restored == page
  }
}

test "a refusal says what's wrong" {
  expect "{Damaged.truncated}" == "the compressed page is cut short"
  expect "{Damaged.trailing_bytes}" == "there's more data after the compressed page"
  expect "{Damaged.unknown_marker(9)}" == "a compressed page can't begin with the byte 9"
}
