import random

fn noise_page(seed: Int) -> List<u8> {
  var rng = random.new(seed)
  rng.bytes(page_size)
}

fn blank_page() -> List<u8> { List.filled(page_size, u8(0)) }

// One page for each marker.
fn page_of_each_kind() -> List<List<u8>> { [blank_page(), noise_page(1)] }

test "a blank page takes one byte" {
  expect compress(blank_page()) == [0]
  expect decompress([0]) == blank_page()
}

test "a page that won't shrink is stored as it is" (seed: Int) {
  page = noise_page(seed)
  expect compress(page) == [u8(1)] + page
  expect decompress(compress(page)) == page
}

test "input that's cut short anywhere is refused" {
  var restored = noise_page(2)
  for page in page_of_each_kind() {
    compressed = compress(page)
    for size in 0..compressed.size {
      expect decompress_into(compressed[..size], edit restored) fails :truncated
    }
  }

  expect restored == noise_page(2)
}

test "input with anything after the page is refused" (extra: u8) {
  for page in page_of_each_kind() {
    expect decompress(compress(page) + [extra]) fails :trailing_bytes
  }
}

test "an unknown marker is refused" {
  for marker in 2..=255 {
    expect decompress([u8(marker)]) fails :unknown_marker(found) and found == marker
  }
}

test "what was in the caller's buffers makes no difference, and the rest of them is kept" {
  for page in page_of_each_kind() {
    before = noise_page(3) + noise_page(4)
    var output = copy before
    size = compress_into(page, edit output)
    expect output == compress(page) + before[size..]

    var restored = noise_page(5)
    decompress_into(output[..size], edit restored)
    expect restored == page
  }
}

test "a refusal says what's wrong" {
  expect "{Damaged.truncated}" == "the compressed page is cut short"
  expect "{Damaged.trailing_bytes}" == "there's more data after the compressed page"
  expect "{Damaged.unknown_marker(9)}" == "a compressed page can't begin with the byte 9"
}
