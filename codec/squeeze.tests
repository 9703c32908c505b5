import ../tests/pages { random_page }
import ./shorts { no_shorts }

// The planes from 0 and from 128 have every mask between them.
fn plane_from(first_mask: Int) -> Plane {
  var plane = [u8(0); plane_size]
  for group in 0..plane_size { plane[group] = u8(first_mask + group) }
  plane
}

fn selected_items(bytes: [u8], item_size: Size, selected: Plane) -> List<u8> {
  var kept = List<u8>()
  for i, item in bytes.chunks(item_size) {
    if (selected[i / 8] >> (i % 8)) & 1 == 1 { kept.extend(item) }
  }

  kept
}

test "the selected words follow the tags' place" {
  page = random_page(1)
  selected = each(plane_from(0), plane_from(128), [u8(0); plane_size], [u8(0xff); plane_size])
  expected = selected_items(page, 4, selected)
  var output = List.filled(tags_size + expected.size, u8(7))
  squeeze_words(page, selected, edit output)
  expect output[tags_size..] == expected
}

test "the selected numbers come first, and then a row of zeros" {
  bytes = copy random_page(2)[..2 * words_per_page]
  selected = each(plane_from(0), plane_from(128), [u8(0); plane_size], [u8(0xff); plane_size])
  group_count = each(0, 1, 5, plane_size)
  expected = selected_items(bytes[..16 * group_count], 2, selected)
  var shorts = no_shorts
  shorts[..bytes.size].copy_from(bytes)
  expect 2 * squeeze_shorts(edit shorts, selected, group_count) == expected.size
  expect shorts[..expected.size + row_size] == expected + [u8(0); row_size]
}
