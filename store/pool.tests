import random

const any_header = Header {
  number: 1,
  page_count: 2,
  size: 3,
  older: 4,
  newer: 5,
  left: 6,
  right: 7,
}

fn bytes_of(seed: Int, size: Size) -> List<u8> {
  var rng = random.new(seed)
  rng.bytes(size)
}

fn Pool.add(edit self, bytes: [u8]) -> u32 {
  head = @start_chain(any_header)
  var end = Cursor.start_of(head)
  @append(edit end, bytes)
  head
}

fn Pool.bytes_at(self, head: u32, from: Size, size: Size) -> List<u8> {
  var cursor = Cursor.start_of(head), output = List.filled(size, u8(0))
  @skip(edit cursor, from)
  @read(edit cursor, edit output)
  output
}

test "a block takes 260 bytes, with its link" {
  expect Pool(259).free_count() == 0
    and Pool(260).free_count() == 1
    and Pool(2599).free_count() == 9
}

test "bytes that are added in two parts can be read from anywhere" {
  bytes = bytes_of(1, 768)
  cut = each(0, 1, 255, 256, 257, 768)
  var pool = Pool(4 * 260)
  head = pool.start_chain(any_header)
  var end = Cursor.start_of(head)
  pool.append(edit end, bytes[..cut])
  pool.append(edit end, bytes[cut..])
  expect pool.free_count() == 0 and pool.header(head) == any_header

  from = each(0, 1, 255, 256, 257, 768)
  expect pool.bytes_at(head, from, 768 - from) == bytes[from..]
}

test "a bookmark leads back to its place, even after the chain has grown" {
  bytes = bytes_of(1, 768)
  cut = each(0, 1, 255, 256, 257, 768)
  var pool = Pool(4 * 260)
  head = pool.start_chain(any_header)
  var end = Cursor.start_of(head)
  pool.append(edit end, bytes[..cut])
  bookmark = pool.bookmark(end)
  pool.append(edit end, bytes[cut..])

  var cursor = Cursor.at_bookmark(head, bookmark), rest = List.filled(768 - cut, u8(0))
  pool.read(edit cursor, edit rest)
  expect rest == bytes[cut..]
}

test "overwriting changes just the bytes at the cursor" {
  bytes = bytes_of(1, 512)
  from = each(0, 248, 256, 504)
  var pool = Pool(3 * 260)
  head = pool.add(bytes)
  var cursor = Cursor.start_of(head)
  pool.skip(edit cursor, from)
  pool.overwrite(edit cursor, bytes_of(2, 8))
  expect pool.bytes_at(head, 0, 512) == bytes[..from] + bytes_of(2, 8) + bytes[from + 8..]
  expect cursor.position == from + 8 and pool.header(head) == any_header
}

test "scattered free blocks all go to one chain, and the others keep their bytes" {
  var pool = Pool(12 * 260), heads = List<u32>()
  for seed in 0..6 { heads.push(pool.add(bytes_of(seed, 200))) }
  for seed in 0..6 by 2 { pool.release(heads[seed], 200) }
  expect pool.free_count() == 6

  large = pool.add(bytes_of(9, 1280))
  expect pool.free_count() == 0 and pool.bytes_at(large, 0, 1280) == bytes_of(9, 1280)
  for seed in 1..6 by 2 {
    expect pool.bytes_at(heads[seed], 0, 200) == bytes_of(seed, 200)
  }
}
