// Each of these is added if it's missing, and removed if it's there.
fn toggle_all(numbers: [u32]) {
  var pool = Pool(260 * numbers.size), index = Index(), heads = Map<u32, u32>()
  all = Set.of(numbers)
  for number in numbers {
    if heads.swap_remove(number) is some(head) {
      index.remove(edit pool, number)
      pool.release(head, 0)
    } else {
      head = pool.start_chain(Header { number, page_count: 0, size: 0 })
      index.add(edit pool, head)
      heads[number] = head
    }

    for other in all { expect index.find(pool, other) == heads.get(other) }
  }
}

test "numbers are found as they come and go" (numbers: List<u8>) {
  // With 16 numbers, many come up twice. They differ in their highest bits, or in their lowest.
  shift = each(0, 28)
  toggle_all(numbers.map(number => u32(number % 16) << shift))
}

test "a number is found at the end of the longest way" {
  // The first 32 are on the way to the last, which uses up all of its bits.
  flip = each(0, u32.max_value())
  numbers = List.filled_by(33, i => u32((1 << 31) >> i) ^ flip)
  toggle_all(numbers + numbers + numbers + numbers.reversed())
}
