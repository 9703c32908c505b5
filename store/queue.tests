test "applications leave from anywhere, and the rest keep their order" (steps: List<u8>) {
  var pool = Pool(5 * 260), queue = Queue(), expected = List<u32>()
  heads =
    List.filled_by(5, i => pool.start_chain(Header { number: u32(i), page_count: 0, size: 0 }))
  for step in steps {
    number = u32(step % 5)
    if expected.find(number) is some(at) {
      queue.remove(edit pool, heads[number])
      expected.remove(at)
    } else {
      queue.push(edit pool, heads[number])
      expected.push(number)
    }

    expect queue.numbers(pool) == expected
  }
}
