import ./heaps

test "applications come back in any order" {
  var organiser = Organiser(1 << 20)
  first = organiser.suspend(heaps.make(:tasks, 1)) else panic("there's room")
  second = organiser.suspend(heaps.make(:notes, 2)) else panic("there's room")
  expect organiser.restore(second) == heaps.make(:notes, 2)
  expect organiser.restore(first) == heaps.make(:tasks, 1)
}

test "an application that doesn't fit takes no memory" {
  // A blank page takes one byte, and two for its size.
  var organiser = Organiser(6)
  expect organiser.suspend(List.filled(3 * page_size, u8(0))) is none
  expect organiser.bytes_used() == 0
  expect organiser.suspend(List.filled(2 * page_size, u8(0))) is not none
  expect organiser.bytes_used() == 6
}
