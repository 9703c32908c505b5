test "a heap has its application's size, and its seed decides what's in it" {
  app = each(App.all)
  expect make(app, 1).size == app.page_count * page_size
  expect make(app, 1) == make(app, 1) and make(app, 1) != make(app, 2)
}

test "every page of a heap comes back, and together they take about half the space" {
  heap = make(each(App.all), 1)
  var compressed_size = 0
  for page in heap.chunks(page_size) {
    compressed = pagepress.compress(page)
    expect pagepress.decompress(compressed) == page
    compressed_size += compressed.size
  }

  expect 40 <= 100 * compressed_size / heap.size <= 60
}
