// What the store's tests share.

import pagepress { Store }

pub fn small_store() -> Store { Store(64 << 10) }

pub fn buffer_of(size: Size) -> List<u8> { List.filled(size, u8(0xa5)) }

pub fn expect_back(edit store: Store, number: u32, heap: [u8]) {
  var buffer = buffer_of(heap.size)
  store.resume(number, edit buffer)
  expect buffer == heap
}

pub fn expect_page(store: Store, number: u32, page_number: Int, expected: [u8]) {
  var page = buffer_of(4096)
  store.read_page(number, page_number, edit page)
  expect page == expected
}

pub fn expect_no_page(store: Store, number: u32, page_number: Int) {
  var page = buffer_of(4096)
  expect store.read_page(number, page_number, edit page) fails :no_such_page
  expect page == buffer_of(4096)
}
