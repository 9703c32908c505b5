// test/stack.sh counts the stack of a caller that reads a page.

must terminate
must be proved

import pagepress { Refused, Store }

export fn call(store: Store, number: u32, page_number: Int, edit page: [u8]) fails Refused {
  store.read_page(number, page_number, edit page)
}
