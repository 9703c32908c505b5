// test/stack.sh counts the stack of a caller that makes a store and suspends.

must terminate
must be proved

import pagepress { Refused, Store }

export fn call(size: Int, number: u32, heap: [u8]) fails Refused {
  var store = Store(size)
  store.suspend(number, heap)
}
