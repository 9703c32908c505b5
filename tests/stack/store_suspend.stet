// test/stack.sh counts the stack of a caller that suspends.

must terminate
must be proved

import pagepress { Refused, Store }

export fn call(edit store: Store, number: u32, heap: [u8]) fails Refused {
  store.suspend(number, heap)
}
