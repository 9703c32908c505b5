// test/stack.sh counts the stack of a caller that makes room.

must terminate
must be proved

import pagepress { Refused, Store }

export fn call(edit store: Store, number: u32, heap: [u8]) fails Refused {
  _ = store.suspend_making_room(number, heap)
}
