// test/stack.sh counts the stack of a caller that resumes.

must terminate
must be proved

import pagepress { Refused, Store }

export fn call(edit store: Store, number: u32, edit heap: [u8]) fails Refused {
  store.resume(number, edit heap)
}
