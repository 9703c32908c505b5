// test/stack.sh counts the stack of a caller that discards.

must terminate
must be proved

import pagepress { Refused, Store }

export fn call(edit store: Store, number: u32) fails Refused { store.discard(number) }
