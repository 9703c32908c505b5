// The applications in the order that they were suspended. It's linked both ways through their
// headers, so that one can leave from anywhere in a few steps.

import ./header { Header, no_block }
import ./pool { Pool }

pub type Queue { oldest: u32 = no_block, newest: u32 = no_block }

pub fn Queue.new() -> Queue { Queue {} }

pub fn Queue.push(edit self, edit pool: Pool, head: u32) {
  newest = @newest
  @join(edit pool, newest, head)
  @join(edit pool, head, no_block)
}

pub fn Queue.remove(edit self, edit pool: Pool, head: u32) {
  header = pool.header(head)
  @join(edit pool, header.older, header.newer)
}

// Returns the applications' numbers, oldest first.
pub fn Queue.numbers(self, pool: Pool) -> List<u32> {
  var numbers = List<u32>(), head = @oldest
  while head != no_block {
    header = pool.header(head)
    numbers.push(header.number)
    head = header.newer
  }

  numbers
}

// Makes two applications neighbors. `no_block` stands for an end of the queue.
fn Queue.join(edit self, edit pool: Pool, older: u32, newer: u32) {
  if older == no_block {
    @oldest = newer
  } else {
    pool.set_header(older, Header { ..pool.header(older), newer })
  }

  if newer == no_block {
    @newest = older
  } else {
    pool.set_header(newer, Header { ..pool.header(newer), older })
  }
}
