// The applications in the order that they were suspended. It's linked both ways through their
// headers, so that one can leave from anywhere in a few steps.

import ./header { Header, no_block }
import ./pool { Pool }

pub type Queue {
  oldest: u32 = no_block,
  newest: u32 = no_block,

  // For proofs, oldest first.
  pub readonly heads: ProofOnly<List<u32>> = proof_only([]),
}
  claim every j in 0..@heads.size {
    every i in 0..j { @heads[i] != @heads[j] }
  }

spec fn Queue.head_at(self, i: Int) -> u32 {
  if 0 <= i < @heads.size { @heads[i] } else { no_block }
}

// Whether the links agree with `heads`.
pub spec fn Queue.is_valid(self, pool: Pool) -> Bool {
  opaque

  @oldest == @head_at(0)
    and @newest == @head_at(@heads.size - 1)
    and every i, head in @heads { @is_node(pool, i, head) }
}

spec fn Queue.is_node(self, pool: Pool, i: Int, head: u32) -> Bool {
  pool.headers.has(head)
    and head != no_block
    and pool.spec_header(head).older == @head_at(i - 1)
    and pool.spec_header(head).newer == @head_at(i + 1)
}

pub spec fn only_neighbors_differ(pool: Pool, earlier: Pool) -> Bool {
  pool.is_relinked(earlier) and every head: u32 {
    pool.spec_header(head).left == earlier.spec_header(head).left
      and pool.spec_header(head).right == earlier.spec_header(head).right
  }
}

// Nothing but its own headers' neighbors matters to a queue.
pub proof fn stays_valid(queue: Queue, earlier: Pool, pool: Pool) {
  require queue.is_valid(earlier)
  require every head in queue.heads {
    pool.headers.has(head)
      and pool.spec_header(head).older == earlier.spec_header(head).older
      and pool.spec_header(head).newer == earlier.spec_header(head).newer
  }

  claim queue.is_valid(pool)
}

pub fn Queue.new() -> Queue {
  claim result.heads.is_empty() and every pool: Pool { result.is_valid(pool) }

  Queue {}
}

pub fn Queue.push(edit self, edit pool: Pool, head: u32) {
  proved require @is_valid(pool) and pool.headers.has(head) and not @heads.has(head)
  claim @is_valid(pool) and only_neighbors_differ(pool, old pool)
  claim @heads == old @heads + [head]

  newest = @newest
  @join(edit pool, newest, head)
  @join(edit pool, head, no_block)
  @heads = proof_only(@heads + [head])
}

pub fn Queue.remove(edit self, edit pool: Pool, head: u32) {
  spec at = (old @heads).find(head) else 0

  proved require @is_valid(pool) and @heads.has(head)
  claim @is_valid(pool) and only_neighbors_differ(pool, old pool)
  claim @heads == (old @heads).without(at)

  header = pool.header(head)
  @join(edit pool, header.older, header.newer)
  @heads = proof_only(@heads.without(at))

  // Those after it move up one place, and only its two neighbors have new links.
  prove header.older == (old self).head_at(at - 1) and header.newer == (old self).head_at(at + 1)
  prove every i in -1..@heads.size + 1 {
    @head_at(i) == (old self).head_at(if i < at { i } else { i + 1 })
  }

  prove every i, each in @heads { @is_node(pool, i, each) }
}

// Returns the head of the application that's been suspended longest.
pub fn Queue.first(self) -> u32 {
  claim every pool: Pool {
    if @is_valid(pool) and not @heads.is_empty() { result == @heads[0] }
  }

  @oldest
}

// Returns the applications' numbers, oldest first.
pub fn Queue.numbers(self, pool: Pool) -> List<u32> {
  proved require @is_valid(pool)
  claim result == @heads.map(head => pool.spec_header(head).number)

  var numbers = List<u32>(), head = @oldest
  while head != no_block {
    spec left = @heads.size - numbers.size

    invariant numbers.size <= @heads.size and head == @head_at(numbers.size)
    invariant every i, number in numbers { number == pool.spec_header(@heads[i]).number }
    decreases left

    header = pool.header(head)
    numbers.push(header.number)
    head = header.newer
  }

  numbers
}

// Makes two applications neighbors. `no_block` stands for an end of the queue.
fn Queue.join(edit self, edit pool: Pool, older: u32, newer: u32) {
  proved require older == no_block or pool.headers.has(older)
  proved require newer == no_block or pool.headers.has(newer)
  claim @oldest == if older == no_block { newer } else { old @oldest }
  claim @newest == if newer == no_block { older } else { old @newest }
  claim @heads == old @heads and only_neighbors_differ(pool, old pool)
  claim every head: u32 {
    was = (old pool).spec_header(head)
    pool.spec_header(head).newer
        == (if head == older and head != no_block { newer } else { was.newer })
      and pool.spec_header(head).older
        == (if head == newer and head != no_block { older } else { was.older })
  }

  if older == no_block {
    @oldest = newer
  } else {
    pool.set_header(older, Header { ..pool.header(older), newer })
  }

  if newer == no_block {
    @newest = older
  } else {
    pool.set_header(newer, Header { ..pool.header(newer), older })
  }
}
