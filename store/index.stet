// Finds an application by its number, in a digital search tree whose nodes are the headers. Each
// step down goes left or right by the number's next bit, from the highest, and an application sits
// anywhere along its own number's way. So no search takes more than 32 steps, whichever numbers are
// in use, and the tree never needs balancing.

part proofs/index

import ./header { Header, no_block }
import ./pool { Pool }

const number_bits = 32

// For proofs, the root's position is 1, and the children of position p are 2p and 2p + 1.
pub type Index {
  root: u32 = no_block,

  // Each number's head, each head's position, and the head at each position.
  pub readonly heads: ProofOnly<SpecMap<u32, u32>> = proof_only(SpecMap<u32, u32>()),
  positions: ProofOnly<SpecMap<u32, Int>> = proof_only(SpecMap<u32, Int>()),
  nodes: ProofOnly<SpecMap<Int, u32>> = proof_only(SpecMap<Int, u32>()),
}

// A place in the tree, and the head that's there, if any. The root's place has no parent.
type Place { parent: u32, is_right: Bool, head: u32, position: ProofOnly<Int> }

pub fn Index.new() -> Index {
  claim result.heads.is_empty() and every pool: Pool { result.is_valid(pool) }

  Index {}
}

pub fn Index.find(self, pool: Pool, number: u32) -> u32? {
  proved require @is_valid(pool)
  claim result == @heads.get(number)

  head = @search(pool, number).head
  if head == no_block { none } else { head }
}

// Adds an application whose number isn't there yet.
pub fn Index.add(edit self, edit pool: Pool, head: u32) {
  proved require @is_valid(pool) and pool.headers.has(head)
  proved require not @heads.has(pool.spec_header(head).number)
  claim @is_valid(pool) and only_children_differ(pool, old pool)
  claim identical(@heads, (old @heads).with_entry((old pool).spec_header(head).number, head))

  header = pool.header(head)
  place = @search(pool, header.number)
  pool.set_header(head, Header { ..header, left: no_block, right: no_block })
  @attach(edit pool, place, head)
  @heads = proof_only(@heads.with_entry(header.number, head))

  // The place was empty, so nothing was below it, and the new node is a leaf.
  prove not (old @nodes).has(place.position)
  prove (old self).head_at(2 * place.position) == no_block
  prove (old self).head_at(2 * place.position + 1) == no_block
  prove @is_node(pool, place.position, head)
  prove every position, node in old @nodes { @is_node(pool, position, node) }

  prove every position, node in @nodes { @is_node(pool, position, node) }
}

// Any leaf below the application can take its place, since the leaf's way goes through there too.
pub fn Index.remove(edit self, edit pool: Pool, number: u32) {
  proved require @is_valid(pool) and @heads.has(number)
  claim @is_valid(pool) and only_children_differ(pool, old pool)
  claim every other: u32 {
    @heads.get(other) == if other == number { none } else { (old @heads).get(other) }
  }

  place = @search(pool, number)
  leaf = @leaf_below(pool, place)
  proof stays_under(place.position, leaf.position, end_of_way(pool.spec_header(leaf.head).number))
  @remove_leaf(edit pool, leaf)
  if leaf.head != place.head { @replace(edit pool, place, leaf.head) }
}

fn Index.remove_leaf(edit self, edit pool: Pool, leaf: Place) {
  spec number = (old pool).spec_header(leaf.head).number

  proved require @is_valid(pool) and @has_place(leaf) and is_leaf(pool, leaf.head)
  claim @is_valid(pool) and only_children_differ(pool, old pool)
  claim identical(@heads, (old @heads).without(number))
  claim identical(@nodes, (old @nodes).without(leaf.position))

  @attach(edit pool, leaf, no_block)
  @heads = proof_only(@heads.without(number))

  // No node loses its parent.
  prove (old self).is_node(old pool, leaf.position, leaf.head)
  prove @root == @head_at(1)
  prove every position, node in @nodes { @is_node(pool, position, node) } by {
    prove (old self).is_node(old pool, position, node)
  }
}

// Gives an application's place, and its children, to one that isn't in the tree.
fn Index.replace(edit self, edit pool: Pool, place: Place, head: u32) {
  spec leaving = (old pool).spec_header(place.head).number
  spec arriving = (old pool).spec_header(head).number

  proved require @is_valid(pool) and @has_place(place) and place.head != no_block
  proved require pool.headers.has(head) and not @heads.has(pool.spec_header(head).number)
  proved require is_under(place.position, end_of_way(pool.spec_header(head).number))
  claim @is_valid(pool) and only_children_differ(pool, old pool)
  claim identical(@heads, (old @heads).without(leaving).with_entry(arriving, head))

  Header { left, right, .. } = pool.header(place.head)
  pool.set_header(head, Header { ..pool.header(head), left, right })
  @attach(edit pool, place, head)
  @heads = proof_only(@heads.without(leaving).with_entry(arriving, head))

  // The tree has the same shape as before.
  prove (old self).is_node(old pool, place.position, place.head)
  prove @root == @head_at(1)
  prove @is_node(pool, place.position, head)
  prove every position, node in old @nodes {
    position == place.position or @is_node(pool, position, node)
  } by {
    prove (old self).is_node(old pool, position, node)
    prove node != head
  }

  prove every position, node in @nodes { @is_node(pool, position, node) }
}

// Returns the place that has the number, or else the empty one where it would go.
fn Index.search(self, pool: Pool, number: u32) -> Place {
  proved require @is_valid(pool)
  claim @has_place(result) and is_under(result.position, end_of_way(number))
  claim result.head == (@heads.get(number) else no_block)

  var place = Place { parent: no_block, is_right: false, head: @root, position: proof_only(1) }
  var level = number_bits
  proof way_goes_through(number, level)
  while place.head != no_block and pool.header(place.head).number != number {
    invariant 0 <= level <= 32 and place.position == end_of_way(number) >> level
    invariant @has_place(place) and is_under(place.position, end_of_way(number))

    // The search hasn't passed the number.
    invariant if @heads.get(number) is some(head) { @position_of(head) >= place.position }
    decreases level

    // Only the number itself can be at the end of its way, so there's a bit left.
    level -= 1
    proof way_goes_through(number, level)
    proof bit_gives_the_side(number, level)
    place = child_of(pool, place, (number >> level) % 2 == 1)
    proof one_way_up(
      @position_of(@heads.get(number) else no_block),
      place.position,
      end_of_way(number),
    )
  }

  spec wanted = @position_of(@heads.get(number) else no_block)
  proof one_way_up(place.position, wanted, end_of_way(number))
  proof no_gaps(self, pool, place.position, wanted)
  place
}

fn Index.leaf_below(self, pool: Pool, top: Place) -> Place {
  proved require @is_valid(pool) and @has_place(top) and top.head != no_block
  claim @has_place(result)
    and is_under(top.position, result.position)
    and is_leaf(pool, result.head)

  var place = top
  loop {
    invariant @has_place(place)
      and place.head != no_block
      and is_under(top.position, place.position)

    spec position = place.position

    decreases (1 << 33) - position

    header = pool.header(place.head)
    if header.left == no_block and header.right == no_block { return place }
    place = child_of(pool, place, header.left == no_block)
  }
}

fn child_of(pool: Pool, place: Place, is_right: Bool) -> Place {
  proved require pool.headers.has(place.head) and 1 <= place.position < 1 << 33

  header = pool.header(place.head)
  Place {
    parent: place.head,
    is_right,
    head: if is_right { header.right } else { header.left },
    position: proof_only(2 * place.position + Int(is_right)),
  }
}

// Puts `head` in the place, instead of whatever was there.
fn Index.attach(edit self, edit pool: Pool, place: Place, head: u32) {
  proved require place.parent == no_block or pool.headers.has(place.parent)

  @positions = proof_only(@positions.with_entry(head, place.position))
  @nodes = proof_only(
    if head == no_block {
      @nodes.without(place.position)
    } else {
      @nodes.with_entry(place.position, head)
    }
  )
  if place.parent == no_block {
    @root = head
    return
  }

  var parent = pool.header(place.parent)
  if place.is_right { parent.right = head } else { parent.left = head }
  pool.set_header(place.parent, parent)
}
