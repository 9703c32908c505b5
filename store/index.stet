// Finds an application by its number, in a digital search tree whose nodes are the headers. Each
// step down goes left or right by the number's next bit, from the highest, and an application sits
// anywhere along its own number's way. So no search takes more than 32 steps, whichever numbers are
// in use, and the tree never needs balancing.

import ./header { Header, no_block }
import ./pool { Pool }

const number_bits = 32

pub type Index { root: u32 = no_block }

pub fn Index.new() -> Index { Index {} }

// A place in the tree, and the head that's there, if any. The root's place has no parent.
type Place { parent: u32, is_right: Bool, head: u32 }

pub fn Index.find(self, pool: Pool, number: u32) -> u32? {
  head = @search(pool, number).head
  if head == no_block { none } else { head }
}

// Adds an application whose number isn't there yet.
pub fn Index.add(edit self, edit pool: Pool, head: u32) {
  header = pool.header(head)
  place = @search(pool, header.number)
  pool.set_header(head, Header { ..header, left: no_block, right: no_block })
  @attach(edit pool, place, head)
}

// Any leaf below the application can take its place, since the leaf's way goes through there too.
pub fn Index.remove(edit self, edit pool: Pool, number: u32) {
  place = @search(pool, number)
  leaf = leaf_below(pool, place)
  @attach(edit pool, leaf, no_block)
  if leaf.head == place.head { return }

  Header { left, right, .. } = pool.header(place.head)
  pool.set_header(leaf.head, Header { ..pool.header(leaf.head), left, right })
  @attach(edit pool, place, leaf.head)
}

// Returns the place that has the number, or else the empty one where it would go.
fn Index.search(self, pool: Pool, number: u32) -> Place {
  var place = Place { parent: no_block, is_right: false, head: @root }, level = number_bits
  while place.head != no_block and pool.header(place.head).number != number {
    level -= 1
    place = child_of(pool, place, (number >> level) % 2 == 1)
  }

  place
}

fn leaf_below(pool: Pool, top: Place) -> Place {
  var place = top
  loop {
    header = pool.header(place.head)
    if header.left == no_block and header.right == no_block { return place }
    place = child_of(pool, place, header.left == no_block)
  }
}

fn child_of(pool: Pool, place: Place, is_right: Bool) -> Place {
  header = pool.header(place.head)
  Place { parent: place.head, is_right, head: if is_right { header.right } else { header.left } }
}

// Puts `head` in the place, instead of whatever was there.
fn Index.attach(edit self, edit pool: Pool, place: Place, head: u32) {
  if place.parent == no_block {
    @root = head
    return
  }

  var parent = pool.header(place.parent)
  if place.is_right { parent.right = head } else { parent.left = head }
  pool.set_header(place.parent, parent)
}
