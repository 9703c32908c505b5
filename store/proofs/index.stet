part of index

// The position at which a search for the number has used all of its bits.
spec fn end_of_way(number: u32) -> Int { (1 << 32) + number }

// Whether a position is `top`, or is in the tree below it.
spec fn is_under(top: Int, position: Int) -> Bool {
  decreases max(position, 0)
  claim if result { top <= position }

  position == top or (position > 1 and is_under(top, position / 2))
}

spec fn Index.head_at(self, position: Int) -> u32 {
  if 1 <= position < 1 << 33 { @nodes.get(position) else no_block } else { no_block }
}

spec fn Index.position_of(self, head: u32) -> Int { @positions.get(head) else 0 }

// Whether the headers' links make the tree that `nodes` describes, with each number on its own way.
pub spec fn Index.is_valid(self, pool: Pool) -> Bool {
  opaque

  @root == @head_at(1)
    and (every position, head in @nodes { @is_node(pool, position, head) })
    and every number, head in @heads {
      @nodes.get(@position_of(head)) == head and pool.spec_header(head).number == number
    }
}

spec fn Index.is_node(self, pool: Pool, position: Int, head: u32) -> Bool {
  header = pool.spec_header(head)
  1 <= position < 1 << 33
    and (position == 1 or @nodes.has(position / 2))
    and pool.headers.has(head)
    and header.left == @head_at(2 * position)
    and header.right == @head_at(2 * position + 1)
    and @heads.get(header.number) == head
    and @position_of(head) == position
    and is_under(position, end_of_way(header.number))
}

spec fn Index.has_place(self, place: Place) -> Bool {
  1 <= place.position < 1 << 33
    and place.head == @head_at(place.position)
    and place.parent == @head_at(place.position / 2)
    and (place.position == 1
      or (place.parent != no_block and place.is_right == (place.position % 2 == 1)))
}

spec fn is_leaf(pool: Pool, head: u32) -> Bool {
  pool.headers.get(head) is some(header) and header.left == no_block and header.right == no_block
}

pub spec fn only_children_differ(pool: Pool, earlier: Pool) -> Bool {
  pool.is_relinked(earlier) and every head: u32 {
    pool.spec_header(head).older == earlier.spec_header(head).older
      and pool.spec_header(head).newer == earlier.spec_header(head).newer
  }
}

// Nothing but its own headers' numbers and children matters to an index.
pub proof fn stays_valid(index: Index, earlier: Pool, pool: Pool) {
  require index.is_valid(earlier)
  require every _, head in index.heads {
    pool.headers.has(head)
      and pool.spec_header(head).number == earlier.spec_header(head).number
      and pool.spec_header(head).left == earlier.spec_header(head).left
      and pool.spec_header(head).right == earlier.spec_header(head).right
  }

  claim index.is_valid(pool)
}

proof fn stays_under(top: Int, middle: Int, bottom: Int) {
  decreases max(bottom, 0)
  claim if is_under(top, middle) and is_under(middle, bottom) { is_under(top, bottom) }

  if bottom > 1 { stays_under(top, middle, bottom / 2) }
}

proof fn one_way_up(upper: Int, lower: Int, bottom: Int) {
  decreases max(bottom, 0)
  claim if upper <= lower and is_under(upper, bottom) and is_under(lower, bottom) {
    is_under(upper, lower)
  }

  if bottom > 1 { one_way_up(upper, lower, bottom / 2) }
}

proof fn no_gaps(index: Index, pool: Pool, upper: Int, lower: Int) {
  require index.is_valid(pool)
  decreases max(lower, 0)
  claim if is_under(upper, lower) and index.head_at(lower) != no_block {
    index.head_at(upper) != no_block
  }

  if lower > 1 { no_gaps(index, pool, upper, lower / 2) }
}

proof fn way_goes_through(number: u32, level: Int) {
  require 0 <= level <= 32
  decreases level
  claim is_under(end_of_way(number) >> level, end_of_way(number))

  if level > 0 {
    way_goes_through(number, level - 1)
    stays_under(end_of_way(number) >> level, end_of_way(number) >> (level - 1), end_of_way(number))
  }
}

proof fn bit_gives_the_side(number: u32, level: Int) {
  require 0 <= level < 32
  claim end_of_way(number) >> (level + 1) >= 1
  claim end_of_way(number) >> level
    == 2 * (end_of_way(number) >> (level + 1)) + (number >> level) % 2
}
