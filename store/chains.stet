// Which blocks belong together. Each block has a link to the next one in its chain, and the free
// blocks are a chain too. A chain's length is always known, so its last link is unused.

import ./header { no_block }

// Each block's link takes this many bytes.
pub const link_size = 4

pub type Chains {
  links: List<u32>,
  first_free: u32,
  pub readonly free_count: Size,

  // For proofs: the blocks of each chain, by its head, the free ones, and the head that owns each.
  pub readonly used: ProofOnly<SpecMap<u32, List<u32>>>,
  free: ProofOnly<List<u32>>,
  owners: ProofOnly<List<u32>>,
}
  claim @owners.size == @links.size < no_block and @free.size == @free_count <= @links.size
  claim is_linked(@links, @free) and is_owned(@owners, @free, no_block)
  claim @free_count == 0 or @free[0] == @first_free
  claim every head, chain in @used { chain.size > 0 and chain[0] == head }
  claim every _, chain in @used { is_linked(@links, chain) }
  claim every head, chain in @used { is_owned(@owners, chain, head) }

spec fn is_linked(links: [u32], chain: [u32]) -> Bool {
  every i in 1..chain.size { links.get(chain[i - 1]) == chain[i] }
}

// Whether the chain has only its owner's blocks, and none of them twice.
spec fn is_owned(owners: [u32], chain: [u32], owner: u32) -> Bool {
  (every block in chain { owners.get(block) == owner }) and every j in 0..chain.size {
    every i in 0..j { chain[i] != chain[j] }
  }
}

pub spec fn Chains.block_count(self) -> Int { @links.size }

pub spec fn Chains.blocks_of(self, head: u32) -> [u32] { @used.get(head) else [] }

pub fn Chains.new(count: Size) -> Chains {
  require count < no_block
  claim result.block_count() == count and result.free_count == count and result.used.is_empty()

  Chains {
    links: List.filled_by(count, block => u32(block + 1)),
    first_free: 0,
    free_count: count,
    used: proof_only(SpecMap<u32, List<u32>>()),
    free: proof_only(range_list(0, count).map(block => u32.wrap(block))),
    owners: proof_only(List.filled(count, no_block)),
  }
}

pub fn Chains.next(self, block: u32) -> u32 {
  proved require block < @block_count()

  @links[block]
}

// Starts a chain of one block, and returns that.
pub fn Chains.start(edit self) -> u32 {
  proved require @free_count > 0
  claim not (old @used).has(result) and identical(@used, (old @used).with_entry(result, [result]))
  claim @free_count == old @free_count - 1 and @block_count() == (old self).block_count()

  head = @first_free
  @first_free = @links[head]
  @free_count -= 1
  @used = proof_only(@used.with_entry(head, [head]))
  @free = proof_only(@free[1..])
  @owners = proof_only(@owners.with_item_at(head, head))
  head
}

// Adds a block after a chain's last one, and returns it.
pub fn Chains.extend(edit self, head: u32, last: u32) -> u32 {
  spec chain = (old self).blocks_of(head)

  proved require @free_count > 0 and @blocks_of(head).last() == last
  claim identical(@used, (old @used).with_entry(head, chain + [result]))
  claim @free_count == old @free_count - 1 and @block_count() == (old self).block_count()

  proof pigeonhole_in_range(chain, each => each, 0, @links.size)
  block = @first_free
  @first_free = @links[block]
  @free_count -= 1
  @links[last] = block
  @used = proof_only(@used.with_entry(head, chain + [block]))
  @free = proof_only(@free[1..])
  @owners = proof_only(@owners.with_item_at(block, head))
  block
}

// Frees a chain of `count` blocks. They stay in order, so the next chain gets the same runs.
pub fn Chains.release(edit self, head: u32, last: u32, count: Size) {
  spec chain = (old self).blocks_of(head)

  proved require @blocks_of(head).last() == last and @blocks_of(head).size == count
  claim identical(@used, (old @used).without(head))
  claim @free_count == old @free_count + count and @block_count() == (old self).block_count()

  @links[last] = @first_free
  @first_free = head
  @free_count += count
  @used = proof_only(@used.without(head))
  @free = proof_only(chain + @free)
  @owners = proof_only(@owners.map(owner => if owner == head { no_block } else { owner }))
  proof pigeonhole_in_range(@free, block => block, 0, @links.size)
}
