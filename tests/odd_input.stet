// Gives the package pages of every mix, damaged input, and packed pages that it would never write,
// and compares each answer with the plain version's. It's a program so that test/odd_input.sh can
// run it in optimized builds, since tests run vector code a lane at a time.

import pagepress { Damaged, max_compressed_size, page_size }
import random
import ./pages { Shares, any_page, odd_packed_page }
import ./plain

const round_count = 3000

// Buffers start at any offset within this many bytes, which is a vector, and have as many to spare.
const margin = 64

// How many inputs had each answer.
data Tally { restored: Int = 0, truncated: Int = 0, trailing: Int = 0, unknown: Int = 0 }

// Returns the compressed bytes.
fn check_compressing(page: [u8], edit rng: random.Rng) -> List<u8> {
  from = rng.below(margin)
  source = rng.bytes(from) + page + rng.bytes(margin)
  before = rng.bytes(max_compressed_size + 2 * margin)
  to = rng.below(margin)
  var memory = copy before
  size = pagepress.compress_into(source[from..from + page_size], edit memory[to..])

  expected = plain.compress(page)
  if size != expected.size or memory != before[..to] + expected + before[to + size..] {
    panic("a page was compressed wrongly, or something was written outside it")
  }

  expected
}

fn Tally.check_restoring(edit self, input: [u8], edit rng: random.Rng) {
  from = rng.below(margin)
  source = rng.bytes(from) + input + rng.bytes(margin)
  before = rng.bytes(page_size + 2 * margin)
  to = rng.below(margin)
  var memory = copy before
  expected = plain.decompress(input)
  pagepress.decompress_into(
    source[from..from + input.size],
    edit memory[to..to + page_size],
  ) catch e {
    if expected is not none { panic("a whole page was refused") }
    if memory != before { panic("refused input changed the page") }
    @count_refusal(e)
    return
  }

  page = expected else panic("input that isn't one page was accepted")
  if memory != before[..to] + page + before[to + page_size..] {
    panic("a page was restored wrongly, or something was written outside it")
  }

  @restored += 1
}

fn Tally.count_refusal(edit self, reason: Damaged) {
  match reason {
    :truncated => @truncated += 1
    :trailing_bytes => @trailing += 1
    :unknown_marker(_) => @unknown += 1
  }
}

// Returns a copy with each kind of damage. Swapping two bytes of the tags often keeps the size
// right.
fn damaged_copies(input: [u8], edit rng: random.Rng) -> List<List<u8>> {
  tags_end = min(input.size, 257)
  var swapped = copy input
  swapped.swap(rng.below(tags_end), rng.below(tags_end))
  [
    swapped,
    with_flipped_bit(input, rng.below(8)),
    with_flipped_bit(input, rng.below(8 * tags_end)),
    with_flipped_bit(input, rng.below(8 * input.size)),
    with_flipped_bit(input, 8 * input.size - 1),
    copy input[..rng.below(input.size)],
    copy input[..input.size - 1],
    input + rng.bytes(rng.between(1, 4)),
  ]
}

fn with_flipped_bit(input: [u8], bit: Int) -> List<u8> {
  var bytes = copy input
  bytes[bit / 8] ^= u8(1) << (bit % 8)
  bytes
}

fn main() {
  var rng = random.new(1), tally = Tally {}
  for seed in 0..round_count {
    page = any_page(seed, Shares { blank: 1, random: 1, mixed: 18 })
    for input in [check_compressing(page, edit rng), [u8(2)] + odd_packed_page(seed)] {
      tally.check_restoring(input, edit rng)
      for damaged in damaged_copies(input, edit rng) { tally.check_restoring(damaged, edit rng) }
    }
  }

  Console.print("{tally}")
  if [tally.restored, tally.truncated, tally.trailing, tally.unknown].any(
    count => count < round_count
  ) {
    panic("too few inputs had one of the answers")
  }
}
