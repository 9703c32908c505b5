# pagepress
Compresses 4,096-byte memory pages that are mostly zeros, small integers and pointers to nearby places, to about half their size. Each 32-bit word is checked against a dictionary of 16 recent words, and tagged as zero, an exact match, a partial match or new. Each page is compressed on its own. A [store](#the-store) keeps whole applications' heaps that way, in a fixed amount of memory.

Add it to a program with `stet add PATH/TO/THIS/FOLDER local/pagepress`, and then:

```stet
import local/pagepress

fn main() {
  // A page of pointers, each to the word after it.
  var page = List<u8>()
  for i in 1..=1024 { page.put_le32(u32(0x2000_0000 + 4 * i)) }

  compressed = pagepress.compress(page)
  restored = pagepress.decompress(compressed)
  Console.print("{compressed.size} bytes, restored: {restored == page}")
}
```

| Call | What it does |
|-|-|
| `compress(page)` | Returns the compressed bytes, of which there are at most `max_compressed_size` (4,097). |
| `decompress(compressed)` | Returns the page, or fails with `:truncated`, `:trailing_bytes` or `:unknown_marker`. |
| `compress_into(page, edit output)` | Writes to the start of your buffer, which needs `max_compressed_size` bytes, and returns the size. |
| `decompress_into(compressed, edit page)` | Overwrites your page, or fails as `decompress` does. |

The last two use no heap, and about 5 KiB of stack at most. The store's calls take more. A page that isn't `page_size` bytes, or an output buffer that's too small, is the caller's mistake and panics. Keep each compressed page's size, since restoring takes exactly those bytes. There's no checksum, so damage that leaves the size right gives a wrong page.

A zero word takes 2 bits, an exact match 6, a partial match 16 and a new word 34. A page of zeros takes one byte, and one that won't shrink, such as text or a picture, takes 4,097. codec/format.stet describes the format.

## The store
A `Store` keeps suspended applications under numbers that you choose, which can be any `u32`. A heap is one or more whole pages.

```stet
import local/pagepress { Store, page_size }

fn main() {
  // A heap of two pages: pointers, and then zeros.
  var heap = List<u8>()
  for i in 1..=1024 { heap.put_le32(u32(0x2000_0000 + 4 * i)) }
  heap.grow_by(page_size, 0)

  var store = Store.new(64 * 1024)
  store.suspend(7, heap)
  Console.print("{store.numbers()} costs {store.cost(7)} bytes, and {store.free_room()} are free")

  var resumed = List.filled(store.page_count(7) * page_size, u8(0))
  store.resume(7, edit resumed)
  Console.print("resumed: {resumed == heap}, and {store.free_room()} bytes are free")

  store.discard(7) catch e { Console.print("refused: {e}") }
}
```

It prints:

```text
[7] costs 2560 bytes, and 61952 are free
resumed: true, and 64512 bytes are free
refused: no application is suspended under that number
```

| Call | What it does |
|-|-|
| `Store.new(size)` | Makes an empty store of 0 to 1 GiB, and takes all the memory that it will need. If there isn't enough, the program ends. |
| `Store.cost_of(heap)` | Returns the bytes of room that a heap would take. |
| `store.free_room()` | Returns the bytes of room that are free. |
| `store.suspend(number, heap)` | Keeps the heap as the newest. If the number is already there, this replaces its heap, whose room counts as free. |
| `store.suspend_making_room(number, heap)` | Does the same, after discarding the longest suspended applications until the heap fits. Returns how many it discarded. |
| `store.resume(number, edit heap)` | Overwrites your buffer, which has to be the heap's size, and removes the application. |
| `store.read_page(number, page_number, edit page)` | Overwrites your one-page buffer with a page, counted from 0. The application stays where it is. |
| `store.discard(number)` | Removes the application. |
| `store.page_count(number)`, `store.cost(number)` | Return a suspended application's pages, and the room that it takes. |
| `store.numbers()` | Returns a new list of the numbers, longest suspended first. |

A call that's refused fails with a `pagepress.Refused`, and changes nothing in the store or your buffer. If several reasons apply, it gives the first of these:

| Reason | When |
|-|-|
| `:bad_store_size` | The size given to `Store.new` is below 0 or above 1 GiB. |
| `:not_there` | Nothing is suspended under the number. Neither way of suspending gives this. |
| `:no_such_page` | The page is past the heap's end, or before its start. |
| `:wrong_size` | The heap isn't one or more whole pages, or the buffer isn't the size that's needed. |
| `:no_room(lacking)` | The heap would fit with `lacking` more bytes of room. |

**Making room.** `suspend` never discards another application. `suspend_making_room` discards them in the order of `numbers()`, whatever their sizes, and stops as soon as the heap fits. They're gone, just as after `discard`. A heap that it replaces counts as free room from the start, and isn't in the count that it returns. If the heap fits anyway, it returns 0 and does just what `suspend` does. It's only refused for no room if the heap wouldn't fit even in the empty store. Then it discards nothing, and `lacking` is the heap's cost less the empty store's room.

**Room and cost.** The memory is cut into blocks of 256 bytes, each with a link of 4. An application takes one block for its bookkeeping, and then any free ones for its pages, each of which takes two bytes more than its compressed size. So, in bytes:

    room of an empty store = 256 × floor(size / 260)
    cost of a heap         = 256 + 256 × ceil((sum of its pages' compressed sizes + 2 × pages) / 256)

That makes the room about 98.5% of the size. A heap fits whenever its cost does, however scattered the free blocks are, and nothing else limits how many applications there can be.

**Memory.**
- A store keeps at most its size plus 1 KiB, and takes it all when it's made.
- The system's rounding can add up to 4 MiB to that. A store is two allocations, and with huge pages on, each can be rounded up by nearly 2 MiB. On Linux, a store of 256 MiB grew its process by 1.9 MiB more than its size, and the most among 1,500 sizes was 2.6 MiB.
- **Asking for a store that there's no memory for ends the program.** That isn't a refusal, and you can't catch it.
- Suspending, making room, resuming, reading and discarding use no heap, and at most 16 KiB of stack each, whatever the heap or the store.

## The demo
demo/ fills a store with made-up applications, switches among them 1,000 times, and then resumes them all.

    $ stet build demo/main.stet -o tmp/demo && tmp/demo
    Application      Heap  Compressed
    Contacts       96 KiB      50 KiB  51%
    Calendar      128 KiB      63 KiB  49%
    Tasks          48 KiB      22 KiB  44%
    Spreadsheet   160 KiB      83 KiB  51%
    Notes          80 KiB      47 KiB  58%

    Suspended applications that fit in 4 MiB:
      40 as they are
      75 compressed, in 4,097,024 bytes of room
    After 1,000 switches, all 75 came back byte for byte.

## Speed
**Built with `--js`, the package is about 100 times slower.** Under Node, compressing and restoring 512 MiB of the demo's heaps takes 23 to 36 s, and the 20,000 switches below take two or three minutes. That build gives the same bytes and answers, but every figure here for time, memory, stack and allocation is for native builds.

`stet build bench/large.stet -o tmp/large && tmp/large` compresses and restores 512 MiB of each kind of page, in batches that fit in the cache. On one core of a Xeon with AVX-512:

| Pages | Size after | Compress | Restore |
|-|-|-|-|
| The demo's heaps | 52% | 6.2 GB/s | 6.4 GB/s |
| Random bytes | 100.02% | 8.6 GB/s | 16 GB/s |
| Zeros | 0.02% | 27 GB/s | 30 GB/s |

`stet build bench/day.stet -o tmp/day && tmp/day` suspends 256 MiB of applications and restores them in a shuffled order, 16 times over. On the same core:

| Build | Suspend | Restore |
|-|-|-|
| With AVX-512 | 0.7 s | 0.6 s |
| With `--no-avx512`, as on a processor that only has AVX2 | 1.6 s | 1.9 s |

With AVX-512 the code works on 16 words at a time, and codec/links.stet explains how that's done with a dictionary. Without it, the dictionary is used a word at a time. A development build, such as `stet run` makes, does the same with no vector instructions, and takes about 3.5 s to compress and restore 512 MiB of heaps. Each call also prefetches the memory just after its input, so going through pages in the order that they lie in memory is quickest.

`stet build bench/switches.stet -o tmp/switches && tmp/switches` keeps a 256 MiB store full of the demo's heaps. It does 20,000 switches, each of which resumes one and suspends another, in 2 s with AVX-512 and 3.5 s without. A call takes time by the size of the applications concerned, including any that it discards to make room, and at most 32 steps for each search for a number. Suspending compresses a heap twice, since it has to know the cost before it changes anything.

`stet build bench/reads.stet -o tmp/reads && tmp/reads` reads every page of a 256 MiB heap. That takes 0.1 to 0.9 s, depending on what the pages hold, the order, the processor and how scattered the store is. The heap starts with a table that says where every eighth page is, and a read:
1. follows one link in that table for every 256 pages before the one that you want. For any of the first eight pages, it's one for every 256 pages in the heap.
2. steps over at most seven pages, which takes up to 17 links each.
3. restores the page.

Only the first step grows with the heap. It takes at most about 1 µs in a heap of 256 MiB, and 8 µs for each million pages in a larger one, if the store isn't scattered. Reading every page of 1 GiB takes about 1 s, and of a blank 5 GiB about 8 s.

**To time your own program, use `stet release`.** Stet only lets an added package choose its code for AVX-512 in a release, which proves that both ways give the same answers. Your plain `stet build` goes a word at a time on any processor.

## What's proved
**Single pages.** These rules hold for every page and every input, with AVX-512 and without it. They assume only that you pass buffers of the sizes above.
- Every page comes back byte for byte, whatever your buffers held before (proved.stet).
- A page's compressed bytes are those that the format gives, and depend on that page alone.
- A page either shrinks, or is stored as it is after one byte. It's only stored if packing wouldn't shrink it.
- Input is accepted exactly when it starts with a known marker, and is as long as that marker and its tags call for. So a compressed page that's cut short, or has anything after it, is refused.
- A refusal gives the true reason: too few bytes, too many, or an unknown marker.
- Whatever is accepted is restored as the format says, even if it's damaged or this package would never write it.
- Refused input leaves your page as it was, and `compress_into` leaves the rest of your buffer as it was.
- No call panics or runs forever, however its input is damaged.
- `compress_into` and `decompress_into` never allocate.

"The format" there is codec/model.stet, a definition that goes a word at a time and shares no code with the package.

**The store.** These rules hold for any store, after any calls, whatever you pass. The proofs compare it with a plain list of numbered heaps (store/model.stet).
- A heap, or any page of it, comes back byte for byte, whatever has happened to the others. Only making room removes an application that you didn't name.
- The numbers are listed in the order that they were last suspended.
- Free room is always the empty store's room less the costs of what it holds, by the formulas above.
- `suspend` accepts a heap exactly when its cost fits, and `suspend_making_room` exactly when it would fit in the empty store. Otherwise the refusal says just how many bytes are lacking.
- Making room discards the longest suspended first, stops as soon as the heap fits, and returns how many it discarded. If the heap fits anyway, the store has the same heaps, order and room as after `suspend`.
- A cost is at least the sum of the pages' compressed sizes, and at most 3% more, plus 4 bytes a page, plus 1 KiB.
- An empty store of 64 KiB or more has at least 97% of its size as room.
- A store's blocks, at 260 bytes each, always fit in its size.
- A refusal gives the first reason that applies, and changes nothing.
- No call panics or runs forever.
- Suspending, making room, resuming, reading and discarding never allocate.

**What the proofs leave out.**
- They're about the source, and stop short of the compiler and the processor. They say nothing of speed or of stack.
- `compress`, `decompress`, `Store.new` and `numbers` allocate, so they can run out of memory.
- "Never allocate" is checked in this package's own native build, and not in yours or in JavaScript.
- The memory that a store really takes was only measured by hand. So was the system's rounding. In JavaScript, a store takes about 1.7 times its size.

## What's only tested
- That the format is the one that codec/format.stet describes. The code is compared with a plain version that was written from that description (tests/plain.stet), and with a page that was packed by hand.
- The machine code, with AVX-512 and with `--no-avx512`. On a machine without AVX-512, both runs test the second. No test covers a processor without AVX2, or one that isn't x86-64.
  - It writes the same bytes as the package's first version did, on the 256 MiB of bench/day.stet (test/day.sh).
  - It agrees with the plain version on 54,000 inputs, most of them damaged or never written by this package, and writes nothing around its buffers (test/odd_input.sh). So do the plain build and the release of a program that adds the package (slow/importer.sh).
- The sample heaps take about half the space, and 512 MiB of them go there and back in under ten seconds, in both those builds and in a development build (test/large.sh). The other speeds above were measured by hand.
- In those three builds, the compiler counts at most 5 KiB of stack for `compress_into` and `decompress_into`, and at most 16 KiB for a caller that suspends, makes room, resumes, reads or discards (test/stack.sh). That leaves out the C library's `memmove` and the like, for which a release allows about 1 KiB more.
- The store's speed, with AVX-512 and without it. The 20,000 switches in 256 MiB take under ten seconds. So do 5,000 in 1 GiB, and 20,000 rounds of suspending, resuming, reading and discarding among two million applications, and as many of making room among them (test/store.sh). That script also fills a store of 1 GiB with a single heap, and gets it back. It then makes room for that heap by discarding two million applications, again in under ten seconds.
- Reading every page of a 256 MiB heap takes under ten seconds, with AVX-512 and without it. That's timed for blank pages, pointers, noise and a mixture, read forward, backward and shuffled, in a store of 1 GiB whose free blocks were shuffled (test/reads.sh).
- The store's example prints what's shown (test/readme.sh).
- In a project that adds the package, both examples can be released, give the right answers and keep the code for AVX-512. A program that says `must not panic` can make all four calls and all of the store's, and rely on the sizes that they return (slow/importer.sh).

slow/importer.sh takes over a minute, so `stet test --scripts` leaves it out. Run it from this folder after any change to the package or its claims.
