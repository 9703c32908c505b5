# pagepress
This package lets a simulated pocket organiser keep about twice as many applications suspended in memory. It compresses 4,096-byte pages that are mostly zeros, small integers and pointers to nearby places, by checking each word against a dictionary of 16 recent ones. You can compress single pages, or keep whole heaps in a store of a fixed size.

Add it to your program with `stet add PATH/TO/THIS/FOLDER local/pagepress`.

## Compressing a page
```stet
import local/pagepress

fn main() {
  // A page of pointers, each to the word after it.
  var page = List<u8>()
  for i in 1..=1024 { page.put_le32(u32(0x2000_0000 + 4 * i)) }

  compressed = pagepress.compress(page)
  restored = pagepress.decompress(compressed)
  Console.print("{compressed.size} bytes, restored: {restored == page}")
}
```

It prints:

```text
2061 bytes, restored: true
```

| Call | What it does |
|-|-|
| `compress(page)` | Returns the compressed bytes, from 1 for a page of zeros to `max_compressed_size` (4,097) for one that won't shrink. |
| `decompress(compressed)` | Returns the page, or fails with `:truncated`, `:trailing_bytes` or `:unknown_marker`. |
| `compress_into(page, edit output)` | Writes to the start of your buffer, which needs `max_compressed_size` bytes, and returns the size. |
| `decompress_into(compressed, edit page)` | Overwrites your page, or fails as `decompress` does. |

The last two allocate nothing, and use about 5 KiB of stack at most. Passing a page that isn't `page_size` bytes, or too small an output buffer, panics. Keep each compressed page's size, since restoring takes exactly those bytes.

**There's no checksum,** so damage that leaves the size right gives a wrong page.

## Suspending applications
A `Store` keeps heaps of one or more whole pages, each under any `u32` that you choose.

```stet
import local/pagepress { Store, page_size }

fn main() {
  // A heap of two pages: pointers, and then zeros.
  var heap = List<u8>()
  for i in 1..=1024 { heap.put_le32(u32(0x2000_0000 + 4 * i)) }
  heap.grow_by(page_size, 0)

  var store = Store.new(64 * 1024)
  store.suspend(7, heap)
  Console.print("{store.numbers()} costs {store.cost(7)} bytes, and {store.free_room()} are free")

  var resumed = List.filled(store.page_count(7) * page_size, u8(0))
  store.resume(7, edit resumed)
  Console.print("resumed: {resumed == heap}, and {store.free_room()} bytes are free")

  store.discard(7) catch e { Console.print("refused: {e}") }
}
```

It prints:

```text
[7] costs 2560 bytes, and 61952 are free
resumed: true, and 64512 bytes are free
refused: no application is suspended under that number
```

| Call | What it does |
|-|-|
| `Store.new(size)` | Makes an empty store of 0 to 1 GiB. |
| `Store.cost_of(heap)` | Returns the bytes of room that a heap would take. |
| `store.free_room()` | Returns the bytes of room that are free. |
| `store.suspend(number, heap)` | Keeps the heap as the newest. It replaces any under that number, whose room counts as free. |
| `store.suspend_making_room(number, heap)` | Does the same, after discarding the longest suspended applications until the heap fits. Returns how many it discarded, not counting one that it replaced. |
| `store.resume(number, edit heap)` | Overwrites your buffer, which has to be the heap's size, and removes the application. |
| `store.read_page(number, page_number, edit page)` | Overwrites your one-page buffer with a page, counted from 0. The application stays where it is. |
| `store.discard(number)` | Removes the application. |
| `store.page_count(number)`, `store.cost(number)` | Return how many pages an application has, and the room that it takes. |
| `store.numbers()` | Returns a new list of the numbers, longest suspended first. |

A refused call fails with a `pagepress.Refused`, and changes nothing in the store or your buffer. It gives the first of these reasons that applies:

| Reason | When |
|-|-|
| `:bad_store_size` | The size given to `Store.new` is below 0 or above 1 GiB. |
| `:not_there` | Nothing is suspended under the number. Neither way of suspending gives this. |
| `:no_such_page` | The page is past the heap's end, or before its start. |
| `:wrong_size` | The heap isn't one or more whole pages, or the buffer is the wrong size. |
| `:no_room(lacking)` | The heap would fit with `lacking` more bytes of room. |

Making room is only refused for no room if the heap wouldn't fit even in the empty store. It then discards nothing, and `lacking` is the heap's cost less the empty store's room.

### Room and memory
A heap fits whenever its cost does, and nothing else limits how many there can be. In bytes:

    room of an empty store = 256 × floor(size / 260)
    cost of a heap         = 256 + 256 × ceil((sum of its pages' compressed sizes + 2 × pages) / 256)

A store keeps at most its size plus 1 KiB, and takes it all when it's made. With huge pages on, **the system's rounding can add up to 4 MiB** to that. Suspending, making room, resuming, reading and discarding allocate nothing, and use at most 16 KiB of stack each.

**Running out of memory ends the program.** That isn't a refusal, and you can't catch it. It can happen in `Store.new`, and in `numbers`, `compress` and `decompress`, which return new lists.

## The demo
The demo fills a store with made-up applications, switches among them, and then resumes them all. Run it from this folder:

```sh
stet run demo/main.stet
```

It prints:

```text
Application      Heap  Compressed
Contacts       96 KiB      50 KiB  51%
Calendar      128 KiB      63 KiB  49%
Tasks          48 KiB      22 KiB  44%
Spreadsheet   160 KiB      83 KiB  51%
Notes          80 KiB      47 KiB  58%

Suspended applications that fit in 4 MiB:
  40 as they are
  75 compressed, in 4,097,024 bytes of room
After 1,000 switches, all 75 came back byte for byte.
```

## Speed
These figures are for heaps like the demo's, on one core of a Xeon. To measure your own machine, run a program in bench/, as in `stet build bench/day.stet -o tmp/day && tmp/day`.

| Job | With AVX-512 | With only AVX2 |
|-|-|-|
| Compressing pages | 6 GB/s | 2.7 GB/s |
| Restoring pages | 6 GB/s | 2.3 GB/s |
| 20,000 switches between applications, in a full store of 256 MiB | 2 s | 3.5 s |

A call on a store takes time by the size of the applications concerned, including any that it discards. Reading every page of a 256 MiB heap takes 0.1 to 0.9 s, in any order. Each read takes a little longer as the heap grows, by about 8 µs for each million pages if the store isn't scattered. So every page of 1 GiB takes about 1 s, and of a blank 5 GiB about 8 s.

**To time your own program, use `stet release`.** Only a release lets an added package use AVX-512, so your plain `stet build` goes without. A development build, such as `stet run` makes, takes about 4 s to compress and restore 512 MiB.

**Built with `--js`, the package is about 100 times slower,** and a store takes about 1.7 times its size. The answers are the same, but every other figure here for time, memory, stack and allocation is for native builds.

## What's proved
The code is proved to agree with two plain definitions, codec/model.stet and store/model.stet. That covers every input and every series of calls, with AVX-512 and without it, so long as the calls for single pages get buffers of the sizes above.

- Every page comes back byte for byte, whether it's compressed alone or is in a suspended heap. Only making room removes an application that you didn't name.
- A page's compressed bytes depend on that page alone. It either shrinks, or grows by one byte.
- Restoring accepts exactly the input that has a known first byte and the right size, and writes the page that the format gives.
- The store's calls do what the tables above say, and its room and costs follow the two formulas, so no room is ever lost.
- A refusal gives the true reason, and changes nothing.
- No call panics or runs forever, and those that are said to allocate nothing never do.

The proofs stop short of the compiler and the processor, and allocation is only checked in this package's own native build.

## What's only tested
- The format is the one that codec/format.stet describes. Tests compare it with a separate, plain version, on good and damaged input.
- The machine code gives the right answers on x86-64, with AVX-512 and with only AVX2. No test covers other processors or JavaScript.
- Heaps like the demo's take about half the space.
- The calls keep to their limits on stack, as the compiler counts it. That leaves out about 1 KiB for the C library.
- Compressing and restoring 512 MiB takes under ten seconds. So do the 20,000 switches, and reading every page of 256 MiB.
- The examples print what's shown, and a program that says `must not panic` can add the package and be released.

The other speeds, and the memory that a store takes, were only measured by hand.

## The folders
| Where | What's there |
|-|-|
| pagepress.stet | The calls that users import. proved.stet, beside it, states their rules as a caller sees them. |
| codec/ | The compressor. Start with format.stet, which describes the format. |
| store/ | The store. Start with store.stet, which has its calls. |
| demo/ | The demo and its made-up heaps. |
| bench/ | Programs that time the package. |
| tests/ | Tests that use the package as a caller does, and the pages and helpers that all tests share. |
| test/ | Scripts that check built programs, which `stet test --scripts` runs. |
| slow/ | A script that tries the package in a user's project. Run it by hand after any change. |
| proofs/ | Proofs that `stet prove` found and saved. |

Before you change the package, read the rules in NOTES.md, and what AGENTS.md says about writing a claim.
