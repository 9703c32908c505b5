# Reviews

## 2027-01-07, at d2f5fdb
No bug found.

### What I tried
The first three used a caller in C with its own version of the format and the store, against the builds with AVX-512, without it, and for development.
- 300,000 pages, at any alignment and right up against unreadable memory. They included colliding hashes, a single set bit, and every packed size from 4,094 to 4,098. Each was also cut short and extended. Another 300,000 inputs were packed pages that the package would never write.
- 1.2 million store calls, in stores of 0 bytes to 2 MiB, with sizes at a block's edge, wrong buffers, extreme page numbers, and numbers that make the index deep. Making room discarded 88,819 applications. Every answer, order, room and byte was right.
- Leaving out the build without AVX-512: a nearly blank heap of 5 GiB came back, and one of noise was refused with the right bytes lacking and nothing discarded. A 64 MiB heap came back from a 1 GiB store whose free blocks had been scattered by two million discards.
- JavaScript and WebAssembly builds wrote the right bytes for 3,000 pages, and their stores gave them back. An arm64 build compiles, but I couldn't run it.
- In a project that adds the package, the calls that promise not to allocate didn't, a 1 GiB store took 1 GiB, and a copy of a store was independent of it. The demo and slow/importer.sh pass.
- A panic and an endless loop, put into a copy of `suspend_making_room`, were each refused by `stet prove`.

### For the owner to decide
1. **Reading a large heap a page at a time is slow.** `read_page` takes longer the later the page is. That's within the rule that a call takes time by its application's size, but it's the only way to read an application and leave it suspended. These are the times for one heap made of the demo's heaps, in a 256 MiB store and an optimized build. Should a page take the same time wherever it is?

   | Heap | `read_page` of every page | `resume` |
   |-|-|-|
   | 4 MiB | 0.012 s | 0.003 s |
   | 16 MiB | 0.17 s | 0.01 s |
   | 64 MiB | 3.6 s | 0.03 s |
   | 256 MiB | 133 s | 0.11 s |

2. **Built as JavaScript, a store takes about 1.7 times its size.** Under Node, `Store.new` of 4 MiB kept 7 MiB, and of 256 MiB kept 438 MiB. One of 1 GiB took 13 s to make. README.md already leaves JavaScript out of its check on allocation, but rule 12 in NOTES.md (its size plus 1 KiB) makes no exception. Is that rule meant for JavaScript?
3. **Damage usually gives a wrong page, with no refusal.** Of the 16,488 ways to flip one bit of the first example's compressed page, 14,426 did. README.md warns of it, and the owner has already chosen to have no checksum.
4. **The store's calls need more stack than the 5 KiB that's given for pages.** The compiler counts about 13 KiB for either way of suspending, and 7.5 KiB for resuming or reading, in a C library with AVX-512. That's fixed, as promised, but no figure is given or tested. It would matter on a small stack.
