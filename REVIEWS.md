# Reviews
The owner has settled every question in these two reviews. NOTES.md and README.md have the answers.

## 2027-01-07, at d2f5fdb
No bug found.

### What I tried
The first three used a caller in C with its own version of the format and the store, against the builds with AVX-512, without it, and for development.
- 300,000 pages, at any alignment and right up against unreadable memory. They included colliding hashes, a single set bit, and every packed size from 4,094 to 4,098. Each was also cut short and extended. Another 300,000 inputs were packed pages that the package would never write.
- 1.2 million store calls, in stores of 0 bytes to 2 MiB, with sizes at a block's edge, wrong buffers, extreme page numbers, and numbers that make the index deep. Making room discarded 88,819 applications. Every answer, order, room and byte was right.
- Leaving out the build without AVX-512: a nearly blank heap of 5 GiB came back, and one of noise was refused with the right bytes lacking and nothing discarded. A 64 MiB heap came back from a 1 GiB store whose free blocks had been scattered by two million discards.
- JavaScript and WebAssembly builds wrote the right bytes for 3,000 pages, and their stores gave them back. An arm64 build compiles, but I couldn't run it.
- In a project that adds the package, the calls that promise not to allocate didn't, a 1 GiB store took 1 GiB, and a copy of a store was independent of it. The demo and slow/importer.sh pass.
- A panic and an endless loop, put into a copy of `suspend_making_room`, were each refused by `stet prove`.

### For the owner to decide
1. **Reading a large heap a page at a time is slow.** `read_page` takes longer the later the page is. That's within the rule that a call takes time by its application's size, but it's the only way to read an application and leave it suspended. These are the times for one heap made of the demo's heaps, in a 256 MiB store and an optimized build. Should a page take the same time wherever it is?

   | Heap | `read_page` of every page | `resume` |
   |-|-|-|
   | 4 MiB | 0.012 s | 0.003 s |
   | 16 MiB | 0.17 s | 0.01 s |
   | 64 MiB | 3.6 s | 0.03 s |
   | 256 MiB | 133 s | 0.11 s |

2. **Built as JavaScript, a store takes about 1.7 times its size.** Under Node, `Store.new` of 4 MiB kept 7 MiB, and of 256 MiB kept 438 MiB. One of 1 GiB took 13 s to make. README.md already leaves JavaScript out of its check on allocation, but rule 12 in NOTES.md (its size plus 1 KiB) makes no exception. Is that rule meant for JavaScript?
3. **Damage usually gives a wrong page, with no refusal.** Of the 16,488 ways to flip one bit of the first example's compressed page, 14,426 did. README.md warns of it, and the owner has already chosen to have no checksum.
4. **The store's calls need more stack than the 5 KiB that's given for pages.** The compiler counts about 13 KiB for either way of suspending, and 7.5 KiB for resuming or reading, in a C library with AVX-512. That's fixed, as promised, but no figure is given or tested. It would matter on a small stack.

## 2027-01-07, a second review, at ea60143
No bug found. I looked where the review above didn't.

### What I tried
- **Other processors.** I hid features from one ordinary build, so that it saw AVX2 alone, AVX-512 without its later extensions, and no AVX at all. Each time it agreed with the plain version on the 54,000 inputs of tests/odd_input.stet. With no AVX, 512 MiB took 0.8 s and 20,000 switches took 4 s.
- **Other builds.** JavaScript, WASI, `--min` and `--debug` builds gave the right answers for those inputs too. The first three also agreed with a plain list on 60,000 store calls, with numbers up to the largest, 10,013 discards to make room and 24,262 refusals. A WASI build passed all of bench/switches.stet, including the heap that fills 1 GiB. A RISC-V build compiles, but I couldn't run it, and I couldn't build for a Mac or Windows.
- **Several callers at once.** Twenty tasks shared a store, and parallel loops read one store while they compressed pages and used stores of their own. Every byte was right.
- **Hidden copies.** A store that's kept in a map, an optional or a shared port, or is passed by value, was as quick at 256 MiB as at 4 MiB, in plain, development and JavaScript builds.
- **Long use.** A million switches in 256 MiB lost no room, and the last were as quick as the first. So were switches in a store whose free blocks had all been shuffled. Making and dropping thousands of stores leaked nothing.
- **Real content.** A Python process's 48 MiB heap (which shrank to 33%), a script and an executable came back, alone and through a store. So did their compressed bytes when those were used as heaps, twice over.
- **In a project that adds the package.** `stet prove deps` proves all 380 claims, and the two page calls stay under 5 KiB of stack in five kinds of build. The caller can't reach a store's fields or the private modules.

### For the owner to decide
1. **Built as JavaScript, the package misses its time limits by far.** Its answers are right. README.md gives speeds only for native builds, but rule 6 in NOTES.md ("no more than seconds") makes no exception, and nor does the store's ticket for an optimized build. Are those limits meant for JavaScript? If not, README.md could point its users to WebAssembly.

   | Build | 512 MiB there and back (bench/large.stet) | 20,000 switches (bench/switches.stet) |
   |-|-|-|
   | The limit | 10 s | 10 s |
   | Native | 0.3 s | 1.3 s |
   | WASI, under Node 22 | 0.9 s | 6.7 s |
   | `--js`, under Node 22 | 28 s | 131 s |

2. **Making a store can grow the process by nearly 2 MiB more than its size.** With Linux's huge pages on (`madvise`), one store of 128 or 256 MiB took 1.8 MiB more, and twenty of 4 MiB took 168 KiB more each. Single stores of 1, 4, 8, 16 and 64 MiB took nothing more. With huge pages off, the 256 MiB store took nothing more and the twenty took 1 KiB each, so it's the system's rounding, and not something that the store keeps. But README.md's only figure is 28 KiB for 1 GiB, which reads as the worst case. Does rule 12's "size plus 1 KiB" cover this?
3. **Asking for a store that there's no memory for ends the program.** With the process's data limited to about 500 MB, `Store.new(1 << 30)` stopped it with "The program ran out of memory" and exit code 102, and the `catch` around it didn't run. README.md does say that it can run out of memory. Should that be a refusal, so that a caller can try a smaller store?
