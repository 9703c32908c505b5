# Notes

## Rules that must always hold
The limits on time, memory, stack and allocation are for native builds.

1. Every page comes back byte for byte, whatever was compressed or restored before it. So does a suspended application, or any page that I read of it, as it was last suspended and whatever has happened to the others.
2. No page grows by more than one byte, and one that won't shrink is stored as it is.
3. Input that's cut short, too long or of an unknown kind is refused, and no refused call changes the store or my buffer.
4. No input crashes the program, and a program that says `must not panic` can use the package, including the store.
5. Every processor and every kind of build gives the same bytes and answers.
6. Heaps of zeros, small integers and nearby pointers take about half the space, and a few hundred megabytes take no more than seconds, even in a development build.
7. A call uses only fixed scratch memory, whatever the heap or the store. That's about 5 KiB of stack to compress or restore a page, and at most 16 KiB of stack to suspend, make room, resume, read or discard.
8. Compressing and restoring write nothing outside the page or the compressed bytes.
9. All that a store keeps fits in its size plus 1 KiB, taken when it's made. That leaves out the system's rounding.
10. Suspending, making room, resuming, reading and discarding take time by the size of the applications concerned, whichever numbers I choose.
11. No room is ever lost, and only room limits how many applications a store holds. Its free room is always its empty room less the costs of what it holds, and a heap is accepted exactly when its cost fits, however scattered the free room is. When making room, it only has to fit in the empty store.
12. A heap's cost depends on the heap alone. It's at least the sum of its pages' compressed sizes, and at most 3% more, plus 4 bytes a page, plus 1 KiB.
13. An empty store of 64 KiB or more has at least 97% of its size as room.
14. Only making room discards an application that I didn't name. It goes strictly from the longest suspended on, and stops as soon as the heap fits, so a heap that fits anyway leaves the store just as an ordinary suspend would.
15. Reading changes nothing, and works on a store that I may only look at.
16. In an optimized build, reading every page of a heap of up to 256 MiB takes under ten seconds, in any order, whatever its pages hold and however scattered the store is.

## Other rules
- Stack is what the compiler counts for a caller that makes just that call, with AVX-512, without it and in a development build.
- Words are read as little-endian on every machine.
- A packed page that this package would never write is still restored if its size is right. Its padding bits are ignored, a dictionary entry that was never filled is zero, and it may be larger than 4,097 bytes.
- In the demo, the count stops at the first application that doesn't fit, and has to reach 75.
