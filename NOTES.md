# Notes

## Open questions
None.

## Rules that must always hold
The limits on time, memory, stack and allocation are for native builds.

1. Every page comes back byte for byte.
2. A page needs no other page: what was compressed or restored before it makes no difference.
3. No page grows by more than one byte, and one that won't shrink is stored as it is.
4. Input that's cut short, too long or of an unknown kind is refused, and leaves my page as it was. No input crashes the program.
5. Compressing and restoring a page use only fixed scratch memory, about 5 KiB of stack, and write nothing outside the page or the compressed bytes.
6. Heaps of zeros, small integers and nearby pointers take about half the space, and a few hundred megabytes take no more than seconds, even in a development build.
7. Every processor and every kind of build gives the same bytes and answers.
8. A program that says `must not panic` can use the package, including the store.
9. A suspended application, or any page that I read of it, comes back byte for byte as it was last suspended, whatever has been suspended, replaced, resumed or discarded around it. Only making room discards one that I didn't name.
10. No room is ever lost. A store's free room is always its empty room less the costs of what it holds, and a heap is accepted exactly when its cost fits, however scattered the free room is. When making room, it only has to fit in the empty store.
11. A refused call changes nothing, in the store or in my buffer.
12. All that a store keeps fits in its size plus 1 KiB, taken when it's made. That leaves out the system's rounding of the memory that it hands over. Suspending, making room, resuming, reading and discarding use only fixed scratch memory, at most 16 KiB of stack each whatever the heap or the store, and take time by the size of the applications concerned, whichever numbers I choose. Only room limits how many it holds.
13. A heap's cost depends on the heap alone. It's at least the sum of its pages' compressed sizes, and at most 3% more, plus 4 bytes a page, plus 1 KiB. An empty store of 64 KiB or more has at least 97% of its size as room.
14. Making room discards applications strictly from the longest suspended on, and never one more once the heap fits.
15. When the heap fits anyway, making room leaves the store just as an ordinary suspend would.
16. In an optimized build, reading every page of a heap of up to 256 MiB takes under ten seconds, in any order, whatever its pages hold and however scattered the store is. Reading changes nothing, and works on a store that I may only look at.

## Other rules
- Stack is what the compiler counts for a caller that makes just that call, with AVX-512, without it and in a development build.
- Words are read as little-endian on every machine.
- A packed page that this package would never write is still restored if its size is right. Its padding bits are ignored, a dictionary entry that was never filled is zero, and it may be larger than 4,097 bytes.
- Asking for a store that there's no memory for ends the program, and isn't a refusal.
- A page before a heap's start and a page past its end are refused with the same reason.
- Making room for a heap that wouldn't fit even in the empty store is refused, and discards nothing. It lacks its cost less the empty store's room.
- In the demo, the count stops at the first application that doesn't fit, and has to reach 75.
