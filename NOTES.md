# Notes

## Open questions
- SPEC.md refuses input "that can't decode to exactly one page", and asks for no checksum. So damage that leaves a page's size right, such as a flipped bit in a stored word, gives a wrong page and isn't noticed. On a sample heap's packed page, that's nine flipped bits in ten. Should it be noticed? A checksum would make the marker larger.
- A program that adds this package gets the AVX-512 speed from `stet release`, but not from a plain `stet build`, where Stet tells an added package that there's no AVX-512. Is that acceptable? The other choice is to use the code for AVX-512 wherever the package can't tell, which would slow those programs' development builds, and their plain builds on other processors.

## Rules that must always hold
1. Every page comes back byte for byte.
2. A page needs no other page: what was compressed or restored before it makes no difference.
3. No page grows by more than one byte, and one that won't shrink is stored as it is.
4. Input that's cut short, too long or of an unknown kind is refused, and leaves my page as it was. No input crashes the program.
5. Compressing and restoring use only fixed scratch memory, about 5 KiB of stack, and write nothing outside the page or the compressed bytes.
6. Heaps of zeros, small integers and nearby pointers take about half the space, and a few hundred megabytes take no more than seconds, even in a development build.
7. Every processor and every kind of build gives the same bytes.
8. A program that says `must not panic` can use the package.

## Other rules
- Words are read as little-endian on every machine.
- A packed page that this package would never write is still restored if its size is right. Its padding bits are ignored, a dictionary entry that was never filled is zero, and it may be larger than 4,097 bytes.
- In the demo, each compressed page also takes two bytes of the organiser's memory for its size, and the count stops at the first application that doesn't fit.
