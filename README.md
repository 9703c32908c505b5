# pagepress
Compresses 4,096-byte memory pages that are mostly zeros, small integers and pointers to nearby places, to about half their size. Each 32-bit word is checked against a dictionary of 16 recent words, and tagged as zero, an exact match, a partial match or new. Each page is compressed on its own.

Add it to a program with `stet add PATH/TO/THIS/FOLDER local/pagepress`, and then:

```stet
import local/pagepress

fn main() {
  // A page of pointers, each to the word after it.
  var page = List<u8>()
  for i in 1..=1024 { page.put_le32(u32(0x2000_0000 + 4 * i)) }

  compressed = pagepress.compress(page)
  restored = pagepress.decompress(compressed)
  Console.print("{compressed.size} bytes, restored: {restored == page}")
}
```

| Call | What it does |
|-|-|
| `compress(page)` | Returns the compressed bytes, of which there are at most `max_compressed_size` (4,097). |
| `decompress(compressed)` | Returns the page, or fails with `:truncated`, `:trailing_bytes` or `:unknown_marker`. |
| `compress_into(page, edit output)` | Writes to the start of your buffer, which needs `max_compressed_size` bytes, and returns the size. |
| `decompress_into(compressed, edit page)` | Overwrites your page, or fails as `decompress` does. |

The last two use no heap, and about 5 KiB of stack at most. A page that isn't `page_size` bytes, or an output buffer that's too small, is the caller's mistake and panics. Keep each compressed page's size, since restoring takes exactly those bytes. There's no checksum, so damage that leaves the size right gives a wrong page.

A zero word takes 2 bits, an exact match 6, a partial match 16 and a new word 34. A page of zeros takes one byte, and one that won't shrink, such as text or a picture, takes 4,097. codec/format.stet describes the format.

## The demo
demo/ fills a pocket organiser's memory with made-up applications, and then restores them all.

    $ stet build demo/main.stet -o tmp/demo && tmp/demo
    Application      Heap  Compressed
    Contacts       96 KiB      50 KiB  51%
    Calendar      128 KiB      63 KiB  49%
    Tasks          48 KiB      22 KiB  44%
    Spreadsheet   160 KiB      83 KiB  51%
    Notes          80 KiB      47 KiB  58%

    Suspended applications that fit in 4 MiB:
      40 as they are
      77 compressed, in 4,184,975 bytes
    All 77 came back byte for byte.

## Speed
`stet build bench/large.stet -o tmp/large && tmp/large` compresses and restores 512 MiB of each kind of page, in batches that fit in the cache. On one core of a Xeon with AVX-512:

| Pages | Size after | Compress | Restore |
|-|-|-|-|
| The demo's heaps | 52% | 6.2 GB/s | 6.4 GB/s |
| Random bytes | 100.02% | 8.6 GB/s | 16 GB/s |
| Zeros | 0.02% | 27 GB/s | 30 GB/s |

`stet build bench/day.stet -o tmp/day && tmp/day` suspends 256 MiB of applications and restores them in a shuffled order, 16 times over. On the same core:

| Build | Suspend | Restore |
|-|-|-|
| With AVX-512 | 0.7 s | 0.6 s |
| With `--no-avx512`, as on a processor that only has AVX2 | 1.6 s | 1.9 s |

With AVX-512 the code works on 16 words at a time, and codec/links.stet explains how that's done with a dictionary. Without it, the dictionary is used a word at a time. A development build, such as `stet run` makes, does the same with no vector instructions, and takes about 3.5 s to compress and restore 512 MiB of heaps. Each call also prefetches the memory just after its input, so going through pages in the order that they lie in memory is quickest.

**To time your own program, use `stet release`.** Stet only lets an added package choose its code for AVX-512 in a release, which proves that both ways give the same answers. Your plain `stet build` goes a word at a time on any processor.

## What's proved
These hold for every page and every input, with AVX-512 and without it. They assume only that you pass buffers of the sizes above.
- Every page comes back byte for byte, whether it's blank, packed or stored, and whatever your buffers held before (proved.stet).
- Compressing writes what the format gives for that page alone, in the number of bytes that its tags call for. A page either shrinks, or is stored as it is after one byte, which happens only if packing wouldn't shrink it.
- Input is accepted exactly when it's a known marker and then as many bytes as the marker and the tags call for. So a compressed page that's cut short, or has anything after it, is refused.
- A refusal gives the true reason: too few bytes, too many, or the marker that isn't known.
- Whatever is accepted is restored as the format says, even a packed page that this package would never write.
- No call panics or runs forever, however its input is damaged.
- Refused input leaves your page as it was, and `compress_into` leaves the rest of your buffer as it was.
- `compress_into` and `decompress_into` never allocate. The compiler checks that in this package's own native build, and not in yours or in JavaScript. The other two allocate their results, so they can run out of memory.

"The format" there is codec/model.stet, which says it a word at a time and shares no code with the package. The proofs are about the source, and stop short of the compiler and the processor. A few indexes that are proved safe are checked at run time as well.

## What's only tested
- That the format is the one that codec/format.stet describes. The code is compared with a plain version that was written from that description (tests/plain.stet), and with a page that was packed by hand.
- The machine code, with AVX-512 and with `--no-avx512`. On a machine without AVX-512, both runs test the second. No test covers a processor without AVX2, or one that isn't x86-64.
  - It writes the same bytes as the package's first version did, on the 256 MiB of bench/day.stet (test/day.sh).
  - It agrees with the plain version on 54,000 inputs, most of them damaged or never written by this package, and writes nothing around its buffers (test/odd_input.sh). So do the plain build and the release of a program that adds the package (test/importer.sh).
- The sample heaps take about half the space, and 512 MiB of them go there and back in under ten seconds, in both those builds and in a development build (test/large.sh). The other speeds above were measured by hand.
- In those three builds, the compiler counts at most 5 KiB of stack for `compress_into` and `decompress_into` (test/stack.sh). That leaves out the C library's `memmove` and the like, for which a release allows about 1 KiB more.
- The example at the top can be released, and keeps the code for AVX-512. A program that says `must not panic` can make all four calls, and rely on the sizes that they return (test/importer.sh).
