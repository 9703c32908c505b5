# pagepress
Compresses 4,096-byte memory pages that are mostly zeros, small integers and pointers to nearby places, to about half their size. Each 32-bit word is checked against a dictionary of 16 recent words, and tagged as zero, an exact match, a partial match or new. Each page is compressed on its own.

Add it to a program with `stet add PATH/TO/THIS/FOLDER local/pagepress`, and then:

```stet
import local/pagepress

fn main() {
  // A page of pointers, each to the word after it.
  var page = List<u8>()
  for i in 1..=1024 { page.put_le32(u32(0x2000_0000 + 4 * i)) }

  compressed = pagepress.compress(page)
  restored = pagepress.decompress(compressed)
  Console.print("{compressed.size} bytes, restored: {restored == page}")
}
```

| Call | What it does |
|-|-|
| `compress(page)` | Returns the compressed bytes, of which there are at most `max_compressed_size` (4,097). |
| `decompress(compressed)` | Returns the page, or fails with `:truncated`, `:trailing_bytes` or `:unknown_marker`. |
| `compress_into(page, edit output)` | Writes to the start of your buffer, which needs `max_compressed_size` bytes, and returns the size. |
| `decompress_into(compressed, edit page)` | Overwrites your page, or fails as `decompress` does. |

The last two use no heap, and about 5 KiB of stack. A page that isn't `page_size` bytes, or an output buffer that's too small, is the caller's mistake and panics. Keep each compressed page's size, since restoring takes exactly those bytes. There's no checksum, so damage that leaves the size right gives a wrong page.

A zero word takes 2 bits, an exact match 6, a partial match 16 and a new word 34. A page of zeros takes one byte, and one that won't shrink, such as text or a picture, takes 4,097. codec/format.stet describes the format.

## The demo
demo/ fills a pocket organiser's memory with made-up applications, and then restores them all.

    $ stet build demo/main.stet -o tmp/demo && tmp/demo
    Application      Heap  Compressed
    Contacts       96 KiB      50 KiB  51%
    Calendar      128 KiB      63 KiB  49%
    Tasks          48 KiB      22 KiB  44%
    Spreadsheet   160 KiB      83 KiB  51%
    Notes          80 KiB      47 KiB  58%

    Suspended applications that fit in 4 MiB:
      40 as they are
      77 compressed, in 4,184,975 bytes
    All 77 came back byte for byte.

## Speed
`stet build bench/large.stet -o tmp/large && tmp/large` compresses and restores 512 MiB of each kind of page, in batches that fit in the cache. On one core of a Xeon with AVX-512:

| Pages | Size after | Compress | Restore |
|-|-|-|-|
| The demo's heaps | 52% | 6.2 GB/s | 6.4 GB/s |
| Random bytes | 100.02% | 8.6 GB/s | 16 GB/s |
| Zeros | 0.02% | 27 GB/s | 30 GB/s |

`stet build bench/day.stet -o tmp/day && tmp/day` suspends 256 MiB of applications and restores them in a shuffled order, 16 times over. On the same core:

| Build | Suspend | Restore |
|-|-|-|
| With AVX-512 | 0.8 s | 0.7 s |
| With `--no-avx512`, as on a processor that only has AVX2 | 2.4 s | 3.7 s |

The code works on 16 words at a time, which suits AVX-512 and is several times slower without it. A development build, such as `stet run` makes, has no vector instructions, and is about 100 times slower. codec/links.stet explains how that's done with a dictionary. Each call also prefetches the memory just after its input, so going through pages in the order that they lie in memory is quickest.

## What's proved
These hold for every call that doesn't panic.
- A page either shrinks, or is stored as it is after one byte. A stored page comes back byte for byte.
- `compress_into` leaves the rest of your buffer as it was.
- Input is accepted exactly when it's a known marker and then as many bytes as that marker calls for. Working out a packed page's size from its tags is only tested.
- Refused input leaves your page as it was, and restoring always ends.
- `compress_into` and `decompress_into` never allocate.

## What's only tested
- Blank and packed pages come back byte for byte, whatever was compressed before them. The packer and the unpacker are each compared with a plain version that goes a bit at a time (tests/plain.tests).
- The built code writes the same bytes as the package's first version did, on the 256 MiB of bench/day.stet.
- No input causes a panic. The tests try every truncation of sample pages, damaged tags and random sections. Indexes that aren't proved safe are checked at run time.
- The sample heaps take about half the space, and 512 MiB of them go there and back in under ten seconds.
