// Counts how many suspended applications fit in a pocket organiser, with and without compression.

import pagepress { page_size }
import ./heaps { App }
import ./organiser { Organiser, Suspended }

const memory_size = 4 << 20

// The user opens each kind of application in turn, and each one has a heap of its own.
fn heap_of(number: Size) -> List<u8> { heaps.make(App.all[number % App.all.size], number) }

fn count_uncompressed() -> Int {
  var count = 0, used = heap_of(0).size
  while used <= memory_size {
    count += 1
    used += heap_of(count).size
  }

  count
}

fn print_sizes() {
  Console.print("Application      Heap  Compressed")
  for app in App.all {
    heap = heaps.make(app, Int(app))
    size = heap.chunks(page_size).map(page => pagepress.compress(page).size).sum()
    before = "{heap.size / 1024} KiB".pad_start(9)
    after = "{size.ceil_div(1024)} KiB".pad_start(12)
    Console.print("{app.title.pad_end(12)}{before}{after}  {100 * size / heap.size}%")
  }
}

fn main() {
  print_sizes()

  var device = Organiser(memory_size), suspended = List<Suspended>()
  while device.suspend(heap_of(suspended.size)) is some(app) { suspended.push(app) }
  Console.print("\nSuspended applications that fit in {memory_size >> 20} MiB:")
  Console.print("  {count_uncompressed()} as they are")
  Console.print("  {suspended.size} compressed, in {device.bytes_used().with_commas()} bytes")

  for number, app in suspended {
    if device.restore(app) != heap_of(number) { panic("application {number} came back changed") }
  }

  Console.print("All {suspended.size} came back byte for byte.")
}
