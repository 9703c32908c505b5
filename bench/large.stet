// Compresses and restores hundreds of megabytes, checks every byte, and prints the speeds. It works
// in batches, so its own memory doesn't grow with the amount.

import pagepress { max_compressed_size, page_size }
import random
import ../demo/heaps { App }
import ./timing { check_time }

const mebibyte = 1 << 20
const total_size = 512 * mebibyte

data Totals {
  size: Int = 0,
  compressed_size: Int = 0,
  compress_time: Duration = 0s,
  restore_time: Duration = 0s,
}

fn Totals.add_batch(edit self, batch: [u8]) {
  page_count = batch.size / page_size
  var compressed = List.filled(page_count * max_compressed_size, u8(0))
  var starts = List.filled(page_count + 1, 0), restored = List.filled(batch.size, u8(0xff))

  began = Clock.monotonic()
  for i in 0..page_count {
    page = batch[i * page_size..(i + 1) * page_size]
    starts[i + 1] = starts[i] + pagepress.compress_into(page, edit compressed[starts[i]..])
  }

  halfway = Clock.monotonic()
  for i in 0..page_count {
    bytes = compressed[starts[i]..starts[i + 1]]
    pagepress.decompress_into(bytes, edit restored[i * page_size..(i + 1) * page_size])
  }

  @restore_time += Clock.monotonic() - halfway
  @compress_time += halfway - began
  @size += batch.size
  @compressed_size += starts[page_count]
  if restored != batch { panic("a page came back changed") }
}

fn speed(size: Int, time: Duration) -> Text {
  "{(F64(size) / 1e9 / time.float_seconds()).to_fixed(1)} GB/s"
}

// Returns the compressed size, as a percentage.
fn measure(name: Str, make_batch: fn(Int) -> List<u8>) -> F64 {
  var totals = Totals {}, seed = 0
  while totals.size < total_size {
    totals.add_batch(make_batch(seed))
    seed += 1
  }

  Totals { size, compressed_size, compress_time, restore_time } = totals
  percent = 100.0 * F64(compressed_size) / F64(size)
  speeds = "compress {speed(size, compress_time)}, restore {speed(size, restore_time)}"
  job = "{name}, {size / mebibyte} MiB to {percent.to_fixed(2)}%, {speeds}"
  check_time(job, compress_time + restore_time)
  percent
}

fn random_bytes(seed: Int) -> List<u8> {
  var rng = random.new(seed)
  rng.bytes(mebibyte)
}

fn main() {
  percent = measure("heaps", seed => App.all.flat_map(app => heaps.make(app, seed)))
  if percent > 55.0 { panic("the heaps weren't roughly halved") }

  _ = measure("random", random_bytes)
  _ = measure("blank", _ => List.filled(mebibyte, u8(0)))
}
