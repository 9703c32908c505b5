// An organiser's day: suspends 256 MiB of applications a page at a time, and restores them in a
// shuffled order, 16 times over. It prints how long that took, and then checks every byte.

import crc
import pagepress { max_compressed_size, page_size }
import random
import ../demo/heaps { App }

const total_pages = (256 << 20) / page_size
const min_app_pages = 12
const max_app_pages = 40
const round_count = 16

// The CRC of the day's compressed pages, as the first version of the package wrote them. Tests run
// vector code a lane at a time, so this is what compares the real instructions' output.
const compressed_crc = 0x414a_e60d

// An application's heap is a run of the day's pages.
data Application { first_page: Size, page_count: Size }

type Day {
  applications: List<Application> = [],
  pages: List<u8> = [],

  // The compressed pages, end to end. Page i is between starts[i] and starts[i + 1].
  memory: List<u8> = [],
  starts: List<Int> = List.filled(total_pages + 1, 0),
}

fn Day.new(edit rng: random.Rng) -> Day {
  var day = Day {}, first_page = 0
  day.pages.reserve(total_pages * page_size)
  while first_page < total_pages {
    left = total_pages - first_page
    page_count = if left <= max_app_pages {
      left
    } else {
      rng.between(min_app_pages, min(max_app_pages, left - min_app_pages))
    }

    day.add_heap(page_count, edit rng)
    day.applications.push(Application { first_page, page_count })
    first_page += page_count
  }

  // The pages shrink to a little over half.
  day.memory = List.filled(day.pages.size / 5 * 3 + max_compressed_size, u8(0))
  day
}

fn Day.add_heap(edit self, page_count: Size, edit rng: random.Rng) {
  app = App.all[rng.below(App.all.size)]
  var records = List<u8>()
  for _ in 0..page_count.ceil_div(app.page_count) {
    records.append(heaps.make(app, rng.below(1 << 40)))
  }

  for i in 0..page_count {
    page = records.chunk(i, page_size)
    match rng.below(100) {
      0..=79 => @pages.extend(page)
      80..=84 => @pages.grow_by(page_size, 0)
      85..=94 => @pages.append(mostly_zero(page, edit rng))
      95..=96 => @pages.append(List.filled_by(page_size, _ => u8(Int('a') + rng.below(26))))
      else => @pages.append(rng.bytes(page_size))
    }
  }
}

// Keeps 24 to 400 of a page's words, either scattered or in runs.
fn mostly_zero(records: [u8], edit rng: random.Rng) -> List<u8> {
  var page = List.filled(page_size, u8(0))
  run_size = if rng.chance(0.5) { 4 } else { 4 * rng.between(4, 24) }
  for _ in 0..4 * rng.between(24, 400) / run_size {
    start = 4 * rng.below((page_size - run_size) / 4 + 1)
    page[start..start + run_size].copy_from(records[start..start + run_size])
  }

  page
}

fn Day.suspend_all(edit self) {
  for i in 0..total_pages {
    start = @starts[i]
    size = pagepress.compress_into(@pages.chunk(i, page_size), edit @memory[start..])
    @starts[i + 1] = start + size
  }
}

fn Day.resume(self, app: Application, edit heap: [u8]) {
  for i in 0..app.page_count {
    page = app.first_page + i
    compressed = @memory[@starts[page]..@starts[page + 1]]
    pagepress.decompress_into(compressed, edit heap[i * page_size..(i + 1) * page_size])
  }
}

fn report(job: Str, time: Duration) {
  seconds = time.float_seconds()
  speed = F64(round_count * total_pages * page_size) / 1e9 / seconds
  Console.print("{job}: {seconds.to_fixed(3)} s, {speed.to_fixed(1)} GB/s")
}

fn main() {
  var rng = random.new(1), heap = List.filled(max_app_pages * page_size, u8(0))
  var day = Day(edit rng), suspend_time = 0s, resume_time = 0s
  for _ in 0..round_count {
    rng.shuffle(edit day.applications)
    began = Clock.monotonic()
    day.suspend_all()
    halfway = Clock.monotonic()
    for app in day.applications { day.resume(app, edit heap) }
    resume_time += Clock.monotonic() - halfway
    suspend_time += halfway - began
  }

  Console.print("{day.applications.size} applications in {day.starts[total_pages]} bytes")
  report("suspend", suspend_time)
  report("resume", resume_time)

  found_crc = crc.crc32(0, day.memory[..day.starts[total_pages]])
  if found_crc != compressed_crc { panic("the compressed bytes have changed") }

  for app in day.applications {
    day.resume(app, edit heap)
    size = app.page_count * page_size
    original = day.pages[app.first_page * page_size..][..size]
    if heap[..size] != original { panic("an application came back changed") }
  }
}
