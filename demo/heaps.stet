// Made-up heaps for the organiser's applications. Each is a run of records, with gaps of free
// memory.

import pagepress { page_size }
import random

pub table App | title: Str    | page_count: Size {
  contacts    | "Contacts"    | 24
  calendar    | "Calendar"    | 32
  tasks       | "Tasks"       | 12
  sheet       | "Spreadsheet" | 40
  notes       | "Notes"       | 20
}

// The kinds of word in a record. `class` points to one of a few descriptors in ROM, `link` is null
// or points to a nearby place, `text` is four letters, and `noise` is a hash or part of a float.
type Field = class | link | small | zero | text | noise

// At least 70% of each record is zeros, small integers and pointers. The rest won't compress.
fn record_of(app: App) -> List<Field> {
  match app {
    :contacts => [:class, :link, :link, :link, :small, :zero, :text, :text, :small, :zero]
    :calendar => [:class, :link, :link, :link, :noise, :small, :small, :zero]
    :tasks => [:class, :link, :link, :small, :small, :zero, :zero, :text]
    :sheet => [:class, :link, :link, :small, :small, :zero, :noise, :noise, :zero, :small]
    :notes => [:class, :link, :link, :small, :small, :zero, :text, :text, :text, :zero]
  }
}

const rom_start = 0x0800_0000
const heap_start = 0x2000_0000
const link_reach = 2048  // In bytes, either way.

// Returns the same heap each time for the same application and seed.
pub fn make(app: App, seed: Int) -> List<u8> {
  var rng = random.stream(seed, Int(app)), heap = List<u8>()
  size = app.page_count * page_size
  record = record_of(app)
  while heap.size < size {
    if rng.chance(0.05) { heap.grow_by(4 * rng.between(4, 32), 0) }
    for field in record {
      heap.put_le32(make_word(field, heap_start + heap.size, edit rng))
    }
  }

  heap.truncate(size)
  heap
}

fn make_word(field: Field, address: Int, edit rng: random.Rng) -> u32 {
  match field {
    :class => u32(rom_start + 48 * rng.below(6))
    :link if rng.chance(0.2) => 0
    :link => u32(address + 4 * rng.between(-link_reach / 4, link_reach / 4))
    :small => u32(rng.below(1 << rng.between(1, 12)))
    :zero => 0
    :text => four_letters(edit rng)
    :noise => u32.wrap(rng.next())
  }
}

fn four_letters(edit rng: random.Rng) -> u32 {
  var word = u32(0)
  for _ in 0..4 { word = (word << 8) | u32(Int('a') + rng.below(26)) }
  word
}
