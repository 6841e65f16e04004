// A table's entries, and how a batch of them is put in order without repeats.
import parallel
import ./estimate { Estimate }

// A value in 16 bytes. Its recipe is a number that stands for an operation and for the positions of
// the operands in the tables of shorter expressions.
pub data Entry { low: F64, width: u32, recipe: u32 }

// Marks a value that a shorter expression already has. Real recipes are all above it.
const already_known: u32 = 0

const blank = Entry { low: 0.0, width: 0, recipe: 0 }

// A bucket that has more entries than this is too slow to sort by insertion.
const crowded_bucket = 48

pub inline fn Entry.new(value: Estimate, recipe: Int) -> Entry {
  Entry { low: value.low, width: u32(value.width()), recipe: u32(recipe) }
}

pub inline fn Entry.high(self) -> F64 { F64.from_bits(@low.bits() + u64(@width)) }

pub inline fn Entry.value(self) -> Estimate { Estimate { low: @low, high: @high() } }

pub inline fn Entry.as_known(self) -> Entry { Entry { ..self, recipe: already_known } }

// Sorts the entries, and keeps one for each value that isn't already known: the one with the first
// recipe. Entries have the same value if their estimates overlap, as those of 2 * (pi + 1) and
// pi * 2 + 2 must, however they were rounded.
pub fn new_values(unsorted: [Entry]) -> List<Entry> {
  entries = sorted(unsorted)
  var kept = List<Entry>(), at = 0
  while at < entries.size {
    var first = entries[at], reach = first.high()
    at += 1
    while at < entries.size and entries[at].low <= reach {
      if entries[at].recipe < first.recipe { first = entries[at] }
      reach = max(reach, entries[at].high())
      at += 1
    }

    if first.recipe != already_known { kept.push(first) }
  }

  kept
}

// Positive floats are in the same order as their bits.
inline fn Entry.key(self) -> Int { Int(@low.bits()) }

// A shard's values are spread fairly evenly. So dealing them into about one bucket each nearly
// sorts them, and an insertion sort has little left to do.
fn sorted(entries: [Entry]) -> List<Entry> {
  first = entries.first() else return []
  var least = first.key(), greatest = least
  for entry in entries {
    (least, greatest) = (min(least, entry.key()), max(greatest, entry.key()))
  }

  shift = u64((greatest - least) / (2 * entries.size)).bit_width()

  var next = List.filled(((greatest - least) >> shift) + 1, u32(0))
  for entry in entries { next[(entry.key() - least) >> shift] += 1 }

  var crowded = List<(Int, Int)>(), total = u32(0)
  for edit slot in next {
    count = replace(edit slot, total)
    if count > crowded_bucket { crowded.push((total, total + count)) }
    total += count
  }

  var dealt = List.filled(entries.size, blank)
  for entry in entries {
    edit slot = next[(entry.key() - least) >> shift]
    dealt[slot] = entry
    slot += 1
  }

  for (start, end) in crowded { dealt[start..end].sort_by_int(entry => entry.key()) }
  insertion_sort(edit dealt)
  dealt
}

fn insertion_sort(edit entries: [Entry]) {
  for next in 1..entries.size {
    entry = entries[next]
    var at = next
    while at > 0 and entries[at - 1].low > entry.low {
      entries[at] = entries[at - 1]
      at -= 1
    }

    entries[at] = entry
  }
}

// Joins the shards on all cores, which also shares out the cost of touching new memory.
pub fn joined(shards: [List<Entry>]) -> List<Entry> {
  var bounds: List<Int> = [0], total = 0
  for shard in shards {
    total += shard.size
    bounds.push(total)
  }

  var entries = List.filled(total, blank)
  parallel.parts(edit entries, bounds, (at, edit part) => part.copy_from(shards[at]))
  entries
}
