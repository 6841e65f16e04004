// A table's entries, and how a batch of them is put in order without repeats.
import ./estimate { Estimate }

// A value in 16 bytes. Its recipe is a number that stands for an operation and for the positions of
// the operands in the tables of shorter expressions.
pub data Entry { low: F64, width: u32, recipe: u32 }

// Marks a value that a shorter expression already has. Real recipes are all above it.
const already_known: u32 = 0

pub inline fn Entry.new(value: Estimate, recipe: Int) -> Entry {
  Entry { low: value.low, width: u32(value.width()), recipe: u32(recipe) }
}

pub inline fn Entry.high(self) -> F64 { F64.from_bits(@low.bits() + u64(@width)) }

pub inline fn Entry.value(self) -> Estimate { Estimate { low: @low, high: @high() } }

pub inline fn Entry.as_known(self) -> Entry { Entry { ..self, recipe: already_known } }

// Sorts the entries, and keeps one for each value that isn't already known: the one with the first
// recipe. Entries have the same value if their estimates overlap, as those of 2 * (pi + 1) and
// pi * 2 + 2 must, however they were rounded.
pub fn new_values(take entries: List<Entry>) -> List<Entry> {
  // Positive floats are in the same order as their bits.
  entries.sort_by_int(entry => Int(entry.low.bits()))

  var kept = List<Entry>(), at = 0
  while at < entries.size {
    var first = entries[at], reach = first.high()
    at += 1
    while at < entries.size and entries[at].low <= reach {
      if entries[at].recipe < first.recipe { first = entries[at] }
      reach = max(reach, entries[at].high())
      at += 1
    }

    if first.recipe != already_known { kept.push(first) }
  }

  kept
}
