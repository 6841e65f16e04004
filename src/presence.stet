// A bitmap of where a small level has entries. Most searches for a narrow span find nothing, and
// this says so without a branch.
import ./estimate { Estimate, mantissa_bits }

// A level's densest octave has about an eighth of its entries, so this leaves most cells empty.
const cells_per_entry_in_octave = 16

// A larger level isn't searched often enough to pay for its bitmap.
const most_entries = 20_000

type Shift = Int where 0 <= it <= mantissa_bits

// A cell is the bits of a float without the last `shift`. Cells wrap around the bitmap, whose size
// is a power of two. One is set if an entry is in it or in the next.
pub type Presence { words: List<u64>, shift: Shift } where 1 <= words.size <= 1 << 20

pub spec fn Presence.has(self, entry: Estimate) -> Bool {
  every cell: u64 {
    if @cell(entry.low) - 1 <= cell <= @cell(entry.high) { @is_set(cell) }
  }
}

spec fn Presence.has_all_of(self, earlier: Presence) -> Bool {
  @shift == earlier.shift and every cell: u64 {
    if earlier.is_set(cell) { @is_set(cell) }
  }
}

pub fn Presence.new(count: Int, value: fn(Int) -> Estimate) -> Presence {
  claim every at in 0..count {
    if value(at) returns entry { result.has(entry) }
  }

  if count > most_entries { return Presence { words: [u64.max_value()], shift: 0 } }
  var presence = Presence {
    words: List.filled(1 << u64(count).bit_width(), u64(0)),
    shift: Shift(mantissa_bits - u64(count * cells_per_entry_in_octave).bit_width()),
  }

  for at in 0..count { presence.add(value(at)) }

  presence
}

fn Presence.add(edit self, entry: Estimate) {
  claim @has(entry) and @has_all_of(old self)

  first = @cell(entry.low) - 1
  for cell in first..@cell(entry.high) + 1 {
    invariant every done: u64 {
      if first <= done < cell { @is_set(done) }
    }

    @set(cell)
  }
}

pub inline fn Presence.may_overlap(self, span: Estimate) -> Bool {
  // It's never false if an entry overlaps the span.
  claim every entry: Estimate {
    if @has(entry) and 0.0 < entry.low <= entry.high and entry.overlaps(span) { result }
  }

  cell = @cell(span.low)
  is_wide = @cell(span.high) -% cell > 1
  (span.high > 0.0) & (is_wide | @is_set(cell))
}

inline fn Presence.set(edit self, cell: u64) {
  claim @is_set(cell) and @has_all_of(old self)

  @words[@word(cell)] |= u64(1) << (cell & 63)
}

inline fn Presence.is_set(self, cell: u64) -> Bool { (@words[@word(cell)] >> (cell & 63)) & 1 != 0 }

inline fn Presence.cell(self, value: F64) -> u64 { value.bits() >> @shift }

inline fn Presence.word(self, cell: u64) -> Int { Int.wrap(cell >> 6) & (@words.size - 1) }
