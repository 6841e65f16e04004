// A set of places on the number line that's small enough to stay in the cache. It may say that it
// has a value that it hasn't, but never the reverse.
//
// The line is cut into tiny cells. Each marked cell sets three bits in one word, by a hash.
import ./estimate { Estimate }
import ./level { Row, row_size }

// A cell has the floats whose bits differ only in this many of the last ones.
pub type CellBits = Int where 0 <= it <= 52

type Shift = Int where 0 <= it < 64

// With this many, about one test in 300 is a false alarm.
const marks_per_word = 3

pub type Filter { words: List<u64>, word_shift: Shift, cell_bits: CellBits, multiplier: u32 }

// Filters with different seeds make different mistakes.
pub fn Filter.new(marks: Int, cell_bits: CellBits, seed: Int) -> Filter {
  word_bits = max(u64(marks / marks_per_word).bit_width(), 6)
  Filter {
    words: List.filled(1 << word_bits, u64(0)),
    word_shift: Shift(32 - word_bits),
    cell_bits,
    multiplier: [u32(0x9e37_79b1), 0x85eb_ca6b, 0xc2b2_ae35][seed],
  }
}

pub fn Filter.mark(edit self, span: Estimate) {
  (first, last) = (@cell(span.low), @cell(span.high))
  if last - first >= u64(@words.size * 64) { return @words.fill(u64.max_value()) }
  for cell in first..=last {
    hash = @hash(cell)
    @words[@word(hash)] |= pattern(hash)
  }
}

pub fn Filter.may_overlap(self, span: Estimate) -> Bool {
  (first, last) = (@cell(span.low), @cell(span.high))
  if last - first >= u64(@words.size * 64) { return true }
  for cell in first..=last {
    if @has(@hash(cell)) { return true }
  }

  false
}

// Marks each value that's inside one cell. Returns a mask of the rest, which are left to `mark`.
pub inline fn Filter.mark_row(edit self, row: Row) -> u8 {
  var words = [0; row_size], patterns = [u64(0); row_size], straddling = u8(0)
  for k in 0..row_size {
    cell = @cell(row.lows[k])
    hash = @hash(cell)
    (words[k], patterns[k]) = (@word(hash), pattern(hash))
    straddling |= if cell != @cell(row.highs[k]) { u8(1) << k } else { 0 }
  }

  for k in 0..row_size { @words[words[k]] |= patterns[k] }
  straddling
}

// Returns a mask that has at least the values for which `may_overlap` is true.
pub inline fn Filter.test_row(self, row: Row) -> u8 {
  var found = u8(0)
  for k in 0..row_size {
    cell = @cell(row.lows[k])
    found |= if @has(@hash(cell)) | (cell != @cell(row.highs[k])) { u8(1) << k } else { 0 }
  }

  found
}

inline fn Filter.cell(self, value: F64) -> u64 { value.bits() >> @cell_bits }

inline fn Filter.hash(self, cell: u64) -> u64 { u64(u32.wrap(cell)) * u64(@multiplier) }

inline fn Filter.word(self, hash: u64) -> Int { Int(u64(u32.wrap(hash)) >> @word_shift) }

inline fn Filter.has(self, hash: u64) -> Bool {
  @words[@word(hash)] & pattern(hash) == pattern(hash)
}

inline fn pattern(hash: u64) -> u64 {
  bit = u64(1)
  (bit << ((hash >> 32) & 63)) | (bit << ((hash >> 38) & 63)) | (bit << ((hash >> 8) & 63))
}
