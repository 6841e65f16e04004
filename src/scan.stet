// Works out a stream's values in one shard of the number line, a batch at a time, as 32-bit keys.
//
// The line is cut into tiny cells, and a value's key is the number of its cell. So two values can
// only overlap if they have the same key, or if one of them straddles cells, which is rare.
import cpu/simd512
import ./estimate { Estimate, all_values }
import ./filter { group_size }
import ./level { Level, row_size }
import ./tables { Piece, Stream }

// The key of every value that straddles cells. Now and then it's a cell's own key too.
pub const straddling: u32 = 0

// It's small enough for a batch to stay in the nearest cache.
const batch_size = 1024

// A cell has the floats whose bits differ only in this many of the last ones.
type CellBits = Int where 0 <= it <= 52

// Whole numbers and halves are very common, and would all be on the edge of a cell. So every value
// is first moved by this much, which is no simple fraction.
const offset = 0.5772156649015329

// Says which values are wanted, and how they're turned into keys. Each is first blurred by `blur`.
pub type View { span: Estimate, blur: F64, blurred_offset: Estimate, cell_bits: CellBits }

// An origin counts a stream's values, run after run.
pub type Batch {
  keys: List<u32>,
  origins: List<u32>,
  size: Int,
  // The stream's runs that reach the view, and the first of them that isn't finished.
  pieces: List<Piece>,
  next_piece: Int,
}

// Its cells are wide enough for few values to straddle, even once they're blurred by `tolerance`.
pub fn View.new(span: Estimate, tolerance: F64) -> View {
  floats = (tolerance / span.low / F64.epsilon()).to_int_clamped(128, 1 << 40)
  View {
    span,
    blur: 0.0,
    blurred_offset: Estimate { low: offset, high: offset },
    cell_bits: CellBits(u64(floats).bit_width() + 9),
  }
}

pub fn View.blurred(self, tolerance: F64) -> View {
  reach = tolerance * (1.0 + 4.0 * F64.epsilon()) + F64.epsilon()
  View {
    ..self,
    blur: tolerance,
    blurred_offset: Estimate { low: offset - reach, high: offset + reach },
  }
}

// Returns the key of the first cell that a positive value overlaps, and how many cells it does. The
// value has already been blurred.
pub fn View.cells(self, value: Estimate) -> (u32, Int) {
  (first, last) = (@cell(value.low + offset), @cell(value.high + offset))
  (u32.wrap(first), Int(last - first) + 1)
}

// Rounding never swaps the order of two numbers, so the sums needn't be widened.
inline fn View.key(self, value: Estimate) -> u32 {
  first = @cell(value.low + @blurred_offset.low)
  last = @cell(value.high + @blurred_offset.high)
  u32.wrap(if first == last { first } else { u64(straddling) })
}

inline fn View.cell(self, moved: F64) -> u64 { moved.bits() >> @cell_bits }

pub fn Batch.new() -> Batch {
  room = batch_size + 2 * group_size
  Batch {
    keys: List.filled(room, u32(0)),
    origins: List.filled(room, u32(0)),
    size: 0,
    pieces: [],
    next_piece: 0,
  }
}

// Gets ready for a stream, which runs along `level`.
pub fn Batch.start(edit self, stream: Stream, level: Level, view: View) {
  results = stream.last_step.undo(view.span.blurred(view.blur).intersection(all_values), view.span)
  @pieces.clear()
  stream.runs.add_pieces(edit @pieces, level, results)
  @next_piece = 0
}

// Moves on to the stream's next values, and returns false if there are none. All that overlap the
// view's span will come, among others that may be nonsense.
pub simd fn Batch.advance(edit self, stream: Stream, level: Level, view: View) -> Bool {
  simd512.enable()
  stream.runs.step.specialize(step => {
    match stream.last_step {
      :square => @fill(stream, level, view, (x, n) => step.apply_quickly(x, n).apply(:square))
      :root => @fill(stream, level, view, (x, n) => step.apply_quickly(x, n).apply(:root))
      else => @fill(stream, level, view, (x, n) => step.apply_quickly(x, n))
    }
  })

  @size > 0
}

inline fn Batch.fill(
  edit self,
  stream: Stream,
  level: Level,
  view: View,
  compute: fn(Estimate, Estimate) -> Estimate,
) {
  edit all_keys = @keys[..batch_size + row_size]
  edit all_origins = @origins[..batch_size + row_size]
  var size: Size = 0, next = @next_piece
  while next < @pieces.size {
    Piece { run, start, end } = @pieces[next]
    fixed = stream.runs.fixed[run]
    var origins = [u32(0); row_size], at = Int(start)
    for k in 0..row_size {
      origins[k] = run *% u32.wrap(level.size) +% start +% u32.wrap(k)
    }

    while at < end and size < batch_size {
      row = level.row(at)
      var keys = [u32(0); row_size]
      for k in 0..row_size { keys[k] = view.key(compute(row.value(k), fixed)) }
      all_keys[size..size + row_size].copy_from(keys)
      all_origins[size..size + row_size].copy_from(origins)
      for k in 0..row_size { origins[k] +%= row_size }
      at += row_size
      size += row_size
    }

    if at < end {
      @pieces[next].start = u32(at)
      break
    }

    // The last row may have reached past the piece's end.
    size -= at - end
    next += 1
  }

  (@size, @next_piece) = (size, next)
}

pub fn Batch.keys(self) -> [u32] { @keys[..@size] }

// The same, and then some stale keys to fill the last group.
pub fn Batch.key_groups(self) -> [u32] { @keys[..@size.round_up(group_size)] }

// Works one of the values out again, blurred, if it's usable and overlaps the view's span.
pub fn Batch.value(self, at: Int, stream: Stream, level: Level, view: View) -> Estimate? {
  if at >= @size { return none }
  origin = @origins[at]
  fixed = stream.runs.fixed[origin / u32(level.size)]
  inner = stream.runs.step.apply(level.value(origin % u32(level.size)), fixed)
  value = stream.last_step.apply(inner, fixed)
  blurred = value.blurred(view.blur).intersection(all_values)
  if value.is_usable() and blurred.overlaps(view.span) { blurred } else { none }
}
