// Works out a stream's values in one shard of the number line, a batch at a time, as 32-bit keys.
//
// The line is cut into tiny cells, and a value's key is the number of its cell. So two values can
// only meet if they have the same key, or if one of them straddles cells, which is rare. For speed,
// a value is worked out as a single float, with a bound on how many floats away the truth may be.
import cpu/simd512
import ./estimate { Estimate, all_values }
import ./filter { group_size }
import ./level { row_size }
import ./runs { Piece }
import ./step { Step }
import ./tables { Stream }

// The key of every value that may straddle cells. Now and then it's a cell's own key too.
pub const straddling: u32 = 0

// It's small enough for a batch to stay in the nearest cache.
const batch_size = 1024

// Whole numbers and halves are very common, and would all be on the edge of a cell. So the edges
// are moved by this many floats, which has no pattern.
const edge_offset: u64 = 0x9_e377_9b97_f4a7

// A relative error of one epsilon is up to two floats. The third covers what's of the second order,
// unless the error is so large that the value straddles anyway.
const floats_per_epsilon = 3.0

// The roundings of two steps add less error than this many floats of an operand's width would.
const rounding_width = 4

// A cell has the floats whose bits differ only in this many of the last ones.
pub type CellBits = Int where 0 <= it <= 46

// Says which values are wanted, and how they're turned into keys. A value is wanted if it's in the
// span, and it counts as being in every cell that's within `blur` of it.
pub data View { span: Estimate, blur: F64, cell_bits: CellBits } where span.low >= 0.5

// An origin counts a stream's values, run after run.
pub type Batch {
  keys: List<u32>,
  origins: List<u32>,
  size: Int,
  // The stream's runs that reach the view, and the first of them that isn't finished.
  pieces: List<Piece>,
  next_piece: Int,
}

// Returns the key of the first cell that a positive span overlaps, and how many cells it does.
pub fn cells(span: Estimate, cell_bits: CellBits) -> (u32, Int) {
  first = (span.low.bits() + edge_offset) >> cell_bits
  last = (span.high.bits() + edge_offset) >> cell_bits
  (u32.wrap(first), Int(last - first) + 1)
}

// Counts the floats that a distance can cover, anywhere from `least` up. Beyond the widest cell,
// their number makes no difference.
pub fn floats_in(distance: F64, least: F64) -> Int {
  (distance / least / F64.epsilon() * floats_per_epsilon).ceil().to_int_clamped(0, 1 << 50)
}

pub fn Batch.new() -> Batch {
  room = batch_size + 2 * group_size
  Batch {
    keys: List.filled(room, u32(0)),
    origins: List.filled(room, u32(0)),
    size: 0,
    pieces: [],
    next_piece: 0,
  }
}

// Gets ready for a stream.
pub fn Batch.start(edit self, stream: Stream, view: View) {
  @pieces.clear()
  stream.runs.add_pieces(edit @pieces, before_last_step(stream, view))
  @next_piece = 0
}

fn before_last_step(stream: Stream, view: View) -> Estimate {
  stream.last_step.undo(view.span, view.span)
}

// Moves on to the stream's next values, and returns false if there are none. All that are wanted
// will come, among others whose keys may be nonsense.
pub simd fn Batch.advance(edit self, stream: Stream, view: View) -> Bool {
  simd512.enable()
  stream.runs.step.specialize(step => {
    match stream.last_step {
      :square => @fill(stream, view, step, :square)
      :root => @fill(stream, view, step, :root)
      else => @fill(stream, view, step, :keep)
    }
  })

  @size > 0
}

inline fn Batch.fill(edit self, stream: Stream, view: View, step: Step, last_step: Step) {
  level = stream.runs.along
  least = before_last_step(stream, view).low
  blur = u64(floats_in(view.blur, view.span.low))
  edit all_keys = @keys[..batch_size + row_size]
  edit all_origins = @origins[..batch_size + row_size]
  var size = 0, next = @next_piece
  while next < @pieces.size {
    Piece { run, start, end } = @pieces[next]
    fixed = stream.runs.fixed.value(run)
    if @pieces.get(next + 4) is some(later) { level.prefetch(later.start) }

    // The truth is within `spread` floats for each float of the operand's width, and `slack` more.
    magnification = step.magnification(fixed.high, least) * last_step.magnification(0.0, least)
    spread = u32(u32((magnification * floats_per_epsilon).to_int_clamped(0, 1 << 30)) + 1)
    slack = (fixed.width() +% rounding_width) *% u64(spread) +% blur

    var origins = [u32(0); row_size], at = Int(start)
    for k in 0..row_size {
      origins[k] = run *% u32.wrap(level.size) +% start +% u32.wrap(k)
    }

    while at < end and size < batch_size {
      (lows, widths) = (level.lows[at..at + row_size], level.widths[at..at + row_size])
      level.prefetch(min(at + 256, end))
      var keys = [u32(0); row_size]
      for k in 0..row_size {
        inner = step.approximate(F64.from_bits(lows[k]), fixed.low)
        bits = last_step.approximate(inner, 0.0).bits()
        error = u64(widths[k]) * u64(spread)
        first = (bits +% (edge_offset -% slack) -% error) >> view.cell_bits
        last = (bits +% (edge_offset +% slack) +% error) >> view.cell_bits
        keys[k] = u32.wrap(if first == last { first } else { u64(straddling) })
      }

      all_keys[size..size + row_size].copy_from(keys)
      all_origins[size..size + row_size].copy_from(origins)
      for k in 0..row_size { origins[k] +%= row_size }
      at += row_size
      size += row_size
    }

    if at < end {
      @pieces[next].start = u32(at)
      break
    }

    // The last row may have reached past the piece's end.
    size -= at - end
    next += 1
  }

  (@size, @next_piece) = (size, next)
}

pub fn Batch.keys(self) -> [u32] { @keys[..@size] }

// The same, and then some stale keys to fill the last group.
pub fn Batch.key_groups(self) -> [u32] { @keys[..@size.round_up(group_size)] }

// Works one of the values out as the tables do, and blurs it. Returns none if it isn't wanted.
pub fn Batch.value(self, at: Int, stream: Stream, view: View) -> Estimate? {
  if at >= @size { return none }
  run_size = u32(stream.runs.along.size)
  inner = stream.runs.value(@origins[at] / run_size, @origins[at] % run_size)
  value = stream.last_step.apply(inner, inner)
  if not (inner.is_usable() and value.is_usable() and value.overlaps(view.span)) { return none }
  value.blurred(view.blur).intersection(all_values)
}
