// Works out a stream's values in one shard of the number line, as 32-bit keys.
//
// The line is cut into tiny cells, and a value's key is the number of its cell. So two values can
// only meet if they have the same key, or if one of them straddles cells, which is rare. For speed,
// a value is worked out as a single float, with a bound on how many floats away the truth may be.
part proofs/scan

import cpu/simd512
import ./bits { each_position }
import ./estimate { Estimate, all_values }
import ./filter { group_size }
import ./level { row_size }
import ./runs { Piece, has_operand }
import ./step { Step }
import ./tables { Stream }

// The key of every value that may straddle cells. Now and then it's a cell's own key too.
pub const straddling: u32 = 0

// This many keys stay in the nearest cache until they're used, and don't push a filter out of the
// next.
const usual_scan_size = 4080

type ScanSize = Int where it >= 1

// How far ahead to prefetch.
const pieces_ahead = 4
const entries_ahead = 128

// Whole numbers and halves are very common, and would all be on the edge of a cell. So the edges
// are moved by this many floats, which has no pattern.
const edge_offset: u64 = 0x9_e377_9b97_f4a7

// A relative error of one epsilon is up to two floats. The third covers what's of the second order,
// unless the error is so large that the value straddles anyway.
const floats_per_epsilon = 3.0

// The roundings of two steps add less error than this many floats of an operand's width would.
const rounding_width = 4

// A cell has the floats whose bits differ only in this many of the last ones.
pub type CellBits = Int where 0 <= it <= 46

// Says which values are wanted, and how they're turned into keys. A value is wanted if it's in the
// span, and it counts as being in every cell that's within `blur` of it.
pub data View { span: Estimate, blur: F64, cell_bits: CellBits } where span.low >= 0.5

// Some of a stream's values: those of the pieces, in order.
pub type Scan {
  pub readonly stream: Stream,
  pub readonly size: Int,
  view: View,
  pub readonly pieces: List<Piece>,
}

// Returns the key of the first cell that a positive span overlaps, and how many cells it does.
pub fn cells(span: Estimate, cell_bits: CellBits) -> (u32, Int) {
  first = (span.low.bits() + edge_offset) >> cell_bits
  last = (span.high.bits() + edge_offset) >> cell_bits
  (u32.wrap(first), Int(last - first) + 1)
}

// Counts the floats that a distance can cover, anywhere from `least` up. Beyond the widest cell,
// their number makes no difference.
pub fn floats_in(distance: F64, least: F64) -> Int {
  (distance / least / F64.epsilon() * floats_per_epsilon).ceil().to_int_clamped(0, 1 << 50)
}

// Between them, the scans have every value that's wanted, among others whose keys may be nonsense.
pub fn scans_of(stream: Stream, view: View, most: ScanSize = usual_scan_size) -> List<Scan> {
  claim every run in 0..stream.runs.fixed.size {
    every at in 0..stream.runs.along.size {
      if stream.runs.lands_in(run, at, before_last_step(stream, view)) {
        is_scanned(result, run, at)
      }
    }
  }

  var pieces = List<Piece>()
  stream.runs.add_pieces(edit pieces, before_last_step(stream, view))
  cut_into_scans(pieces, stream, view, most)
}

pub spec fn is_scanned(scans: [Scan], run: Int, at: Int) -> Bool {
  any scan in scans { has_operand(scan.pieces, run, at) }
}

fn cut_into_scans(
  take pieces: List<Piece>,
  stream: Stream,
  view: View,
  most: ScanSize,
) -> List<Scan> {
  claim every piece in old pieces {
    every at in piece.start..piece.end { is_scanned(result, piece.run, at) }
  }

  var scans = List<Scan>(), first = 0, size = 0
  for at in 0..pieces.size {
    // Each operand is in a scan already, or in a piece that remains.
    invariant 0 <= first <= at and none_is_dropped(old pieces, scans, pieces[first..])

    size += pieces[at].size()
    while size > most {
      size -= most
      cut = pieces[at].end - u32(size)
      var taken = copy pieces[first..at + 1]
      (taken[at - first].end, pieces[at].start) = (cut, cut)

      scans.push(Scan { stream, size: most, view, pieces: taken })
      first = at
    }
  }

  if first < pieces.size {
    scans.push(Scan { stream, size, view, pieces: copy pieces[first..] })
  }

  scans
}

spec fn none_is_dropped(all: [Piece], scans: [Scan], rest: [Piece]) -> Bool {
  every piece in all {
    every at in piece.start..piece.end {
      is_scanned(scans, piece.run, at) or has_operand(rest, piece.run, at)
    }
  }
}

// Returns a key for each value, and then some nonsense to fill the last group.
pub simd fn Scan.keys(self) -> List<u32> {
  simd512.enable()
  var keys = List.filled(@size.round_up(group_size) + row_size, u32(0))
  @stream.runs.step.specialize(step => {
    match @stream.last_step {
      :square => fill(edit keys, @pieces, @stream, @view, step, :square)
      :root => fill(edit keys, @pieces, @stream, @view, step, :root)
      else => fill(edit keys, @pieces, @stream, @view, step, :keep)
    }
  })

  keys.truncate(keys.size - row_size)
  keys
}

fn before_last_step(stream: Stream, view: View) -> Estimate {
  stream.last_step.undo(view.span, view.span)
}

// A piece's last row may reach past its end, and the next piece then writes over that part. Keys
// are meant to wrap, and so may the bits of an unwanted value, such as a negative one.
inline fn fill(
  edit all_keys: [u32],
  pieces: [Piece],
  stream: Stream,
  view: View,
  step: Step,
  last_step: Step,
) {
  level = stream.runs.along
  least = before_last_step(stream, view).low
  blur = u64(floats_in(view.blur, view.span.low))
  var count = 0
  for index, Piece { run, start, end } in pieces {
    if pieces.get(index + pieces_ahead) is some(later) { level.prefetch(later.start) }
    fixed = stream.runs.fixed.value(run)

    // The truth is within `spread` floats for each float of the operand's width, and `slack` more.
    // `error_is_bounded` proves that this is enough.
    magnification = step.magnification(fixed.high, least) * last_step.magnification(0.0, least)
    most = (magnification * floats_per_epsilon).to_int(0, 1 << 30) else panic("least is tiny")
    spread = u32(most + 1)
    slack = (fixed.width() + rounding_width) * u64(spread) + blur

    size = (Int(end) - Int(start)).round_up(row_size)
    (lows, widths) = (level.lows[start..start + size], level.widths[start..start + size])
    edit keys = all_keys[count..count + size]
    for at in 0..size by row_size {
      level.prefetch(start + at + entries_ahead)
      var row = [u32(0); row_size]
      for k in 0..row_size {
        inner = step.approximate(F64.from_bits(lows[at + k]), fixed.low)
        bits = last_step.approximate(inner, 0.0).bits()
        error = u64(widths[at + k]) * u64(spread)
        first = (bits +% (edge_offset -% slack) -% error) >> view.cell_bits
        last = (bits +% (edge_offset +% slack) +% error) >> view.cell_bits
        row[k] = u32.wrap(if first == last { first } else { u64(straddling) })
      }

      keys[at..at + row_size].copy_from(row)
    }

    count += end - start
  }
}

// Takes a mask for each group of keys. It works out the values that they pick as the tables do, and
// visits those that are wanted, blurred.
pub inline fn Scan.each_value(self, picked: [u16], visit: fn(Estimate)) {
  var next = 0, passed = 0
  each_position(picked, at => {
    if at >= @size { return }
    while at >= passed + @pieces[next].size() {
      passed += @pieces[next].size()
      next += 1
    }

    inner = @stream.runs.value(@pieces[next].run, @pieces[next].start + (at - passed))
    value = @stream.last_step.apply(inner, inner)
    if inner.is_usable() & value.is_usable() & value.overlaps(@view.span) {
      visit(value.blurred(@view.blur).intersection(all_values))
    }
  })
}
