// One operation on every pair from two levels, seen as runs along one of them. With the other
// operand fixed, the result only rises or only falls along a run, so undoing the operation finds
// just the operands whose results land in a span.
import cpu/simd
import cpu/simd512
import ./bits { each_bit }
import ./estimate { Estimate }
import ./level { Level, row_size }
import ./step { Step }

// It has a run for each entry of `fixed`. If the step ignores that operand, it has just one.
pub data Runs { step: Step, along: read Level, fixed: read Level }

// The operands from `start` up to `end` in one run.
pub data Piece { run: u32, start: u32, end: u32 }

pub inline fn Piece.size(self) -> Int { Int(@end) - Int(@start) }

pub fn Runs.count(self) -> Int { @along.size * @fixed.size }

pub inline fn Runs.value(self, run: Int, at: Int) -> Estimate {
  @step.apply(@along.value(at), @fixed.value(run))
}

// Adds pieces that have every result that overlaps the span, and a few that don't.
pub simd fn Runs.add_pieces(self, edit pieces: List<Piece>, span: Estimate) {
  simd512.enable()
  var count = pieces.size
  pieces.grow_by(@fixed.size, Piece { run: 0, start: 0, end: 0 })
  @step.specialize(step => {
    for first_run in 0..@fixed.size by row_size {
      row = @fixed.row(first_run)
      var firsts = [u32(0); row_size], lasts = [u32(0); row_size]
      for k in 0..row_size {
        (firsts[k], lasts[k]) = @along.buckets(step.undo(span, row.value(k)))
      }

      for k in 0..min(row_size, @fixed.size - first_run) {
        (start, end) = (@along.bucket_start(firsts[k]), @along.bucket_start(lasts[k]))
        pieces[count] = Piece { run: u32(first_run + k), start, end }
        count += Int(start < end)
      }
    }
  })

  pieces.truncate(count)
}

// The same, but with hardly any results outside the spans. It's quicker if they're so narrow that
// most runs miss them.
pub simd fn Runs.add_narrow_pieces(self, edit pieces: List<Piece>, spans: [Estimate]) {
  simd512.enable()
  simd.enable_gathers()
  if @along.size == 0 { return }
  @step.specialize(step => {
    for span in spans {
      for first_run in 0..@fixed.size by row_size {
        row = @fixed.row(first_run)
        var likely = u8(0)
        for k in 0..row_size {
          is_likely = @along.presence.may_overlap(step.undo(span, row.value(k)))
          likely |= if is_likely { u8(1) << k } else { 0 }
        }

        each_bit(u64(likely), k => @add_exact_piece(edit pieces, first_run + k, span))
      }
    }
  })
}

fn Runs.add_exact_piece(self, edit pieces: List<Piece>, run: Int, span: Estimate) {
  if run >= @fixed.size { return }
  (start, end) = @along.overlapping(@step.undo(span, @fixed.value(run)))
  if start < end {
    pieces.push(Piece { run: u32(run), start: u32(start), end: u32(end) })
  }
}
