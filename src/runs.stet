// One operation on every pair from two levels, seen as runs along one of them. With the other
// operand fixed, the result only rises or only falls along a run, so undoing the operation finds
// just the operands whose results land in a span.
import masks
import cpu/simd
import cpu/simd512
import ./estimate { Estimate }
import ./level { Level, row_size }
import ./precise { Precise }
import ./step { Step, undo_misses_nothing }

// It has a run for each entry of `fixed`. If the step ignores that operand, it has just one.
pub data Runs { step: Step, along: read Level, fixed: read Level }

// The operands from `start` up to `end` in one run.
pub data Piece { run: u32, start: u32, end: u32 }

pub inline fn Piece.size(self) -> Int { Int(@end) - Int(@start) }

pub fn Runs.count(self) -> Int { @along.size * @fixed.size }

pub inline fn Runs.value(self, run: Int, at: Int) -> Estimate {
  @step.apply(@along.value(at), @fixed.value(run))
}

pub inline fn Runs.precise(self, run: Int, at: Int) -> Precise {
  @step.apply_precisely(@along.precise(at), @fixed.precise(run))
}

pub spec fn Runs.are_sound(self) -> Bool { @along.is_sound() and @fixed.is_sound() }

pub spec fn has_operand(pieces: [Piece], run: Int, at: Int) -> Bool {
  any piece in pieces { piece.run == run and piece.start <= at < piece.end }
}

// The pieces have all of one run's results that overlap the span.
pub spec fn Runs.are_covered(self, run: Int, span: Estimate, pieces: [Piece]) -> Bool {
  every at in 0..@along.size {
    if @lands_in(run, at, span) { has_operand(pieces, run, at) }
  }
}

// The same, for each of the first `count` runs.
pub spec fn Runs.are_all_covered(self, count: Int, span: Estimate, pieces: [Piece]) -> Bool {
  every run in 0..count { @are_covered(run, span, pieces) }
}

spec fn Runs.misses(self, run: Int, span: Estimate) -> Bool { @are_between(run, span, 0, 0) }

// Those results are all from `start` up to `end`.
spec fn Runs.are_between(self, run: Int, span: Estimate, start: Int, end: Int) -> Bool {
  every at in 0..@along.size {
    if @lands_in(run, at, span) { start <= at < end }
  }
}

// One result overlaps the span. The claims leave out a span or a level that no search has.
pub spec fn Runs.lands_in(self, run: Int, at: Int, span: Estimate) -> Bool {
  opaque

  @are_sound()
    and span.is_moderate()
    and 0 <= run < @fixed.size
    and 0 <= at < @along.size
    and @value(run, at).overlaps(span)
}

// Adds pieces that have every result that overlaps the span, and a few that don't.
pub simd fn Runs.add_pieces(self, edit pieces: List<Piece>, span: Estimate) {
  claim (old pieces).is_prefix_of(pieces)
  claim if @are_sound() and span.is_moderate() {
    every run in 0..@fixed.size { @are_covered(run, span, pieces[old pieces.size..]) }
  }

  simd512.enable()
  @step.specialize(step => Runs { ..self, step }.add_pieces_by_rows(edit pieces, span))
}

inline fn Runs.add_pieces_by_rows(self, edit pieces: List<Piece>, span: Estimate) {
  spec first = (old pieces).size
  spec is_sound = @are_sound() and span.is_moderate()
  claim (old pieces).is_prefix_of(pieces)
  claim if is_sound {
    every run in 0..@fixed.size { @are_covered(run, span, pieces[old pieces.size..]) }
  }

  var count = pieces.size
  pieces.grow_by(@fixed.size, Piece { run: 0, start: 0, end: 0 })
  var first_run = 0
  while first_run < @fixed.size {
    invariant if is_sound {
      every run in 0..min(first_run, @fixed.size) { @are_covered(run, span, pieces[first..count]) }
    }

    row = @fixed.row(first_run)
    var firsts = [u32(0); row_size], lasts = [u32(0); row_size]
    for k in 0..row_size {
      (firsts[k], lasts[k]) = @along.buckets(@step.undo(span, row.value(k)))
    }

    for k in 0..min(row_size, @fixed.size - first_run) {
      invariant first <= count <= pieces.size and (old pieces).is_prefix_of(pieces)
      invariant if is_sound {
        every run in 0..first_run + k { @are_covered(run, span, pieces[first..count]) }
      }

      (start, end) = @along.positions(firsts[k], lasts[k])
      prove if is_sound { @are_between(first_run + k, span, start, end) } by {
        found_by_undoing(self, first_run + k, span, start, end)
      }

      pieces[count] = Piece { run: u32(first_run + k), start, end }
      count += Int(start < end)
    }

    first_run += row_size
  }

  pieces.truncate(count)
}

// The same, but with hardly any results outside the spans. It's quicker if they're so narrow that
// most runs miss them.
pub simd fn Runs.add_narrow_pieces(self, edit pieces: List<Piece>, spans: [Estimate]) {
  claim every span in spans { @are_all_covered(@fixed.size, span, pieces) }

  simd512.enable()
  simd.enable_gathers()
  if @along.size == 0 { return }
  @step.specialize(step => Runs { ..self, step }.add_likely_pieces(edit pieces, spans))
}

inline fn Runs.add_likely_pieces(self, edit pieces: List<Piece>, spans: [Estimate]) {
  claim every span in spans { @are_all_covered(@fixed.size, span, pieces) }

  for span in spans {
    var first_run = 0
    while first_run < @fixed.size {
      // The pieces have the results of every run before this row.
      invariant @are_all_covered(first_run, span, pieces)

      var likely = u64(@likely_runs(first_run, span))
      while likely != 0 {
        invariant every run in first_run..first_run + row_size {
          has_bit(likely, run - first_run) or @are_covered(run, span, pieces)
        }

        @add_exact_piece(edit pieces, first_run + masks.first_set_bit(likely), span)
        likely = masks.clear_first_set_bit(likely)
      }

      first_run += row_size
    }
  }
}

// Returns a bit for each of a row's runs, which is set if it may have a result in the span.
inline fn Runs.likely_runs(self, first_run: Int, span: Estimate) -> u8 {
  claim every k in 0..row_size { has_bit(result, k) or @misses(first_run + k, span) }

  row = @fixed.row(first_run)
  var likely = u8(0)
  for k in 0..row_size {
    is_likely = @along.presence.may_overlap(@step.undo(span, row.value(k)))
    prove if not is_likely
        and @are_sound()
        and span.is_moderate()
        and 0 <= first_run + k < @fixed.size {
      @misses(first_run + k, span)
    } by {
      prove identical(row.value(k), @fixed.value(first_run + k))
      found_by_undoing(self, first_run + k, span, 0, 0)
    }

    likely |= if is_likely { u8(1) << k } else { 0 }
  }

  likely
}

fn Runs.add_exact_piece(self, edit pieces: List<Piece>, run: Int, span: Estimate) {
  claim (old pieces).is_prefix_of(pieces) and @are_covered(run, span, pieces)

  if run >= @fixed.size { return }
  (start, end) = @along.overlapping(@step.undo(span, @fixed.value(run)))
  prove if @are_sound() and span.is_moderate() { @are_between(run, span, start, end) } by {
    found_by_undoing(self, run, span, start, end)
  }

  if start < end {
    pieces.push(Piece { run: u32(run), start: u32(start), end: u32(end) })
  }
}

proof fn found_by_undoing(runs: Runs, run: Int, span: Estimate, start: Int, end: Int) {
  require runs.are_sound(), span.is_moderate(), 0 <= run < runs.fixed.size
  require runs.along.has_between(runs.step.undo(span, runs.fixed.value(run)), start, end)
  claim runs.are_between(run, span, start, end)

  prove every at in 0..runs.along.size {
    if runs.lands_in(run, at, span) { start <= at < end }
  } by {
    undo_misses_nothing(runs.step, runs.along.value(at), runs.fixed.value(run), span)
  }
}
