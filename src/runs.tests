import ./samples { entry_of }

fn level_of(numbers: Set<u8>, scale: F64) -> Level {
  values = numbers.keys().sorted().map(n => Estimate.around(F64(Int(n) + 1) * scale))
  Level.new([values.map(value => entry_of(value))])
}

test "the pieces have every result that overlaps the span" (
  a: Set<u8>,
  b: Set<u8>,
  ends: (u8, u8),
) {
  (along, fixed) = (level_of(a, 0.25), level_of(b, 0.5))
  low = F64(Int(ends.0) + 1) / 4.0
  span = Estimate { low, high: low + F64(ends.1 % 4) }
  for step in Step.all {
    runs = Runs { step, along, fixed }
    var wide = List<Piece>(), narrow = List<Piece>()
    runs.add_pieces(edit wide, span)
    runs.add_narrow_pieces(edit narrow, [span])
    for run in 0..fixed.size {
      for at in 0..along.size {
        if not runs.value(run, at).overlaps(span) { continue }
        for pieces in [wide, narrow] {
          expect pieces.count(piece => piece.run == run and piece.start <= at < piece.end) == 1
        }
      }
    }
  }
}
