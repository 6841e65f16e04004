// Checks the scan's bound on its error for every value of the levels that real runs scan, and that
// the scans leave no value out. It's a script so that it's optimized.
import parallel
import ../src/estimate { Estimate }
import ../src/precise { Precise }
import ../src/runs { Piece }
import ../src/scan { View, cells, scans_of, straddling }
import ../src/tables { Family, LevelId, Stream, Tables }

// A bound that's too small only shows for a value near a cell's edge. So these cells are narrower
// than the sieve's, and range from a few times the least error to beyond the usual one.
const views = [
  View { span: Estimate { low: 0.999, high: 2e6 }, blur: 0.0, cell_bits: 9 },
  View { span: Estimate { low: 0.999, high: 1.1 }, blur: 0.0, cell_bits: 13 },
  View { span: Estimate { low: 1.9, high: 2.0 }, blur: 0.0, cell_bits: 11 },
  View { span: Estimate { low: 1.9, high: 2.0 }, blur: 0.0, cell_bits: 19 },
  View { span: Estimate { low: 3.99, high: 4.01 }, blur: 1e-12, cell_bits: 15 },
]

fn main() {
  for size in [0.001, 1.0, 1.0001, 3.141592653589793, 7.0, 9.5, 42.0, 999_999.0] {
    for length in 8..=9 { check_level(size, :size, length) }
  }

  for length in 8..=11 { check_level(42.0, :pi, length) }
  for size in [1.0001, 9.5] { check_level(size, :size, 10) }
  check_level(42.0, :size, 11)
}

fn check_level(size: F64, family: Family, length: Int) {
  Log.line("size {size}: {family} at length {length}")
  var tables = Tables.new(Precise.near(size), 512)
  tables.extend(family, length - 2)
  tables.extend(:numbers, length - 2)
  streams = tables.streams(LevelId { family, length })
  for view in views {
    keyed = parallel.map(streams, stream => check_stream(stream, view)).sum()
    if keyed < 100 { panic("hardly any values had a key to check") }
  }
}

// Returns how many of the wanted values have a cell's key.
fn check_stream(stream: Stream, view: View) -> Int {
  var wanted = 0, keyed = 0, previous = (-1, 0)
  for scan in scans_of(stream, view) {
    keys = scan.keys()
    var passed = 0
    for Piece { run, start, end } in scan.pieces {
      if (Int(run), Int(start)) < previous { panic("a piece repeats some values") }
      for at in start..end {
        value = wanted_value(stream, view, run, at) else continue
        wanted += 1
        key = keys[passed + at - start]
        if key == straddling { continue }
        keyed += 1
        if cells(value.blurred(view.blur), view.cell_bits) != (key, 1) {
          panic("a value reaches outside its key's cell")
        }
      }

      passed += end - start
      previous = (Int(run), Int(end))
    }
  }

  if wanted != count_wanted(stream, view) { panic("the scans left out a value") }
  keyed
}

fn count_wanted(stream: Stream, view: View) -> Int {
  var count = 0
  for run in 0..stream.runs.fixed.size {
    for at in 0..stream.runs.along.size {
      count += Int(wanted_value(stream, view, run, at) is not none)
    }
  }

  count
}

inline fn wanted_value(stream: Stream, view: View, run: Int, at: Int) -> Estimate? {
  inner = stream.runs.value(run, at)
  value = stream.last_step.apply(inner, inner)
  if inner.is_usable() and value.is_usable() and value.overlaps(view.span) { value } else { none }
}
