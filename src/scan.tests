import ./estimate { mantissa_bits }
import ./precise { Precise }
import ./tables { Family, LevelId, Tables }

// Checks every key against the estimate that the tables would work out, and returns those
// estimates.
fn scanned(scan: Scan) -> List<Estimate> {
  keys = scan.keys()
  var values = List<Estimate>(), picked = List.filled(keys.size / 16, u16(0))
  for at, key in keys {
    picked[at / 16] = u16(1) << (at % 16)
    scan.each_value(picked, value => {
      expect key == straddling or cells(value, scan.view.cell_bits) == (key, 1)
      values.push(value)
    })

    picked[at / 16] = 0
  }

  values
}

fn every_value(stream: Stream, view: View) -> List<Estimate> {
  stream.runs.fixed.values()
    .flat_map(n => stream.runs.along.values().map(x => stream.runs.step.apply(x, n)))
    .filter(inner => inner.is_usable())
    .map(inner => stream.last_step.apply(inner, inner))
    .filter(value => value.is_usable() and value.overlaps(view.span))
    .map(value => value.blurred(view.blur).intersection(all_values))
}

// The cells are so narrow that many values are near an edge.
test "a scan has every wanted value, and one that has a key is wholly in that cell" {
  var tables = Tables.new(Precise.near(each(9.5, 1.0001, 999_999.0)), 1000)
  tables.extend(:size, 4)
  tables.extend(:numbers, 4)
  view = each(
    View { span: Estimate { low: 0.999, high: 2e6 }, blur: 0.0, cell_bits: 9 },
    View { span: Estimate { low: 1.0, high: 3.0 }, blur: 0.0, cell_bits: 14 },
    View { span: Estimate { low: 7.0, high: 90.0 }, blur: 1e-9, cell_bits: 24 },
  )

  most = each(13, usual_scan_size)
  for stream in tables.streams(LevelId { family: :size, length: 6 }) {
    scans = scans_of(stream, view, most)
    expect scans.all(scan => 1 <= scan.size <= most)
    expect scans.flat_map(scan => scanned(scan)) == every_value(stream, view)
  }
}

test "few values straddle cells of a usual width, even if they're whole numbers" {
  var tables = Tables.new(Precise.near(42.0), 1000)
  tables.extend(:numbers, 5)
  streams = tables.streams(LevelId { family: :numbers, length: 5 })
  view = View { span: Estimate { low: 1.0, high: 2e6 }, blur: 0.0, cell_bits: 20 }
  keys = scans_of(streams[0], view).flat_map(scan => copy scan.keys()[..scan.size])
  expect keys.size > 1000 and keys.count(key => key == straddling) < 5
}

// The proof of the error bound stops at this.
test "a float is between half an epsilon and a whole one of its value" (place: u64, floats: u32) {
  octave = each(-11..22)
  for mantissa in [u64(0), place >> (64 - mantissa_bits), (1 << mantissa_bits) - 1] {
    value = Estimate.of_bits(1.0.ldexp(octave).bits() + mantissa, floats)
    share = F64(floats) * F64.epsilon()
    expect value.low * share / 2.0 <= value.high - value.low <= value.high * share
  }
}
