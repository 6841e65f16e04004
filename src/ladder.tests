import ./search { Limit }
import ./truth { NearlySimple, fraction }

type Thousandths = Int where 1 <= it <= 1_000_000_000
type SmallLimit = Int where 1 <= it <= 5

fn lines_for(size: Str, limit: Limit) -> List<Line> {
  lines_of(search.ladder(fraction(size), none, limit).rungs, fraction(size))
}

test "a figure has more digits only if it needs them to be below the gap above" {
  expect lines_for("13.6", 6).last_items(3).map(line => copy line.figure)
    == ["4.64e-07", "4.632e-07", "1.18e-07"]

  // The gaps are 0.77245385090551582… and 0.77245385090551562…
  expect lines_for("1.0000000000000002", 2).map(line => copy line.figure)
    == ["2.15e+00", "7.73e-01", "7.724538509055157e-01"]
}

fn expect_figures_lead_back(size: Str, limit: Limit) {
  for line in lines_for(size, limit) {
    expect search.shortest_formula(fraction(size), fraction(line.figure), limit) == line.formula
  }
}

test "a figure, given as the tolerance, finds its rung" (size: Thousandths, limit: SmallLimit) {
  expect_figures_lead_back("{size}e-3", limit)
}

test "so it does if many gaps nearly tie" (size: NearlySimple, limit: SmallLimit) {
  expect_figures_lead_back(size.written(), limit)
}
