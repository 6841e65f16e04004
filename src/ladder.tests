import ./search { Limit }
import ./truth { NearlySimple, Thousandths, fraction }

type SmallLimit = Int where 1 <= it <= 5

fn lines_for(size: Str, limit: Limit, step: Str = "0.5") -> List<Line> {
  lines_of(search.ladder(fraction(size), none, limit).rungs, fraction(size), fraction(step), limit)
}

test "a figure has more digits only if it needs them to be below the gap above" {
  expect lines_for("13.6", 6).last_items(3).map(line => copy line.figure.text)
    == ["4.64e-07", "4.632e-07", "1.18e-07"]

  // The gaps are 0.77245385090551582… and 0.77245385090551562…
  expect lines_for("1.0000000000000002", 2).map(line => copy line.figure.text)
    == ["2.15e+00", "7.73e-01", "7.724538509055157e-01"]
}

fn expect_figures_lead_back(size: Str, limit: Limit) {
  for line in lines_for(size, limit) {
    var checker = Checker.new(fraction(size))
    expect search.shortest_formula(edit checker, fraction(line.figure.text), limit) == line.formula
  }
}

test "a figure, given as the tolerance, finds its rung" (size: Thousandths, limit: SmallLimit) {
  expect_figures_lead_back("{size}e-3", limit)
}

test "so it does if many gaps nearly tie" (size: NearlySimple, limit: SmallLimit) {
  expect_figures_lead_back(size.written(), limit)
}

test "a figure is also below the gap of a formula that ties with the rung above" {
  // 4.719755119659775e-02 is below the gap of size = pi / 3, but not that of sqrt(size) = pi / 3.
  size = "0.999999999999999994"
  line = lines_for(size, 3).first_where(line => line.formula.written() == "2 - size = pi / 3")
  expect line?.figure.text == "4.7197551196597741e-02"
  expect_figures_lead_back(size, 3)
}

test "a rung is shared if it holds within its figure for a neighbor that counts" {
  (size, step, formula, is_shared) = each(
    // Only the smaller neighbor is near enough, and then only the larger.
    ("42", "0.5", "size = pi", true),
    ("2", "0.5", "size = pi", true),
    ("3", "0.5", "size = pi", false),
    // The figure is 0.142, which is above the true gap, and pi + 0.142 is 3.2835926535…
    ("3", "0.28359265358979323846", "size = pi", true),
    ("3", "0.28359265358979323847", "size = pi", false),
    // It would hold for 0.001 and for 0.0009, but only the first is a size.
    ("0.2825", "0.2815", "size + 3 = pi", true),
    ("0.2825", "0.2816", "size + 3 = pi", false),
    ("0.2825", "0.2825", "size + 3 = pi", false),
    // The figure is 2.25, so 1 and 0.999 are both near enough, but a side has to be at least 1.
    ("5.39", "4.39", "size = pi", true),
    ("5.39", "4.391", "size = pi", false),
    // For the smaller neighbor, this is the root of a negative number, and then of zero.
    ("13.6", "10", "sqrt(size - 4) = pi", false),
    ("13.6", "9.6", "sqrt(size - 4) = pi", false),
  )

  lines = lines_for(size, 4, step)
  expect lines.first_where(line => line.formula.written() == formula)?.is_shared == is_shared
}

test "the last digit of a long step still decides whether a rung is shared" {
  // This is the gap of 2.858 from pi, rounded up. It takes 3 to just beyond pi + 0.142.
  var checker = Checker.new(fraction("2.858"))
  beyond = figure.of_gap(Formula { left: :size, right: :pi, gap: 0.0 }, edit checker, 2000).text
  within = fraction(beyond).checked_sub(fraction("1e-2000")) else panic("it's positive")
  expect not lines_for("3", 1, beyond)[0].is_shared
  expect lines_for("3", 1, within.rounded(2000))[0].is_shared
}

test "a neighbor has to be an allowed size" {
  expect neighbors_of(fraction("999999.5"), fraction("0.5")).map(size => size.to_float())
    == [1e6, 999_999.0]
  expect neighbors_of(fraction("1e6"), fraction("0.001")).map(size => size.to_float())
    == [999_999.999]
  expect neighbors_of(fraction("1e6"), fraction("1e6")).is_empty()
}
