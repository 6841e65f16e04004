import ./model
import ./plain
import ./truth { Halves, Thousandths, fraction }

type Places = Int where 0 <= it <= 6
type SmallLimit = Int where 1 <= it <= 4

fn shortest_for(
  size: Fraction,
  tolerance: Fraction,
  limit: Limit,
  tuning: Tuning = Tuning {},
) -> Formula? {
  var checker = Checker.new(size)
  shortest_formula(edit checker, tolerance, limit, tuning)
}

fn written(size: Str, tolerance: Str, limit: Limit) -> Text? {
  formula = try shortest_for(fraction(size), fraction(tolerance), limit)
  "{formula.left.written()} = {formula.right.written()}"
}

fn expect_same_as_model(size: Str, tolerance: Str, limit: Limit) {
  (shoe, reach) = (size.to_float() else panic("size"), tolerance.to_float() else panic("tolerance"))
  found = shortest_for(fraction(size), fraction(tolerance), limit)
  expected = model.best_match(shoe, reach, limit)
  expect (found is none) == (expected is none)
  if found is some(formula) and expected is some(best) { expect_match(formula, best, shoe) }
}

fn expect_match(formula: Formula, best: model.Match, shoe: F64) {
  expect formula.left.length() == best.left_length and formula.right.length() == best.right_length
  expect model.is_close(model.evaluate(formula.left, shoe), best.left)
  expect model.is_close(model.evaluate(formula.right, shoe), best.right)
}

test "it agrees with a comparison of every pair" (
  halves: Halves,
  places: Places,
  limit: SmallLimit,
) {
  expect_same_as_model("{F64(halves) / 2.0}", "1e-{places}", limit)
}

test "it agrees on larger tables, and at the ends of the range" {
  (size, tolerance) =
    each(("7", "1e-5"), ("42", "1e-5"), ("9.5", "1e-6"), ("0.001", "1e-4"), ("1e6", "1e-7"))
  expect_same_as_model(size, tolerance, 5)
}

// The usual way, and then without prebuilt levels, both sifting from the start and never.
const tunings = [
  Tuning {},
  Tuning { uses_prebuilt: false, sift_from: 2, marks_per_run: 1 },
  Tuning { uses_prebuilt: false, sift_from: 99 },
]

fn expect_same_as_plain(size: Str, tolerance: Str, limit: Limit) {
  expected = plain.shortest_formula(fraction(size), fraction(tolerance), limit)
  for tuning in tunings {
    found = shortest_for(fraction(size), fraction(tolerance), limit, tuning)
    expect found.map(formula => (formula.left, formula.right, formula.gap)) == expected
  }
}

test "it gives the plain version's formula for any size" (
  size: Thousandths,
  places: Places,
  limit: SmallLimit,
) {
  expect_same_as_plain("{size}e-3", "3e-{places}", limit + 1)
}

test "it gives the plain version's formula for real and odd sizes" {
  size = each(
    "7",
    "9.5",
    "42",
    "1",
    "0.001",
    "1e6",
    "3.141592653589793",
    "1.7724538509",
    "7.000000000000001",
  )
  expect_same_as_plain(size, each("1e-4", "1e-6", "2e-8", "1e-17"), 6)
}

test "a formula is still found at a tolerance just above its gap" (halves: Halves, places: Places) {
  size = fraction("{F64(halves) / 2.0}")
  formula = shortest_for(size, fraction("3e-{places}"), 7) else panic("there's no formula")
  tolerance = fraction("{formula.gap * (1.0 + 1e-15)}")
  for sift_from in [2, 99] {
    expect shortest_for(size, tolerance, 7, Tuning { sift_from }) == formula
  }
}

test "the answer doesn't depend on how the tables are split" {
  (size, tolerance) = (fraction(each("7", "38.5")), fraction(each("1e-2", "1e-4", "1e-5")))
  whole = shortest_for(size, tolerance, 5, Tuning { uses_prebuilt: false, shard_size: 1_000_000 })
  expect whole is not none or tolerance == fraction("1e-5")
  expect shortest_for(size, tolerance, 5, Tuning {
    uses_prebuilt: false,
    shard_size: each(1, 2, 7, 100),
  }) == whole
}

test "a tie in length and gap goes to the shorter left side" {
  // size - 7 = pi is just as short and as close.
  expect written("10.1416", "1e-4", 3) == "size = pi + 7"
}

test "a side may be exactly 1, but no less" {
  expect written("1", "2.2", 1) == "size = pi"
  expect written("0.999", "2.2", 1) is none
}

test "floats don't decide a close call" {
  // The gap is 0.14159265358979323846…, and these two tolerances are the same float.
  expect written("3", "0.14159265358979323846", 1) is none
  expect written("3", "0.14159265358979323847", 1) == "size = pi"
}

test "a value isn't lost to another that shares its first 15 digits" {
  // The size is 0.7724538509055158 from sqrt(pi), and its square is 0.7724538509055156 from it.
  expect written("1.0000000000000002", "0.7724538509055157", 2) == "size^2 = sqrt(pi)"

  // With the size and the 7 swapped, this just misses.
  expect written("7.000000000000001", "5.66595e-12", 9)
    == "sqrt(3 / (sqrt(size) - 8 / 7)) = pi / (sqrt(sqrt(6)) / 7 + 2)"
}

test "no formula is exact, even if floats can't tell the size from pi" {
  expect written("3.141592653589793", each("0", "1e-9999"), 3) is none
}

test "a huge tolerance needs no operations" { expect written("42", "1e400", 5) == "size = pi" }

test "a ladder agrees with a comparison of every pair" (halves: Halves, limit: SmallLimit) {
  shoe = F64(halves) / 2.0
  (found, expected) = (ladder(fraction("{shoe}"), none, limit).rungs, model.rungs(shoe, limit))
  expect found.size == expected.size
  for at, formula in found { expect_match(formula, expected[at], shoe) }
}

fn expect_plain_rungs(size: Str, limit: Limit) {
  expected = plain.rungs(fraction(size), limit)
  for tuning in tunings[..] + [Tuning { uses_prebuilt: false, shard_size: 3 }] {
    found = ladder(fraction(size), none, limit, tuning).rungs
    expect found.map(formula => (formula.left, formula.right, formula.gap)) == expected
  }
}

test "a ladder has the plain version's rungs for any size" (size: Thousandths, limit: SmallLimit) {
  expect_plain_rungs("{size}e-3", limit + 1)
}

test "a ladder has the plain version's rungs for real and odd sizes" {
  size = each("9.5", "42", "1", "0.001", "1e6", "3.141592653589793", "7.000000000000001")
  expect_plain_rungs(size, 6)
}

test "a ladder stops at the shortest formula that holds" (halves: Halves, places: Places) {
  (size, tolerance) = (fraction("{F64(halves) / 2.0}"), fraction("3e-{places}"))
  (whole, found) = (ladder(size, none, 5).rungs, ladder(size, tolerance, 5))
  expected = match shortest_for(size, tolerance, 5) {
    some(formula) => Ladder {
      rungs: whole[..(whole.find(formula) else panic("it isn't a rung")) + 1],
      is_within_tolerance: true,
    }
    none => Ladder { rungs: whole, is_within_tolerance: false }
  }

  expect found == expected
}
