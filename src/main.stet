// shoe-to-pi SIZE TOLERANCE [--limit N] [--fill]
// shoe-to-pi SIZE [TOLERANCE] --ladder [--step STEP] [--limit N] [--fill]
//
// Prints the shortest formula that links a shoe size to pi, or a ladder of ever closer ones. It
// exits with 1 if there's none, and with 2 for a mistake in the command line.
import cli
import ./exact { Checker }
import ./figure { Figure }
import ./fill { is_true_with }
import ./fraction { Fraction }
import ./ladder
import ./rules
import ./search { Formula, Limit }

const usual_step = "0.5"

// Finds the shortest formula that links your shoe size to pi.
data Options {
  size: Text,        // your shoe size, such as 42, 9.5 or "9 1/2"
  tolerance: Text?,  // how far apart the two sides may be, such as 1e-9 (optional with --ladder)
  limit: Limit = 9,  // the most symbols on each side
  ladder: Bool,      // list ever closer formulas, shortest first, until one is within TOLERANCE
  // with --ladder, mark what also fits a size this far away, such as 2/3 (0.5 by default)
  step: Text?,
  // write your number in place of "size", to two places, or more if the formula needs them
  fill: Bool,
}

Options is cli.Cli {
  size as "SIZE", tolerance as "TOLERANCE", limit as "-l --limit N", step as "--step STEP"
}

fn main() -> u8 {
  // A formula is only shown if it's true and links the size to pi, as the command line asked.
  claim before describe(formula, shown_size, number, _, _) {
    any cli.read<Options>(_, _, _, _, _) returned options {
      shown_size == options.size
        and Fraction.parse_size(options.size) is some(size)
        and options.tolerance is some(tolerance_text)
        and Fraction.parse_tolerance(tolerance_text, size) is some(tolerance)
        and formula.is_true(size, tolerance)
        and formula.links_size_to_pi()
        and (number is not none) == options.fill
        and if number is some(text) { is_true_with(formula, text, tolerance) }
    }
  }

  // It's also true within the gap that's shown, which is never above the tolerance.
  claim before describe(formula, _, _, _, gap) {
    any cli.read<Options>(_, _, _, _, _) returned options {
      Fraction.parse_size(options.size) is some(size)
        and options.tolerance is some(tolerance_text)
        and Fraction.parse_tolerance(tolerance_text, size) is some(tolerance)
        and gap.is_quotable(formula, size, tolerance)
    }
  }

  // Each rung of a ladder links the size to pi too, and is true within its own figure.
  claim before ladder.written(lines) {
    any cli.read<Options>(_, _, _, _, _) returned options {
      Fraction.parse_size(options.size) is some(size)
        and every line in lines { line.is_true(size) and line.formula.links_size_to_pi() }
        and every line in lines { (line.number is not none) == options.fill }
        and if options.tolerance is some(tolerance_text) {
          Fraction.parse_tolerance(tolerance_text, size) is some(tolerance)
            and every line in lines { line.stays_within(size, tolerance) }
        }
    }
  }

  options = cli.read<Options>("shoe-to-pi") catch e { return cli.report(e) }
  size = in_range(Fraction.parse_size(options.size))
    else return refuse("SIZE must be a number from 0.001 to 1000000, such as 42, 9.5 or \"9 1/2\"")

  if options.step is not none and not options.ladder { return refuse("--step needs --ladder") }
  step = in_range(Fraction.parse_step(options.step else usual_step))
    else return refuse("--step must be a number from 0.001 to 1000000, such as 0.5, 2/3 or 5")

  symbols = options.limit.with_noun("symbol", "symbols")
  tolerance_text = options.tolerance else {
    if not options.ladder { return refuse("TOLERANCE is needed without --ladder") }
    rungs = search.ladder(size, none, options.limit).rungs
    if rungs.is_empty() {
      return report_none("No formula has up to {symbols} on each side.")
    }

    print_ladder(rungs, size, step, none, options)
    return 0
  }

  tolerance = Fraction.parse_tolerance(tolerance_text, size)
    else return refuse("TOLERANCE must be a number that's 0 or more, such as 0.001 or 1e-9")

  none_holds = "No formula with up to {symbols} on each side holds within {tolerance_text}."
  if options.ladder {
    found = search.ladder(size, tolerance, options.limit)
    if found.rungs.is_empty() { return report_none(none_holds) }
    print_ladder(found.rungs, size, step, tolerance, options)
    if found.is_within_tolerance { return 0 }
    Console.print("")

    // A formula that ties with a rung may hold where the rung just misses, so that takes a search.
    if not found.rungs.any(rung => rung.ties_with(tolerance)) { return report_none(none_holds) }
  }

  var checker = Checker.new(size)
  formula = search.shortest_formula(edit checker, tolerance, options.limit)
    else return report_none(none_holds)
  number = if options.fill { fill.number_for(formula, size, [tolerance]) } else { none }
  gap = figure.within_tolerance(formula, edit checker, tolerance)
  sides = (checker.value_of(formula.left), checker.value_of(formula.right))
  Console.print(describe(formula, options.size, number, sides, gap))
  0
}

fn print_ladder(
  rungs: [Formula],
  size: Fraction,
  step: Fraction,
  tolerance: Fraction?,
  options: Options,
) {
  var lines = ladder.lines_of(rungs, size, step, options.limit)
  if options.fill {
    for edit line in lines { line.fill_in(size, tolerance) }
  }

  Console.print(ladder.written(lines))
}

fn in_range(take number: Fraction?) -> Fraction? {
  size = try number
  if rules.is_in_range(size) { size } else { none }
}

fn refuse(message: LogLine) -> u8 { cli.report(cli.invalid("shoe-to-pi", message)) }

fn report_none(message: Str) -> u8 {
  Console.print(message)
  1
}

fn describe(formula: Formula, size: Str, number: Str?, sides: (F64, F64), gap: Figure) -> Text {
  """
    {formula.written(number)}

      size    {size}
      left    {sides.0}
      right   {sides.1}
      gap     {gap.text}
      length  {formula.length()} symbols
    """
}
