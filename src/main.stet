// shoe-to-pi SIZE TOLERANCE [--limit N]
//
// Prints the shortest formula that links a shoe size to pi. It exits with 1 if there's none, and
// with 2 for a mistake in the command line.
import cli
import printf
import ./fraction { Fraction }
import ./rules
import ./search { Formula, Limit }

// Finds the shortest formula that links your shoe size to pi.
data Options {
  size: Text,        // your shoe size, such as 42 or 9.5
  tolerance: Text,   // how far apart the two sides may be, such as 0.001 or 1e-9
  limit: Limit = 9,  // the most symbols on each side
}

Options is cli.Cli {
  size as "SIZE", tolerance as "TOLERANCE", limit as "-l --limit N"
}

fn main() -> u8 {
  // A formula is only shown if it's true and links the size to pi, as the command line asked.
  claim before describe(formula, shown_size) {
    any cli.read<Options>(_, _, _, _, _) returned options {
      shown_size == options.size
        and Fraction.parse(options.size) is some(size)
        and Fraction.parse(options.tolerance) is some(tolerance)
        and formula.is_true(size, tolerance)
        and formula.links_size_to_pi()
    }
  }

  options = cli.read<Options>("shoe-to-pi") catch e { return cli.report(e) }
  size = parse_size(options.size)
    else return refuse("SIZE must be a number from 0.001 to 1000000, such as 42 or 9.5")

  tolerance = Fraction.parse(options.tolerance)
    else return refuse("TOLERANCE must be a number that's 0 or more, such as 0.001 or 1e-9")

  formula = search.shortest_formula(size, tolerance, options.limit) else {
    symbols = options.limit.with_noun("symbol", "symbols")
    Console.print("No formula with up to {symbols} on each side holds within {options.tolerance}.")
    return 1
  }

  Console.print(describe(formula, options.size))
  0
}

fn parse_size(text: Str) -> Fraction? {
  size = try Fraction.parse(text)
  if rules.is_allowed_size(size) { size } else { none }
}

fn refuse(message: LogLine) -> u8 { cli.report(cli.invalid("shoe-to-pi", message)) }

fn describe(formula: Formula, size: Str) -> Text {
  measures = formula.measures
  """
    {formula.written()}

      size    {size}
      left    {measures.left}
      right   {measures.right}
      gap     {describe_gap(measures.gap)}
      length  {formula.length()} symbols
    """
}

// A gap is never zero, though it can be too small for a float.
fn describe_gap(gap: F64) -> Text {
  if gap < 1e-300 { "under 1e-300" } else { printf.format_double(gap, 'g', 3) }
}
