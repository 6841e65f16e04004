// Reads the command line, and refuses one that has a mistake.
import cli
import ./fraction { Fraction }
import ./rules
import ./search { Limit }

const usual_step = "0.5"

// Finds the shortest formula that links your shoe size to pi.
data Options {
  size: Text,        // your shoe size, such as 42, 9.5 or "9 1/2"
  tolerance: Text?,  // how far apart the two sides may be, such as 1e-9 (optional with --ladder)
  limit: Limit = 9,  // the most symbols on each side
  ladder: Bool,      // list ever closer formulas, shortest first, until one is within TOLERANCE
  // with --ladder, mark what also fits a size this far away, such as 2/3 (0.5 by default)
  step: Text?,
  // write your number in place of "size", to two places, or more if the formula needs them
  fill: Bool,
}

Options is cli.Cli {
  size as "SIZE", tolerance as "TOLERANCE", limit as "-l --limit N", step as "--step STEP"
}

// A number, and its text as it was typed.
pub data Typed { text: Text, value: Fraction }

pub type Reading =
  | formula(tolerance: Typed)
  | whole_ladder(step: Fraction)
  | ladder_within(tolerance: Typed, step: Fraction)

pub data Question { size: Typed, reading: Reading, limit: Limit, fill: Bool }

pub spec fn Question.tolerance(self) -> Typed? {
  match @reading {
    :formula(tolerance) | :ladder_within(tolerance, _) => tolerance
    :whole_ladder(_) => none
  }
}

// It fails with an error for `cli.report`.
pub fn Question.from_command_line() -> Question {
  // The size, the tolerance and --fill are just those that were typed.
  claim if succeeds {
    any cli.read<Options>(_, _, _, _, _) returned options {
      result.size.text == options.size
        and Fraction.parse_size(options.size) == result.size.value
        and result.fill == options.fill
        and match result.tolerance() {
          some(Typed { text, value }) =>
            options.tolerance == text and Fraction.parse_tolerance(text, result.size.value) == value
          none => options.tolerance is none
        }
    }
  }

  options = cli.read<Options>("shoe-to-pi")
  size = read_size(options.size)
  Question {
    size,
    reading: reading_of(options, size.value),
    limit: options.limit,
    fill: options.fill,
  }
}

fn reading_of(options: Options, size: Fraction) -> Reading {
  if not options.ladder {
    if options.step is not none { fail mistake("--step needs --ladder") }
    text = options.tolerance else fail mistake("TOLERANCE is needed without --ladder")
    return :formula(read_tolerance(text, size))
  }

  step = read_step(options.step else usual_step)
  match options.tolerance {
    some(text) => :ladder_within(read_tolerance(text, size), step)
    none => :whole_ladder(step)
  }
}

fn read_size(text: Str) -> Typed {
  value = in_range(Fraction.parse_size(text))
    else fail mistake("SIZE must be a number from 0.001 to 1000000, such as 42, 9.5 or \"9 1/2\"")
  Typed { text, value }
}

fn read_step(text: Str) -> Fraction {
  in_range(Fraction.parse_step(text))
    else fail mistake("--step must be a number from 0.001 to 1000000, such as 0.5, 2/3 or 5")
}

fn read_tolerance(text: Str, size: Fraction) -> Typed {
  value = Fraction.parse_tolerance(text, size)
    else fail mistake("TOLERANCE must be a number that's 0 or more, such as 0.001 or 1e-9")
  Typed { text, value }
}

fn in_range(take number: Fraction?) -> Fraction? {
  value = try number
  if rules.is_in_range(value) { value } else { none }
}

fn mistake(message: LogLine) -> cli.Error { cli.invalid("shoe-to-pi", message) }
