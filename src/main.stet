// shoe-to-pi SIZE TOLERANCE [--limit N] [--fill]
// shoe-to-pi SIZE [TOLERANCE] --ladder [--step STEP] [--limit N] [--fill]
//
// Prints the shortest formula that links a shoe size to pi, or a ladder of ever closer ones. It
// exits with 1 if there's none, and with 2 for a mistake in the command line.
import cli
import ./exact { Checker }
import ./figure { Figure }
import ./fill { is_true_with }
import ./fraction { Fraction }
import ./ladder
import ./question { Question, Typed }
import ./search { Formula }

// These claims are about the question, which has a claim of its own that it's what was typed.
fn main() -> u8 {
  // A formula is only shown if it links the size to pi and is true within the tolerance, both for
  // the size and as it's written.
  claim before describe(formula, shown_size, number, _, _) {
    any Question.from_command_line() returned asked {
      asked.tolerance() is some(tolerance)
        and shown_size == asked.size.text
        and formula.links_size_to_pi()
        and formula.is_true(asked.size.value, tolerance.value)
        and (number is not none) == asked.fill
        and if number is some(text) { is_true_with(formula, text, tolerance.value) }
    }
  }

  // It's also true within the gap that's shown, which is never above the tolerance.
  claim before describe(formula, _, _, _, gap) {
    any Question.from_command_line() returned asked {
      asked.tolerance() is some(tolerance)
        and gap.is_quotable(formula, asked.size.value, tolerance.value)
    }
  }

  // Each rung of a ladder links the size to pi too, and is true within its own figure.
  claim before ladder.written(lines) {
    any Question.from_command_line() returned asked {
      every line in lines {
        line.formula.links_size_to_pi() and line.is_true(asked.size.value)
      }
    }
  }

  // The rungs have numbers just with --fill, and no number takes its rung outside the tolerance.
  claim before ladder.written(lines) {
    any Question.from_command_line() returned asked {
      (every line in lines { (line.number is not none) == asked.fill })
        and if asked.tolerance() is some(tolerance) {
          every line in lines { line.stays_within(asked.size.value, tolerance.value) }
        }
    }
  }

  question = Question.from_command_line() catch e { return cli.report(e) }
  match question.reading {
    :formula(tolerance) => answer_with_formula(question, tolerance)
    :whole_ladder(step) => answer_with_whole_ladder(question, step)
    :ladder_within(tolerance, step) => answer_with_ladder_within(question, tolerance, step)
  }
}

fn answer_with_formula(question: Question, tolerance: Typed) -> u8 {
  size = question.size
  var checker = Checker.new(size.value)
  formula = search.shortest_formula(edit checker, tolerance.value, question.limit)
    else return report_none_within(question, tolerance)

  number = if question.fill {
    fill.number_for(formula, size.value, [tolerance.value])
  } else {
    none
  }

  gap = figure.within_tolerance(formula, edit checker, tolerance.value)
  sides = (checker.value_of(formula.left), checker.value_of(formula.right))
  Console.print(describe(formula, size.text, number, sides, gap))
  0
}

fn answer_with_whole_ladder(question: Question, step: Fraction) -> u8 {
  rungs = search.ladder(question.size.value, none, question.limit).rungs
  if rungs.is_empty() {
    return report_none("No formula has {limit_in_words(question)}.")
  }

  print_rungs(rungs, question, step, none)
  0
}

fn answer_with_ladder_within(question: Question, tolerance: Typed, step: Fraction) -> u8 {
  found = search.ladder(question.size.value, tolerance.value, question.limit)
  if found.rungs.is_empty() { return report_none_within(question, tolerance) }
  print_rungs(found.rungs, question, step, tolerance.value)
  if found.is_within_tolerance { return 0 }
  Console.print("")

  // A formula that ties with a rung may hold where the rung just misses, so that takes a search.
  if found.rungs.any(rung => rung.ties_with(tolerance.value)) {
    answer_with_formula(question, tolerance)
  } else {
    report_none_within(question, tolerance)
  }
}

fn print_rungs(rungs: [Formula], question: Question, step: Fraction, tolerance: Fraction?) {
  size = question.size.value
  var lines = ladder.lines_of(rungs, size, step, question.limit)
  if question.fill {
    for edit line in lines { line.fill_in(size, tolerance) }
  }

  Console.print(ladder.written(lines))
}

fn limit_in_words(question: Question) -> Text {
  "up to {question.limit.with_noun("symbol", "symbols")} on each side"
}

fn report_none_within(question: Question, tolerance: Typed) -> u8 {
  report_none("No formula with {limit_in_words(question)} holds within {tolerance.text}.")
}

fn report_none(message: Str) -> u8 {
  Console.print(message)
  1
}

fn describe(formula: Formula, size: Str, number: Str?, sides: (F64, F64), gap: Figure) -> Text {
  """
    {formula.written(number)}

      size    {size}
      left    {sides.0}
      right   {sides.1}
      gap     {gap.text}
      length  {formula.length()} symbols
    """
}
