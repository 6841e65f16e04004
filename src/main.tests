// These tests run the real main on a simulated machine.
import server/scenarios { CommandResult, run_command }
import ./model
import ./reader { read_expression }

type Halves = Int where 1 <= it <= 100
type Places = Int where 0 <= it <= 4

fn with_tool(scene: fn()) { scenarios.run(main, autostart: false, scene) }

fn expect_output(arguments: Str, exit_code: u8, stdout: Str) {
  with_tool(() => {
    expect run_command(arguments) == CommandResult { exit_code, stdout }
  })
}

// What's printed for one formula.
data Answer { formula: Text, size: Text, sides: (Text, Text), gap: Text, length: Int }

fn Answer.written(self) -> Text {
  """
    {@formula}

      size    {@size}
      left    {@sides.0}
      right   {@sides.1}
      gap     {@gap}
      length  {@length} symbols

    """
}

fn expect_answer(arguments: Str, answer: Answer) { expect_output(arguments, 0, answer.written()) }

// ---- The command line ----

test "a mistake in the command line is named" with scenarios {
  (arguments, culprit) = each(
    ("", "SIZE"),
    ("42", "TOLERANCE"),
    ("large 0.1", "SIZE must"),
    ("0 0.1", "SIZE must"),
    ("-3 0.1", "SIZE must"),
    ("1000001 0.1", "SIZE must"),
    ("42 -0.1", "TOLERANCE must"),
    ("42 nan", "TOLERANCE must"),
    ("42 0.1 --limit 0", "--limit"),
    ("42 0.1 --limit 12", "--limit"),
    ("--ladder", "SIZE"),
    ("0 --ladder", "SIZE must"),
    ("42 nan --ladder", "TOLERANCE must"),
    ("42 1e-6 --step 1", "--step"),
    ("42 --step 0.5", "--step"),
    ("42 --ladder --step", "--step"),
    ("42 --ladder --step half", "--step"),
    ("42 --ladder --step 0", "--step"),
    ("42 --ladder --step -1", "--step"),
    ("42 --ladder --step 0.0009", "--step"),
    ("42 --ladder --step 1000001", "--step"),
    ("41/42 1e-6", "SIZE must"),
    ("'9 1/0' 1e-6", "SIZE must"),
    ("'0 1/1001' 0.1", "SIZE must"),
    ("'1000000 1/2' 0.1", "SIZE must"),
    ("42 1/2", "TOLERANCE must"),
    ("42 '1 1/2'", "TOLERANCE must"),
    ("42 1/2 --ladder", "TOLERANCE must"),
    ("42 0.1 --step 2/3", "--step"),
    ("42 --ladder --step 3/2", "--step must"),
    ("42 --ladder --step 1/1001", "--step must"),
    ("42 --ladder --step '1000000 1/2'", "--step must"),
  )

  with_tool(() => {
    result = run_command(arguments)
    expect result.exit_code == 2 and result.stdout == "" and result.stderr.contains(culprit)
  })
}

test "of several mistakes, the size's is named first and the tolerance's last" with scenarios {
  (arguments, culprit) = each(
    ("0 nan --step 0", "SIZE must"),
    ("42 nan --step 0", "--step needs --ladder"),
    ("42 nan --ladder --step 0", "--step must"),
  )

  with_tool(() => { expect run_command(arguments).stderr.contains(culprit) })
}

test "the help describes the ladder's options" with scenarios {
  with_tool(() => {
    help = run_command("--help").stdout
    expect help.contains("--ladder  ") and help.contains("--step STEP  ")
  })
}

test "the help describes labels and --fill" with scenarios {
  with_tool(() => {
    help = run_command("--help").stdout
    expect help.contains("9 1/2") and help.contains("2/3") and help.contains("--fill  ")
  })
}

// ---- A single formula ----

test "it prints the formula and its working" with scenarios {
  answer = Answer {
    formula: "size / 7 = pi",
    size: "22",
    sides: ("3.142857142857143", "3.141592653589793"),
    gap: "1.27e-03",
    length: 4,
  }

  expect_answer("22 0.01", answer)
}

test "it says when there's no formula" with scenarios {
  stdout = "No formula with up to 3 symbols on each side holds within 1e-9.\n"
  expect_output("42 1e-9 --limit 3", 1, stdout)
}

test "the printed formula holds when it's read back" (halves: Halves, places: Places)
    with scenarios {
  size = F64(halves) / 2.0
  with_tool(() => {
    result = run_command("{size} 1e-{places} -l 6")
    expect result.exit_code == 0
    (left, some(right)) = result.stdout.lines()[0].cut_text(" = ") else panic("no formula")
    gap = model.evaluate(read_expression(left), size) - model.evaluate(read_expression(right), size)
    expect gap.abs() <= 0.1.powi(places)
    expect left.count("size") == 1 and left.count("pi") == 0
    expect right.count("pi") == 1 and right.count("size") == 0
  })
}

test "the last digit of a long size still decides which float a side is nearest" with scenarios {
  // With a 5 after it, this is halfway from 42 to the next float.
  start = "42.00000000000000355271367880050092935562133789062"
  (rest, left) = each(
    ("4{"9".repeat(2000)}", "42"),
    ("5{"0".repeat(2000)}", "42"),
    ("5{"0".repeat(2000)}1", "42.00000000000001"),
  )

  with_tool(() => {
    expect run_command("{start}{rest} 40").stdout.lines().has("  left    {left}")
  })
}

// ---- The gap line ----

test "the gap is rounded up, so giving it back prints the same answer" with scenarios {
  answer = Answer {
    formula: "sqrt(sqrt(size)) = 8 / pi",
    size: "42",
    sides: ("2.5457298950218306", "2.5464790894703255"),
    gap: "7.50e-04",
    length: 6,
  }

  expect_answer(each("42 1e-3 -l 6", "42 7.50e-04"), answer)
}

test "the gap takes more digits if three would be above the tolerance" with scenarios {
  (tolerance, gap) =
    each(("2.67e-7", "2.67e-07"), ("2.669e-7", "2.668e-07"), ("2.6677e-7", "2.6677e-07"))

  answer = Answer {
    formula: "6 / (size + 3 / 8) + 3 = pi",
    size: "42",
    sides: ("3.1415929203539825", "3.141592653589793"),
    gap,
    length: 10,
  }

  expect_answer("42 {tolerance}", answer)
}

test "a large gap is written as a figure too" with scenarios {
  answer = Answer {
    formula: "size = pi",
    size: "270",
    sides: ("270", "3.141592653589793"),
    gap: "2.67e+02",
    length: 2,
  }

  expect_answer("270 {each("300", "1e9999")} -l 3", answer)
}

test "so is a gap that's too small for a float to have three digits of it" with scenarios {
  size = [
    "3.14159265358979323846264338327950288419716939937510582097494459230781640628620899",
    "8628034825342117067982148086513282306647093844609550582231725359408128481117450284",
    "1027019385211055596446229489549303819644288109756659334461284756482337867831652712",
    "0190914564856692346034861045432664821339360726024914127372458700660631558817",
  ].join("")

  answer = Answer {
    formula: "size = pi",
    size,
    sides: ("3.141592653589793", "3.141592653589793"),
    gap: "4.89e-321",
    length: 2,
  }

  expect_answer("{size} {each("1e-6", "4.89e-321")} -l 1", answer)
}

// ---- The ladder ----

test "a ladder stops at the first rung that's within the tolerance" with scenarios {
  stdout = """
    length  within    formula
         2  3.89e+01  size = pi  (shared)
         3  3.34e+00  sqrt(size) = pi  (shared)
         4  5.96e-01  sqrt(sqrt(size)) = pi  (shared)
         5  9.88e-02  sqrt(size) / 2 = pi  (shared)
         6  7.50e-04  sqrt(sqrt(size)) = 8 / pi
         7  1.65e-04  sqrt(size + 9) = pi + 4
         9  3.08e-05  sqrt(sqrt(size + 9)) = sqrt(pi + 4)
        10  2.67e-07  6 / (size + 3 / 8) + 3 = pi

    """
  expect_output("42 1e-6 --ladder", 0, stdout)
}

test "with no tolerance, a ladder has every rung" with scenarios {
  stdout = """
    length  within    formula
         2  6.36e+00  size = pi  (shared)
         3  5.94e-02  sqrt(size) = pi  (shared)
         4  2.51e-02  size / 3 = pi
         5  1.69e-02  sqrt(sqrt(size)) = sqrt(pi)  (shared)
         6  7.06e-03  sqrt(size / 3) = sqrt(pi)
         7  8.96e-05  size / 8 = pi / sqrt(7)

    """
  expect_output("9.5 --ladder -l 4", 0, stdout)
}

test "if no rung is within the tolerance, it says so below them" with scenarios {
  stdout = """
    length  within    formula
         2  3.89e+01  size = pi  (shared)
         3  3.34e+00  sqrt(size) = pi  (shared)
         4  5.96e-01  sqrt(sqrt(size)) = pi  (shared)
         5  1.98e-01  sqrt(size) = pi * 2  (shared)
         6  7.50e-04  sqrt(sqrt(size)) = 8 / pi

    No formula with up to 3 symbols on each side holds within 1e-9.

    """
  expect_output("42 1e-9 --ladder --limit 3", 1, stdout)
}

test "with no rungs, there's only a line that says so" with scenarios {
  (arguments, line) = each(
    ("0.5 --ladder -l 1", "No formula has up to 1 symbol on each side."),
    ("0.5 --ladder -l 2", "No formula has up to 2 symbols on each side."),
    ("0.5 9 --ladder -l 1", "No formula with up to 1 symbol on each side holds within 9."),
  )

  expect_output(arguments, 1, "{line}\n")
}

test "a ladder stops by a rung's true gap, and not by its figure" with scenarios {
  table_text = "length  within    formula\n     2  1.42e-01  size = pi\n"
  none_holds = "No formula with up to 1 symbol on each side holds within"
  expect_output("3 0.14159265358979323847 --ladder -l 1", 0, table_text)
  tolerance = each("0.14159265358979323846", "0")
  expect_output("3 {tolerance} --ladder -l 1", 1, "{table_text}\n{none_holds} {tolerance}.\n")
}

test "a ladder doesn't say that no formula holds, if one that ties with a rung does"
    with scenarios {
  // The gap is 0.772453850905516027288… for the size, and 0.772453850905516027278… for its square.
  arguments = "1.00000000000000000001 0.77245385090551602728 -l 2"
  answer = Answer {
    formula: "size^2 = sqrt(pi)",
    size: "1.00000000000000000001",
    sides: ("1", "1.772453850905516"),
    gap: "7.7245385090551602728e-01",
    length: 4,
  }

  stdout = """
    length  within    formula
         2  2.15e+00  size = pi  (shared)
         3  7.73e-01  size = sqrt(pi)  (shared)

    {answer.written()}
    """
  expect_answer(arguments, answer)
  expect_output("{arguments} --ladder", 0, stdout)
}

test "a figure that needs more digits pushes its formula along" with scenarios {
  stdout = """
    length  within    formula
         2  1.05e+01  size = pi  (shared)
         3  5.47e-01  sqrt(size) = pi  (shared)
         4  2.59e-01  size / 4 = pi  (shared)
         5  4.33e-02  sqrt(size - 4) = pi  (shared)
         6  5.47e-03  2 / size + 3 = pi  (shared)
         7  5.68e-04  7^2 / (size + 2) = pi
         8  7.41e-05  size / 6 = pi - 7 / 8
         9  1.92e-06  size + 9 = (8^2 + 7) / pi
        10  4.64e-07  (size + 9) / 7 = 6 / (5 - pi)
        11  4.632e-07  sqrt(size - 3 / 8) = 2 / pi + 3
        12  1.18e-07  (7^2 - 3) / size = (9 - pi) / sqrt(3)

    """
  expect_output("13.6 --ladder -l 6", 0, stdout)
}

test "the step says which sizes are neighbors" with scenarios {
  stdout = """
    length  within    formula
         2  2.67e+02  size = pi  (shared)
         3  1.33e+01  sqrt(size) = pi  (shared)
         4  9.13e-01  sqrt(sqrt(size)) = pi  (shared)
         5  1.45e-01  sqrt(size) / 5 = pi  (shared)
         6  5.33e-02  sqrt(size) / 9 = sqrt(pi)  (shared)
         7  6.90e-03  sqrt(size) - 7 = pi * 3
         8  3.54e-03  sqrt(size) / 5 = pi^2 / 3

    """
  expect_output("270 --ladder --step 5 -l 4", 0, stdout)
}

test "a neighbor of zero doesn't count" with scenarios {
  stdout = """
    length  within    formula
         4  1.59e-01  size + 3 = pi
         5  2.76e-02  size * 6 = sqrt(pi)
         6  1.69e-02  size + 6 = pi * 2

    """
  expect_output("0.3 --ladder --step 0.3 -l 3", 0, stdout)
}

// ---- Labels ----

test "a size may be a shoe's label" with scenarios {
  answer = Answer {
    formula: "4 - 7 / sqrt(size) = sqrt((6 - pi) * 3)",
    size: "42 2/3",
    sides: ("2.9283482375323597", "2.928348005143962"),
    gap: "2.33e-07",
    length: 12,
  }

  expect_answer("'42 2/3' 1e-6 -l 6", answer)
}

test "a step may be a fraction" with scenarios {
  stdout = """
    length  within    formula
         2  3.42e+01  size = pi  (shared)
         3  2.97e+00  sqrt(size) = pi  (shared)
         4  6.70e-01  sqrt(sqrt(size)) = pi  (shared)
         5  3.15e-02  sqrt(size) = pi + 3  (shared)
         6  6.56e-03  size / 9 = pi + 1
         7  1.06e-03  sqrt(size - 3) = 9 - pi
         8  6.20e-04  sqrt(size) - 5 = pi / sqrt(8)

    """
  expect_output("'37 1/3' --ladder --step {each("2/3", "'0 4/6'")} -l 4", 0, stdout)
}

test "a size gets the same formulas however it's written" with scenarios {
  (size, same) = each(
    ("9.5", "9 1/2"),
    ("9.5", "9 2/4"),
    ("42 2/3", "042 2000000000000000000000000000002/3000000000000000000000000000003"),
    ("0.001", "0 1/1000"),
    ("999999.875", "999999 7/8"),
  )

  options = each("--ladder -l 5", "1e-2 -l 5")
  with_tool(() => {
    expected = run_command("'{size}' {options}")
    stdout = expected.stdout.replace("size    {size}", "size    {same}")
    expect expected.exit_code != 2
    expect run_command("'{same}' {options}") == CommandResult { ..expected, stdout }
  })
}

// ---- Filling in the size ----

test "--fill writes the size in the formula" with scenarios {
  answer = Answer {
    formula: "6 / (42 + 3 / 8) + 3 = pi",
    size: "42",
    sides: ("3.1415929203539825", "3.141592653589793"),
    gap: "2.67e-07",
    length: 10,
  }

  expect_answer("42 1e-6 --fill", answer)
}

test "a label is filled in as a decimal, and shown as it was typed" with scenarios {
  answer = Answer {
    formula: "3 / 10.25 * 5 = sqrt(pi - 1)",
    size: "10 1/4",
    sides: ("1.4634146341463414", "1.4634181403788165"),
    gap: "3.51e-06",
    length: 9,
  }

  expect_answer("'10 1/4' 1e-4 --fill -l 5", answer)
}

test "with --fill, the gap is still that of the exact size" with scenarios {
  answer = Answer {
    formula: "9.5 / 8 = pi / sqrt(7)",
    size: "9 1/2",
    sides: ("1.1875", "1.1874104117237259"),
    gap: "8.96e-05",
    length: 7,
  }

  expect_answer("'9 1/2' 1e-4 --fill -l 4", answer)

  // The gap is 0.19174… for the size, and 0.18840… for 3.33.
  with_tool(() => {
    lines = run_command("'3 1/3' 1 --fill").stdout.lines().map(line => copy line)
    expect lines[0] == "3.33 = pi" and lines.has("  gap     1.92e-01")
  })
}

test "--fill writes the size in every rung" with scenarios {
  stdout = """
    length  within    formula
         2  6.36e+00  9.5 = pi  (shared)
         3  5.94e-02  sqrt(9.5) = pi  (shared)
         4  2.51e-02  9.5 / 3 = pi
         5  1.69e-02  sqrt(sqrt(9.5)) = sqrt(pi)  (shared)
         6  7.06e-03  sqrt(9.5 / 3) = sqrt(pi)
         7  8.96e-05  9.5 / 8 = pi / sqrt(7)

    """
  expect_output("'{each("9 1/2", "9 2/4", "9.5")}' --ladder -l 4 --fill", 0, stdout)
}

test "a filled ladder may end with no formula" with scenarios {
  stdout = """
    length  within    formula
         2  2.67e+02  270 = pi  (shared)
         3  1.33e+01  sqrt(270) = pi  (shared)
         4  9.13e-01  sqrt(sqrt(270)) = pi  (shared)
         5  7.24e-01  sqrt(270) = pi * 5  (shared)
         6  8.80e-02  sqrt(sqrt(270)) = pi + 1  (shared)

    No formula with up to 3 symbols on each side holds within 1e-9.

    """
  expect_output("2.700e2 1e-9 --ladder --fill -l 3", 1, stdout)
}

test "a filled formula takes more places only where two would make it false" with scenarios {
  (arguments, line) = each(
    ("'42 2/3' 40", "42.67 = pi"),
    ("'42 2/3' 1e-6 -l 6", "4 - 7 / sqrt(42.6667) = sqrt((6 - pi) * 3)"),
    ("'37 1/3' --ladder -l 4", "     5  3.15e-02  sqrt(37.3333) = pi + 3  (shared)"),
    ("'37 1/3' --ladder -l 4", "     6  6.56e-03  37.33 / 9 = pi + 1"),
    // 42.67 is within this rung's figure, but not within the tolerance that the ladder stops for.
    ("'42 2/3' 39.526 --ladder", "     2  3.96e+01  42.667 = pi  (shared)"),
    ("'42 2/3' 39.525 --ladder", "     2  3.96e+01  42.67 = pi  (shared)"),
    // This is the formula that follows the rungs, because it ties with the last.
    (
      "1.00000000000000000001 0.77245385090551602728 -l 2 --ladder",
      "1.00000000000000000001^2 = sqrt(pi)",
    ),
  )

  with_tool(() => {
    expect run_command("{arguments} --fill").stdout.lines().has(line)
  })
}

test "the lines under a formula are those of the exact size, however many places it takes"
    with scenarios {
  answer = Answer {
    formula: "4 - 7 / sqrt(42.6667) = sqrt((6 - pi) * 3)",
    size: "42 2/3",
    sides: ("2.9283482375323597", "2.928348005143962"),
    gap: "2.33e-07",
    length: 12,
  }

  expect_answer("'42 2/3' 1e-6 -l 6 --fill", answer)
}

test "one ladder may write a size in several ways" with scenarios {
  stdout = """
    length  within    formula
         2  3.42e+01  37.33 = pi  (shared)
         3  2.97e+00  sqrt(37.33) = pi  (shared)
         4  6.70e-01  sqrt(sqrt(37.33)) = pi  (shared)
         5  3.15e-02  sqrt(37.3333) = pi + 3  (shared)
         6  6.56e-03  37.33 / 9 = pi + 1
         7  1.06e-03  sqrt(37.33 - 3) = 9 - pi
         8  6.20e-04  sqrt(37.333333) - 5 = pi / sqrt(8)

    """
  expect_output("'37 1/3' --ladder -l 4 --fill", 0, stdout)
}

test "the rung that a filled ladder stops at is still within the tolerance" with scenarios {
  stdout = "length  within    formula\n     2  3.96e+01  42.667 = pi  (shared)\n"
  expect_output("'42 2/3' 39.526 --ladder -l 3 --fill", 0, stdout)
}
