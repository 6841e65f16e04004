// These tests run the real main on a simulated machine.
import server/scenarios { CommandResult, run_command }
import ./model
import ./reader { read_expression }

type Halves = Int where 1 <= it <= 100
type Places = Int where 0 <= it <= 4

fn with_tool(scene: fn()) { scenarios.run(main, autostart: false, scene) }

test "it prints the formula and its working" with scenarios {
  stdout = """
    size / 7 = pi

      size    22
      left    3.142857142857143
      right   3.141592653589793
      gap     0.00126
      length  4 symbols

    """
  with_tool(() => { expect run_command("22 0.01") == CommandResult { stdout } })
}

test "it says when there's no formula" with scenarios {
  stdout = "No formula with up to 3 symbols on each side holds within 1e-9.\n"
  with_tool(() => {
    expect run_command("42 1e-9 --limit 3") == CommandResult { exit_code: 1, stdout }
  })
}

test "the printed formula holds when it's read back" (halves: Halves, places: Places)
    with scenarios {
  size = F64(halves) / 2.0
  with_tool(() => {
    result = run_command("{size} 1e-{places} -l 6")
    expect result.exit_code == 0
    (left, some(right)) = result.stdout.lines()[0].cut_text(" = ") else panic("no formula")
    gap = model.evaluate(read_expression(left), size) - model.evaluate(read_expression(right), size)
    expect gap.abs() <= 0.1.powi(places)
    expect left.count("size") == 1 and left.count("pi") == 0
    expect right.count("pi") == 1 and right.count("size") == 0
  })
}

test "a mistake in the command line is named" with scenarios {
  (arguments, culprit) = each(
    ("", "SIZE"),
    ("42", "TOLERANCE"),
    ("large 0.1", "SIZE must"),
    ("0 0.1", "SIZE must"),
    ("-3 0.1", "SIZE must"),
    ("1000001 0.1", "SIZE must"),
    ("42 -0.1", "TOLERANCE must"),
    ("42 nan", "TOLERANCE must"),
    ("42 0.1 --limit 0", "--limit"),
    ("42 0.1 --limit 12", "--limit"),
  )

  with_tool(() => {
    result = run_command(arguments)
    expect result.exit_code == 2 and result.stdout == "" and result.stderr.contains(culprit)
  })
}

test "a gap that's too small for a float isn't shown as zero" {
  expect describe_gap(0.0) == "under 1e-300"
}
