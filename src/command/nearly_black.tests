// The warnings about readings that seem to have white at 1.
import server/scenarios
import ../main { Report, expect_report, grays, refusal, shadelots, with_header }

with scenarios

const whole_file_warning =
  "shadelots: warning: every swatch is nearly black. Is white Y = 100 in this file?\n"

const standard_warning =
  "shadelots: warning: the standard is nearly black. Is white Y = 100 in its reading?\n"

fn warning_about(names: Str) -> Text {
  "shadelots: warning: these rolls are nearly black: {names}. Is white Y = 100 in their rows?\n"
}

test "readings that seem to have white at 1 get a warning" {
  outcome = shadelots("- -t 1 -m 50", input: "roll,yards,X,Y,Z\nA,60,0.86,0.91,0.98")
  expect outcome.exit_code == 0 and outcome.stderr.contains("Is white Y = 100")
  expect shadelots("- -t 1 -m 50", input: "roll,yards,X,Y,Z\nA,60,1.4,1.5,1.7").stderr == ""
}

test "a file that's all nearly black gets a warning that names no roll, and is still sorted" {
  input = with_header("""
    N1,60.00,0.041,0.041,0.0895
    N2,70.00,0.048,0.048,0.101
    """)
  expect_report("-t 1.00 -m 100.00", input, Report {
    body: """
      Lot 1: 2 rolls, 130.00 yd, worst match 0.08 between N1 and N2
        N1  60.00 yd  L*   0.37  a*   0.09  b*  -0.66
        N2  70.00 yd  L*   0.43  a*   0.10  b*  -0.72

      Sellable   130.00 yd  in 2 rolls
      Left over    0.00 yd  in 0 rolls
      Held back    0.00 yd  in 0 rolls
      Total      130.00 yd  in 2 rolls
      """,
    warnings: whole_file_warning,
  })
}

test "rolls with white at 1 among others at 100 are named in a warning, and still sorted" {
  input = with_header("""
    N1,75.00,4.099,4.106,8.959
    N2,80.00,0.041,0.041,0.0895
    N3,90.00,0.048,0.048,0.101
    N4,60.00,4.101,4.107,8.953
    """)
  expect_report("-t 1 -m 100", input, Report {
    body: """
      Lot 1: 2 rolls, 170.00 yd, worst match 0.08 between N2 and N3
        N2  80.00 yd  L*   0.37  a*   0.09  b*  -0.66
        N3  90.00 yd  L*   0.43  a*   0.10  b*  -0.72

      Lot 2: 2 rolls, 135.00 yd, worst match 0.03 between N1 and N4
        N1  75.00 yd  L*  24.02  a*   2.99  b* -18.42
        N4  60.00 yd  L*  24.02  a*   3.01  b* -18.39

      Sellable   305.00 yd  in 4 rolls
      Left over    0.00 yd  in 0 rolls
      Held back    0.00 yd  in 0 rolls
      Total      305.00 yd  in 4 rolls
      """,
    warnings: warning_about("N2, N3"),
  })
}

test "a real deep black is warned of, unless a swatch has Y above 1.1" {
  input = with_header("""
    B3,60.00,1.043,1.1,1.18
    B2,70.00,1.04,1.097,1.177
    B2,70.00,1.044,1.101,1.181
    B1,80.00,1.03,1.086,1.166
    B1,80.00,1.035,1.091,1.171
    """)
  expect_report("-t 1 -m 100", input, Report {
    body: """
      Lot 1: 3 rolls, 210.00 yd, worst match 0.08 between B3 and B1
        B3  60.00 yd  L*   9.80  a*   0.00  b*   0.00
        B2  70.00 yd  L*   9.79  a*   0.00  b*   0.00
        B1  80.00 yd  L*   9.71  a*   0.02  b*  -0.01

      Sellable   210.00 yd  in 3 rolls
      Left over    0.00 yd  in 0 rolls
      Held back    0.00 yd  in 0 rolls
      Total      210.00 yd  in 3 rolls
      """,
    warnings: warning_about("B3, B1"),
  })
}

// A roll's two readings, and whether they make it nearly black.
table Shade    | first: Str       | second: Str     | is_nearly_black: Bool {
  white_at_one | "0.86,0.91,0.98" | "0.85,0.9,0.97" | true
  at_the_limit | "9,1.1,9"        | "9,1.1,9"       | true
  first_above  | "1,1.101,1"      | "1,1.1,1"       | false
  second_above | "0.04,0.04,0.09" | "4.1,4.1,8.9"   | false
}

test "each nearly black roll is warned of, whatever the others are" {
  // The names are out of order, and a log would quote two of them.
  rolls = [("Z9", each(Shade.all)), ("Écru 1", each(Shade.all)), ("A#2", each(Shade.all))]
  var input = "roll,yards,X,Y,Z\n"
  for (name, shade) in rolls { input.add("{name},60,{shade.first}\n") }
  for (name, shade) in reverse rolls { input.add("{name},,{shade.second}\n") }

  dark = rolls.filter(((_, shade)) => shade.is_nearly_black).map(((name, _)) => name)
  expected = match dark.size {
    0 => ""
    3 => whole_file_warning
    else => warning_about(dark.join(", "))
  }

  outcome = shadelots("- -t 1 -m 100", input)
  expect outcome.stderr == expected
  expect outcome.exit_code == 0 and outcome.stdout.contains("Total      180.00 yd  in 3 rolls")
}

test "the warning names every nearly black roll, however long its line gets" {
  names = List.filled_by(12, number => "{"very ".repeat(200)}dark {number}")
  input = grays + names.map(name => "\n{name},60,0.04,0.04,0.09").join("")
  expect shadelots("- -t 1 -m 100", input).stderr == warning_about(names.join(", "))
}

test "a nearly black standard gets a warning, and is still used" {
  input = with_header("""
    B1,60.00,1.043,1.1,1.18
    B2,70.00,1.06,1.12,1.21
    """)
  expect_report("-t 1.00 -m 100.00 --standard 1.043,1.1,1.18", input, Report {
    standard: "L*   9.80  a*   0.00  b*   0.00, tolerance 1.00",
    body: """
      Lot 1: 2 rolls, 130.00 yd, worst match 0.18 between B1 and B2, up to 0.18 from the standard
        B1  60.00 yd  L*   9.80  a*   0.00  b*   0.00  0.00 from the standard
        B2  70.00 yd  L*   9.95  a*  -0.07  b*  -0.10  0.18 from the standard

      Sellable   130.00 yd  in 2 rolls
      Left over    0.00 yd  in 0 rolls
      Off shade    0.00 yd  in 0 rolls
      Held back    0.00 yd  in 0 rolls
      Total      130.00 yd  in 2 rolls
      """,
    warnings: warning_about("B1") + standard_warning,
  })
}

test "the warning of a nearly black standard goes by Y alone, and comes after any other" {
  (standard, warning) = each(("9,1.1,9", standard_warning), ("1,1.101,1", ""))
  expect shadelots("- -t 1 -m 50 --standard {standard}", input: grays + "\nD,9,1,1,1").stderr
    == warning_about("D") + warning
}

test "a reserved roll is still warned of, but an unknown name gets no warning" {
  input = grays + "\nD,9,1,1,1"
  expect shadelots("- -t 1 -m 100 --reserve D", input).stderr == warning_about("D")
  expect shadelots("- -t 1 -m 100 --reserve Z", input)
    == refusal(2, `--reserve: no roll is named "Z"`)
}
