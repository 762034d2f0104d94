// The options that set the buyer's terms, and the values that are refused for them.
import server/scenarios
import ../main { Report, expect_report, shadelots, with_header }

with scenarios

fn expect_refused(options: Str, message: Str) {
  outcome = shadelots("grays.csv {options}")
  expect outcome.exit_code == 2 and outcome.stdout == ""
  expect outcome.stderr.contains(message)
}

test "each option takes effect" {
  expect shadelots("grays.csv -t 0.7 -m 100").stdout.contains("Left over: 3 rolls")
  expect shadelots("grays.csv -t 1 -m 0").stdout.contains("Lot 2: 1 roll, 70.00 yd\n")
  expect shadelots("grays.csv -t 1 -m 100 --swatch-tolerance 0.3").stdout
    .contains("A  60.00 yd  its swatches 1 and 2 differ by 0.40")
  expect shadelots("grays.csv -t 1 -m 100 --illuminant a-10").stdout
    .contains("C  70.00 yd  L*  60.00  a* -16.90  b* -58.96")
}

test "the heading names the light that was chosen" {
  expect shadelots("grays.csv -t 1 -m 100 --illuminant d50-2").stdout
    .contains("(CIEDE2000, D50/2°)")
}

test "a roll's own swatches get the buyer's tolerance, unless another is given" {
  expect shadelots("grays.csv -t 0.39 -m 100").stdout.contains("Held back: 1 roll")
  expect shadelots("grays.csv -t 0.4 -m 100").stdout.contains("Left over: 3 rolls")
  expect shadelots("grays.csv -t 2 -m 100 --swatch-tolerance 2")
    == shadelots("grays.csv -t 2 -m 100")
}

test "a roll at the swatch tolerance is sold, and one just beyond it is held back" {
  input = with_header("""
    G1,60.00,17.463,18.419,19.764
    G1,60.00,17.778,18.751,20.121
    G2,70.00,17.463,18.419,19.764
    G2,70.00,17.622,18.587,19.944
    G2,70.00,17.786,18.76,20.13
    G3,40.00,18.024,19.011,20.399
    """)
  expect_report("-t 1.00 -m 100.00 --swatch-tolerance 0.40", input, Report {
    tolerances: "1.00 between rolls, 0.40 within a roll",
    body: """
      Lot 1: 2 rolls, 100.00 yd, worst match 0.70 between G1 and G3
        G1  60.00 yd  L*  50.20  a*   0.00  b*   0.00
        G3  40.00 yd  L*  50.70  a*   0.00  b*   0.00

      Held back: 1 roll, 70.00 yd
        G2  70.00 yd  its swatches 1 and 3 differ by 0.41

      Sellable   100.00 yd  in 2 rolls
      Left over    0.00 yd  in 0 rolls
      Held back   70.00 yd  in 1 roll
      Total      170.00 yd  in 3 rolls
      """,
  })
}

test "a tolerance of 0 sells only rolls that read the same" {
  input = "roll,yards,X,Y,Z\nA,60,17,18,19\nB,50,17,18,19.001\nC,40,17,18,19"
  expect shadelots("- -t 0 -m 100", input).stdout
    .contains("Lot 1: 2 rolls, 100.00 yd, worst match 0.00 between A and C\n")
}

test "the last of a repeated option counts" {
  // These rolls make a lot only on the later terms. "Sub total" isn't a word for a total.
  input = with_header("""
    N1,60.00,4.403,4.415,10.339
    Sub total,60.00,5.068,5.094,11.55
    """)
  expect_report("-t 1 -m 500 -t 2 -m 100", input, Report {
    tolerances: "2.00 between rolls, 2.00 within a roll",
    body: """
      Lot 1: 2 rolls, 120.00 yd, worst match 1.48 between N1 and Sub total
        N1         60.00 yd  L*  25.00  a*   3.00  b* -21.00
        Sub total  60.00 yd  L*  27.00  a*   3.00  b* -21.00

      Sellable   120.00 yd  in 2 rolls
      Left over    0.00 yd  in 0 rolls
      Held back    0.00 yd  in 0 rolls
      Total      120.00 yd  in 2 rolls
      """,
  })
}

test "any reading that a swatch may have can be the standard" {
  reading = each("1000,1000,1000", "0,0,0.001", "0,1000,0", "1e-300,-0,0", " 4.5, +4 ,.5e1 ")
  input = "roll,yards,X,Y,Z\nA,60,{reading}"
  expect shadelots("- -t 0 -m 50 --standard '{reading}'", input).stdout
    .contains("Lot 1: 1 roll, 60.00 yd, up to 0.00 from the standard\n")
}

test "terms that make no sense are refused" {
  (options, message) = each(
    ("-m 100", "--tolerance"),
    ("-t 1", "--min-lot"),
    ("--tolerance=-1 -m 100", "can't be negative"),
    ("-t 1 --min-lot=-1", "can't be negative"),
    ("-t 0.125 -m 100", "2 decimal places"),
    ("-t 1 -m 100 --swatch-tolerance 1.01", "--swatch-tolerance is above --tolerance"),
  )
  expect_refused(options, message)
}

test "a standard that no swatch could read is refused" {
  for zeros in ["0,0.0,0", "-0,0e5,1e-999"] {
    expect_refused("-t 1 -m 50 --standard {zeros}", "--standard: can't be all zero")
  }

  for bad in ["", "-0.01", "1000.01", "NaN", "inf", "1e999", "blue", "4,4"] {
    for reading in ["{bad}", "{bad},4,4", "4,{bad},4", "4,4,{bad}", "4,4,4,{bad}"] {
      expect_refused("-t 1 -m 50 --standard={reading}", "--standard must be X,Y,Z")
    }
  }
}

test "a bad limit for the standard is refused, as is a limit with no standard" {
  expect_refused("-t 1 -m 50 --standard-tolerance 1.5", "--standard-tolerance needs --standard")
  expect_refused(
    "-t 1 -m 50 --standard 4,4,4 --standard-tolerance -0.01",
    "--standard-tolerance: can't be",
  )
  for bad in ["", "0.125", "wide"] {
    expect_refused(
      "-t 1 -m 50 --standard 4,4,4 --standard-tolerance={bad}",
      "--standard-tolerance ",
    )
  }
}
