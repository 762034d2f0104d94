// The options that set the buyer's terms, and the values that are refused for them.
import server/scenarios
import ../main { shadelots }

with scenarios

fn expect_refused(options: Str, message: Str) {
  outcome = shadelots("grays.csv {options}")
  expect outcome.exit_code == 2 and outcome.stdout == ""
  expect outcome.stderr.contains(message)
}

test "each option takes effect" {
  expect shadelots("grays.csv -t 0.7 -m 100").stdout.contains("Left over: 3 rolls")
  expect shadelots("grays.csv -t 1 -m 0").stdout.contains("Lot 2: 1 roll, 70.00 yd\n")
  expect shadelots("grays.csv -t 1 -m 100 --swatch-tolerance 0.3").stdout
    .contains("A  60.00 yd  its swatches 1 and 2 differ by 0.40")
  expect shadelots("grays.csv -t 1 -m 100 --illuminant a-10").stdout
    .contains("C  70.00 yd  L*  60.00  a* -16.90  b* -58.96")
}

test "the heading names the light that was chosen" {
  expect shadelots("grays.csv -t 1 -m 100 --illuminant d50-2").stdout
    .contains("(CIEDE2000, D50/2°)")
}

test "a roll's own swatches get the buyer's tolerance, unless another is given" {
  expect shadelots("grays.csv -t 0.39 -m 100").stdout.contains("Held back: 1 roll")
  expect shadelots("grays.csv -t 0.4 -m 100").stdout.contains("Left over: 3 rolls")
  expect shadelots("grays.csv -t 2 -m 100 --swatch-tolerance 2")
    == shadelots("grays.csv -t 2 -m 100")
}

test "a tolerance of 0 sells only rolls that read the same" {
  input = "roll,yards,X,Y,Z\nA,60,17,18,19\nB,50,17,18,19.001\nC,40,17,18,19"
  expect shadelots("- -t 0 -m 100", input).stdout
    .contains("Lot 1: 2 rolls, 100.00 yd, worst match 0.00 between A and C\n")
}

test "any reading that a swatch may have can be the standard" {
  reading = each("1000,1000,1000", "0,0,0.001", "0,1000,0", "1e-300,-0,0", " 4.5, +4 ,.5e1 ")
  input = "roll,yards,X,Y,Z\nA,60,{reading}"
  expect shadelots("- -t 0 -m 50 --standard '{reading}'", input).stdout
    .contains("Lot 1: 1 roll, 60.00 yd, up to 0.00 from the standard\n")
}

test "terms that make no sense are refused" {
  (options, message) = each(
    ("-m 100", "--tolerance"),
    ("-t 1", "--min-lot"),
    ("--tolerance=-1 -m 100", "can't be negative"),
    ("-t 1 --min-lot=-1", "can't be negative"),
    ("-t 0.125 -m 100", "2 decimal places"),
    ("-t 1 -m 100 --swatch-tolerance 1.01", "--swatch-tolerance is above --tolerance"),
  )
  expect_refused(options, message)
}

test "a standard that no swatch could read is refused" {
  for zeros in ["0,0.0,0", "-0,0e5,1e-999"] {
    expect_refused("-t 1 -m 50 --standard {zeros}", "--standard: can't be all zero")
  }

  for bad in ["", "-0.01", "1000.01", "NaN", "inf", "1e999", "blue", "4,4"] {
    for reading in ["{bad}", "{bad},4,4", "4,{bad},4", "4,4,{bad}", "4,4,4,{bad}"] {
      expect_refused("-t 1 -m 50 --standard={reading}", "--standard must be X,Y,Z")
    }
  }
}

test "a bad limit for the standard is refused, as is a limit with no standard" {
  expect_refused("-t 1 -m 50 --standard-tolerance 1.5", "--standard-tolerance needs --standard")
  expect_refused(
    "-t 1 -m 50 --standard 4,4,4 --standard-tolerance -0.01",
    "--standard-tolerance: can't be",
  )
  for bad in ["", "0.125", "wide"] {
    expect_refused(
      "-t 1 -m 50 --standard 4,4,4 --standard-tolerance={bad}",
      "--standard-tolerance ",
    )
  }
}
