// These tests run the real main on a simulated machine, with the real C library. So do those in
// command/, which has a file for each subject, and shares the helpers at the top of this one.
import server/scenarios { CommandResult, run_command, start_command }
import ./cube_roots { Libm }

with scenarios

// Grays under D65/10°, whose lightnesses are 50 and 50.4 for A, 50.8 for B, and 60 for C.
pub const grays = """
  roll,yards,X,Y,Z
  A,60,17.4629,18.4187,19.7640
  A,60,17.7823,18.7556,20.1255
  B,50,18.1056,19.0966,20.4914
  C,70,26.6640,28.1233,30.1774
  """

fn with_tool(scene: fn()) {
  scenarios.run(main, autostart: false, files: [("grays.csv", grays)], scene)
}

// Runs one command on a new machine, which has the file grays.csv.
pub fn shadelots(arguments: Str, input: Str = "") -> CommandResult {
  var outcome = CommandResult {}
  with_tool(() => { outcome = run_command(arguments, input) })
  outcome
}

pub fn with_header(rows: Str) -> Text { "roll,yards,X,Y,Z\n{rows}\n" }

// All that a run prints. A test gives the body, and whatever else isn't as usual.
pub data Report {
  tolerances: Text = "1.00 between rolls, 1.00 within a roll",
  light: Text = "D65/10°",
  min_lot: Text = "100.00",
  standard: Text? = none,
  body: Text,  // from the first section to the total
  last_line: Text = "No grouping sells more.",
  warnings: Text = "",
}

pub fn expect_report(options: Str, input: Str, report: Report) {
  stdout = "Tolerance: {report.tolerances} (CIEDE2000, {report.light})\n"
    + "Smallest lot: {report.min_lot} yd\n"
    + (report.standard.map(standard => "Standard: {standard}\n") else "")
    + "\n{report.body}\n{report.last_line}\n"
  expect shadelots("- {options}", input) == CommandResult { stdout, stderr: report.warnings }
}

pub fn refusal(exit_code: u8, message: Str) -> CommandResult {
  CommandResult { exit_code, stderr: "shadelots: {message}\n" }
}

test "a dye run is sorted, from a file or from standard input" {
  expected = """
    Tolerance: 1.00 between rolls, 1.00 within a roll (CIEDE2000, D65/10°)
    Smallest lot: 100.00 yd

    Lot 1: 2 rolls, 110.00 yd, worst match 0.80 between A and B
      A  60.00 yd  L*  50.20  a*   0.00  b*   0.00
      B  50.00 yd  L*  50.80  a*   0.00  b*   0.00

    Left over: 1 roll, 70.00 yd
      C  70.00 yd  L*  60.00  a*   0.00  b*   0.00

    Sellable   110.00 yd  in 2 rolls
    Left over   70.00 yd  in 1 roll
    Held back    0.00 yd  in 0 rolls
    Total      180.00 yd  in 3 rolls
    No grouping sells more.

    """
  expect shadelots("grays.csv --tolerance 1 --min-lot 100") == CommandResult { stdout: expected }
  expect shadelots("- -t 1 -m 100", input: grays) == CommandResult { stdout: expected }
}

test "input that's wrong or missing is refused" {
  expect shadelots("- -t 1 -m 100", input: grays + "\nD,0,1,1,1")
    == refusal(1, "yards: must be more than 0, on line 6")
  expect shadelots("x -t 1 -m 100") == refusal(2, `"x": no such file or folder`)
  with_tool(() => {
    scenarios.write_file("latin1.csv", concat([grays, [0xe9]]))
    expect run_command("latin1.csv -t 1 -m 100") == refusal(1, "the input isn't UTF-8")
  })
}

test "a wrong cube root stops the run" {
  Libm.cbrt.answer_next([0.0, 0.6, 0.0])
  expect shadelots("- -t 1 -m 100", input: "roll,yards,X,Y,Z\nA,60,0,12.5,0")
    == refusal(4, "the C library gave 0.6 as the cube root of 0.125, so nothing was sorted")
}

test "a wrong cube root of the standard stops the run" {
  Libm.cbrt.answer_next([0.0, 0.5, 0.0])
  Libm.cbrt.answer_next([0.0, 0.9, 0.0])
  expect shadelots("- -t 1 -m 100 --standard 0,100,0", input: "roll,yards,X,Y,Z\nA,60,0,12.5,0")
    == refusal(4, "the C library gave 0.9 as the cube root of 1, so nothing was sorted")
}

test "a reader that goes away ends the tool with 141" {
  with_tool(() => {
    process = start_command("grays.csv -t 1 -m 100")
    process.close_output()
    expect process.wait_for_exit(1m) == 141
  })
}
