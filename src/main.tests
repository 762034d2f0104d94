// These tests run the real main on a simulated machine, with the real C library. So do those in
// command/, which has a file for each subject, and shares the helpers at the top of this one.
import server/scenarios { CommandResult, run_command, start_command }
import ./cube_roots { Libm }

// Grays under D65/10°, whose lightnesses are 50 and 50.4 for A, 50.8 for B, and 60 for C.
pub const grays = """
  roll,yards,X,Y,Z
  A,60,17.4629,18.4187,19.7640
  A,60,17.7823,18.7556,20.1255
  B,50,18.1056,19.0966,20.4914
  C,70,26.6640,28.1233,30.1774
  """

fn with_tool(scene: fn()) {
  scenarios.run(main, autostart: false, files: [("grays.csv", grays)], scene)
}

// Runs one command on a new machine, which has the file grays.csv.
pub fn shadelots(arguments: Str, input: Str = "") -> CommandResult {
  var outcome = CommandResult {}
  with_tool(() => { outcome = run_command(arguments, input) })
  outcome
}

pub fn with_header(rows: Str) -> Text { "roll,yards,X,Y,Z\n{rows}\n" }

// All that a run prints. A test gives the body, and whatever else isn't as usual.
pub data Report {
  tolerances: Text = "1.00 between rolls, 1.00 within a roll",
  light: Text = "D65/10°",
  min_lot: Text = "100.00",
  standard: Text? = none,
  body: Text,  // from the first section to the total
  last_line: Text = "No grouping sells more.",
  warnings: Text = "",
}

pub fn expect_report(options: Str, input: Str, report: Report) {
  stdout = "Tolerance: {report.tolerances} (CIEDE2000, {report.light})\n"
    + "Smallest lot: {report.min_lot} yd\n"
    + (report.standard.map(standard => "Standard: {standard}\n") else "")
    + "\n{report.body}\n{report.last_line}\n"
  expect shadelots("- {options}", input) == CommandResult { stdout, stderr: report.warnings }
}

pub fn refusal(exit_code: u8, message: Str) -> CommandResult {
  CommandResult { exit_code, stderr: "shadelots: {message}\n" }
}

test "a dye run is sorted, from a file or from standard input" with scenarios {
  expected = """
    Tolerance: 1.00 between rolls, 1.00 within a roll (CIEDE2000, D65/10°)
    Smallest lot: 100.00 yd

    Lot 1: 2 rolls, 110.00 yd, worst match 0.80 between A and B
      A  60.00 yd  L*  50.20  a*   0.00  b*   0.00
      B  50.00 yd  L*  50.80  a*   0.00  b*   0.00

    Left over: 1 roll, 70.00 yd
      C  70.00 yd  L*  60.00  a*   0.00  b*   0.00

    Sellable   110.00 yd  in 2 rolls
    Left over   70.00 yd  in 1 roll
    Held back    0.00 yd  in 0 rolls
    Total      180.00 yd  in 3 rolls
    No grouping sells more.

    """
  with_tool(() => {
    expect run_command("grays.csv --tolerance 1 --min-lot 100")
      == CommandResult { stdout: expected }
    expect run_command("- -t 1 -m 100", input: grays) == CommandResult { stdout: expected }
  })
}

test "input that's wrong or missing is refused" with scenarios {
  with_tool(() => {
    expect run_command("- -t 1 -m 100", input: grays + "\nD,0,1,1,1")
      == refusal(1, "yards: must be more than 0, on line 6")
    expect run_command("x -t 1 -m 100") == refusal(2, `"x": no such file or folder`)
    scenarios.write_file("latin1.csv", concat([grays, [0xe9]]))
    expect run_command("latin1.csv -t 1 -m 100") == refusal(1, "the input isn't UTF-8")
  })
}

test "a wrong cube root stops the run" with scenarios {
  with_tool(() => {
    Libm.cbrt.answer_next([0.0, 0.6, 0.0])
    expect run_command("- -t 1 -m 100", input: "roll,yards,X,Y,Z\nA,60,0,12.5,0")
      == refusal(4, "the C library gave 0.6 as the cube root of 0.125, so nothing was sorted")
  })
}

test "a reader that goes away ends the tool with 141" with scenarios {
  with_tool(() => {
    process = start_command("grays.csv -t 1 -m 100")
    process.close_output()
    expect process.wait_for_exit(1m) == 141
  })
}

test "a wrong cube root of the standard stops the run too" with scenarios {
  with_tool(() => {
    Libm.cbrt.answer_next([0.0, 0.5, 0.0])
    Libm.cbrt.answer_next([0.0, 0.9, 0.0])
    expect run_command("- -t 1 -m 100 --standard 0,100,0", input: "roll,yards,X,Y,Z\nA,60,0,12.5,0")
      == refusal(4, "the C library gave 0.9 as the cube root of 1, so nothing was sorted")
  })
}

// One roll of 120 yd, whose swatches differ by 2.07, with a name for each of its rows.
fn uneven_roll(first: Str, second: Str) -> Text {
  "roll,yards,X,Y,Z\n{first},120,4.099,4.106,8.959\n{second},120,4.695,4.713,10.873\n"
}

test "a pasted hyphen or a blank Braille cell doesn't make another roll" with scenarios {
  input = uneven_roll("N-1", "N\u{2011}1") + "N\u{2010}1\u{2800},120,4.099,4.106,8.959\n"
  expected = """
    Tolerance: 1.00 between rolls, 1.00 within a roll (CIEDE2000, D65/10°)
    Smallest lot: 100.00 yd

    Held back: 1 roll, 120.00 yd
      N-1  120.00 yd  its swatches 1 and 2 differ by 2.07

    Sellable     0.00 yd  in 0 rolls
    Left over    0.00 yd  in 0 rolls
    Held back  120.00 yd  in 1 roll
    Total      120.00 yd  in 1 roll
    No grouping sells more.

    """
  with_tool(() => {
    expect run_command("- -t 1.00 -m 100.00", input) == CommandResult { stdout: expected }
  })
}

test "a name that's typed two ways is refused" with scenarios {
  mixed = """
    roll,yards,X,Y,Z
    N-007,120,4.099,4.106,8.959
    N-8,60,4.099,4.106,8.959
    N \u{2013} 7,120,4.695,4.713,10.873

    """
  (input, message) = each(
    (uneven_roll("N1", "N 1"), "roll N1 is also spelled N 1, on line 3"),
    (uneven_roll("007", "7"), "roll 007 is also spelled 7, on line 3"),
    (mixed, "roll N-007 is also spelled N \u{2013} 7, on line 4"),
  )
  with_tool(() => {
    expect run_command("- -t 1 -m 100", input) == refusal(1, message)
  })
}

test "names that are only alike are different rolls" with scenarios {
  others = ["11 2", "N1", "N-1", "N10", "N11", "N101", "Total 2", "Summer", "Ж"]
  input = "roll,yards,X,Y,Z\n1 12,50.00,4.102,4.108,8.951\n"
    + others.map(name => "{name},50.00,4.099,4.106,8.959\n").join("")
  expected = """
    Tolerance: 1.00 between rolls, 1.00 within a roll (CIEDE2000, D65/10°)
    Smallest lot: 100.00 yd

    Lot 1: 10 rolls, 500.00 yd, worst match 0.04 between 1 12 and 11 2
      1 12     50.00 yd  L*  24.03  a*   3.01  b* -18.38
      11 2     50.00 yd  L*  24.02  a*   2.99  b* -18.42
      N1       50.00 yd  L*  24.02  a*   2.99  b* -18.42
      N-1      50.00 yd  L*  24.02  a*   2.99  b* -18.42
      N10      50.00 yd  L*  24.02  a*   2.99  b* -18.42
      N11      50.00 yd  L*  24.02  a*   2.99  b* -18.42
      N101     50.00 yd  L*  24.02  a*   2.99  b* -18.42
      Total 2  50.00 yd  L*  24.02  a*   2.99  b* -18.42
      Summer   50.00 yd  L*  24.02  a*   2.99  b* -18.42
      Ж        50.00 yd  L*  24.02  a*   2.99  b* -18.42

    Sellable   500.00 yd  in 10 rolls
    Left over    0.00 yd  in 0 rolls
    Held back    0.00 yd  in 0 rolls
    Total      500.00 yd  in 10 rolls
    No grouping sells more.

    """
  with_tool(() => {
    expect run_command("- -t 1.00 -m 100.00", input) == CommandResult { stdout: expected }
  })
}

test "a ditto mark isn't sold as a roll" with scenarios {
  with_tool(() => {
    expect run_command("- -t 1 -m 100", input: uneven_roll("N1", `""""`))
      == refusal(1, `the roll name " has no letter or digit, on line 3`)
  })
}

test "nor is a row of totals" with scenarios {
  summed = """
    roll,yards,X,Y,Z
    N1,60,4.099,4.106,8.959
    N2,60,4.102,4.108,8.951
    TOTAL:,120,4.1,4.107,8.955

    """
  with_tool(() => {
    expect run_command("- -t 1 -m 100", input: uneven_roll("N-1", "Total"))
      == refusal(1, "Total is a total or an average, not a roll, on line 3")
    expect run_command("- -t 1 -m 200", input: summed)
      == refusal(1, "TOTAL: is a total or an average, not a roll, on line 4")
  })
}

test "two lots that sell every roll are chosen over one longer lot" with scenarios {
  shades = [
    (3, "17.463,18.419,19.764", "50.00"),
    (12, "18.106,19.097,20.491", "50.80"),
    (11, "18.764,19.791,21.236", "51.60"),
    (3, "19.438,20.502,21.999", "52.40"),
  ]
  var input = "roll,yards,X,Y,Z\n", rows = List<Text>()
  for (count, reading, lightness) in shades {
    for _ in 0..count {
      name = "G{rows.size + 1}"
      input.add("{name},100.00,{reading}\n")
      rows.push("  {name.pad_end(3)}  100.00 yd  L*  {lightness}  a*   0.00  b*   0.00")
    }
  }

  (darker, lighter) = (rows[..15].join("\n"), rows[15..].join("\n"))
  expected = """
    Tolerance: 1.00 between rolls, 1.00 within a roll (CIEDE2000, D65/10°)
    Smallest lot: 1,400.00 yd

    Lot 1: 15 rolls, 1,500.00 yd, worst match 0.80 between G1 and G4
    {darker}

    Lot 2: 14 rolls, 1,400.00 yd, worst match 0.80 between G16 and G27
    {lighter}

    Sellable   2,900.00 yd  in 29 rolls
    Left over      0.00 yd  in 0 rolls
    Held back      0.00 yd  in 0 rolls
    Total      2,900.00 yd  in 29 rolls
    No grouping sells more.

    """
  with_tool(() => {
    expect run_command("- -t 1.00 -m 1400.00", input) == CommandResult { stdout: expected }
  })
}
