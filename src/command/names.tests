// Which names in a file are one roll, which are two, and which are refused.
import server/scenarios
import ../main { Report, expect_report, refusal, shadelots, with_header }

with scenarios

// One roll of 120 yd, whose swatches differ by 2.07, with a name for each of its rows.
fn uneven_roll(first: Str, second: Str) -> Text {
  with_header("{first},120,4.099,4.106,8.959\n{second},120,4.695,4.713,10.873")
}

test "a pasted hyphen or a blank Braille cell doesn't make another roll" {
  input = uneven_roll("N-1", "N\u{2011}1") + "N\u{2010}1\u{2800},120,4.099,4.106,8.959\n"
  expect_report("-t 1.00 -m 100.00", input, Report {
    body: """
      Held back: 1 roll, 120.00 yd
        N-1  120.00 yd  its swatches 1 and 2 differ by 2.07

      Sellable     0.00 yd  in 0 rolls
      Left over    0.00 yd  in 0 rolls
      Held back  120.00 yd  in 1 roll
      Total      120.00 yd  in 1 roll
      """,
  })
}

test "names that are only alike are different rolls" {
  others = ["11 2", "N1", "N-1", "N10", "N11", "N101", "Total 2", "Summer", "Ж"]
  input = "roll,yards,X,Y,Z\n1 12,50.00,4.102,4.108,8.951\n"
    + others.map(name => "{name},50.00,4.099,4.106,8.959\n").join("")
  expect_report("-t 1.00 -m 100.00", input, Report {
    body: """
      Lot 1: 10 rolls, 500.00 yd, worst match 0.04 between 1 12 and 11 2
        1 12     50.00 yd  L*  24.03  a*   3.01  b* -18.38
        11 2     50.00 yd  L*  24.02  a*   2.99  b* -18.42
        N1       50.00 yd  L*  24.02  a*   2.99  b* -18.42
        N-1      50.00 yd  L*  24.02  a*   2.99  b* -18.42
        N10      50.00 yd  L*  24.02  a*   2.99  b* -18.42
        N11      50.00 yd  L*  24.02  a*   2.99  b* -18.42
        N101     50.00 yd  L*  24.02  a*   2.99  b* -18.42
        Total 2  50.00 yd  L*  24.02  a*   2.99  b* -18.42
        Summer   50.00 yd  L*  24.02  a*   2.99  b* -18.42
        Ж        50.00 yd  L*  24.02  a*   2.99  b* -18.42

      Sellable   500.00 yd  in 10 rolls
      Left over    0.00 yd  in 0 rolls
      Held back    0.00 yd  in 0 rolls
      Total      500.00 yd  in 10 rolls
      """,
  })
}

test "a name that's typed two ways is refused" {
  mixed = with_header("""
    N-007,120,4.099,4.106,8.959
    N-8,60,4.099,4.106,8.959
    N \u{2013} 7,120,4.695,4.713,10.873
    """)
  (input, message) = each(
    (uneven_roll("N1", "N 1"), "roll N1 is also spelled N 1, on line 3"),
    (uneven_roll("007", "7"), "roll 007 is also spelled 7, on line 3"),
    (mixed, "roll N-007 is also spelled N \u{2013} 7, on line 4"),
  )
  expect shadelots("- -t 1 -m 100", input) == refusal(1, message)
}

test "a ditto mark isn't sold as a roll" {
  expect shadelots("- -t 1 -m 100", input: uneven_roll("N1", `""""`))
    == refusal(1, `the roll name " has no letter or digit, on line 3`)
}

test "a row of totals isn't sold as a roll" {
  summed = with_header("""
    N1,60,4.099,4.106,8.959
    N2,60,4.102,4.108,8.951
    TOTAL:,120,4.1,4.107,8.955
    """)
  expect shadelots("- -t 1 -m 100", input: uneven_roll("N-1", "Total"))
    == refusal(1, "Total is a total or an average, not a roll, on line 3")
  expect shadelots("- -t 1 -m 200", input: summed)
    == refusal(1, "TOTAL: is a total or an average, not a roll, on line 4")
}
