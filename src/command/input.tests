// What the command makes of a file's cells and readings.
import server/scenarios
import ../main { Report, expect_report, refusal, shadelots, with_header }

with scenarios

test "a spreadsheet's export is sorted, whatever the order of its columns and rows" {
  input = "\u{feff}z,Y,x,Where,YARDS,Roll\r\n"
    + "10.339, 4.415 ,4.403,head,60.5,N2\r\n"
    + "10.634, 4.579 ,4.564,head,70,N1\r\n"
    + ",,,,,\r\n"
    + "12.19, 5.457 ,5.424,head,40,N3\r\n"
    + "10.456, 4.48 ,4.467,head,,N2\r\n"
  expect_report("--tolerance 1 --min-lot 100", input, Report {
    body: """
      Lot 1: 2 rolls, 130.50 yd, worst match 0.37 between N2 and N1
        N2  60.50 yd  L*  25.10  a*   3.01  b* -21.00
        N1  70.00 yd  L*  25.50  a*   3.01  b* -21.00

      Left over: 1 roll, 40.00 yd
        N3  40.00 yd  L*  28.00  a*   3.01  b* -21.00

      Sellable   130.50 yd  in 2 rolls
      Left over   40.00 yd  in 1 roll
      Held back    0.00 yd  in 0 rolls
      Total      170.50 yd  in 3 rolls
      """,
  })
}

test "a quoted cell on one line may have commas and doubled quotes" {
  input = "roll,yards,X,Y,Z,note\n"
    + `N1,75,4.099,4.106,8.959,"60"" wide, vat 2"`
    + "\n"
    + `N2,80,4.102,4.108,8.951,""""`
    + "\n"
    + `N3,90,4.100,4.107,8.955,""""`
    + "\n"
    + "N4,60,4.101,4.107,8.953,vat 3\n"
  expect_report("-t 1 -m 100", input, Report {
    body: """
      Lot 1: 4 rolls, 305.00 yd, worst match 0.04 between N1 and N2
        N1  75.00 yd  L*  24.02  a*   2.99  b* -18.42
        N2  80.00 yd  L*  24.03  a*   3.01  b* -18.38
        N3  90.00 yd  L*  24.02  a*   2.99  b* -18.40
        N4  60.00 yd  L*  24.02  a*   3.01  b* -18.39

      Sellable   305.00 yd  in 4 rolls
      Left over    0.00 yd  in 0 rolls
      Held back    0.00 yd  in 0 rolls
      Total      305.00 yd  in 4 rolls
      """,
  })
}

test "ditto marks in notes are refused, and don't swallow the rows between them" {
  input = """
    roll,yards,X,Y,Z,note
    N1,75,4.099,4.106,8.959,vat 2
    N2,80,4.102,4.108,8.951,"
    N3,90,4.100,4.107,8.955,"
    N4,60,4.101,4.107,8.953,vat 3

    """
  expect shadelots("- -t 1 -m 100", input)
    == refusal(1, `a cell has a line break or isn't closed, on line 3 (a lone " can cause this)`)
}

test "a note of two lines is refused" {
  input = "note,roll,yards,X,Y,Z\r\n,N1,75,4.099,4.106,8.959\r\n,,,,,\r\n"
    + "\"torn,\r\nmended\",N2,80,4.102,4.108,8.951\r\n"
  expect shadelots("- -t 1 -m 100", input)
    == refusal(1, `a cell has a line break or isn't closed, on line 4 (a lone " can cause this)`)
}

test "a roll with two lengths is refused" {
  input = with_header("""
    N1,75,4.099,4.106,8.959
    N2,80,4.102,4.108,8.951
    N1,57,4.1,4.107,8.955
    """)
  expect shadelots("- -t 1 -m 100", input)
    == refusal(1, "roll N1 changes from 75.00 to 57.00 yards, on line 4")
}

test "failed readings are refused, and not sold as a lot" {
  input = with_header("""
    N1,75,4.099,4.106,8.959
    N2,80,0,0,0
    N3,90,0,0,0
    N4,60,4.101,4.107,8.953
    """)
  expect shadelots("- -t 1 -m 100", input)
    == refusal(1, "a swatch of roll N2 reads 0, 0, 0, which no cloth does, on line 3")
}

test "a failed reading is refused even among a roll's good ones" {
  input = "roll,yards,X,Y,Z\nN1,75,4.099,4.106,8.959\nN4,60,4.101,4.107,8.953\nN4,,0.000,0.0,0\n"
  expect shadelots("- -t 1 -m 100", input)
    == refusal(1, "a swatch of roll N4 reads 0, 0, 0, which no cloth does, on line 4")
}

test "a reading with one zero is taken" {
  expect_report("-t 1 -m 100", "roll,yards,X,Y,Z\nR1,120.00,20.5,10.2,0\n", Report {
    body: """
      Lot 1: 1 roll, 120.00 yd
        R1  120.00 yd  L*  38.20  a*  66.49  b*  65.86

      Sellable   120.00 yd  in 1 roll
      Left over    0.00 yd  in 0 rolls
      Held back    0.00 yd  in 0 rolls
      Total      120.00 yd  in 1 roll
      """,
  })
}
