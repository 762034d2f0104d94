// Keeping rolls out of the lots with --reserve.
import server/scenarios
import ../main { Report, expect_report, grays, refusal, shadelots, with_header }

with scenarios

test "the lots are the best grouping of the rolls that aren't reserved" {
  // If N1 were for sale, N3 would go with N4 and N5. Without N1, N2 needs it.
  input = with_header("""
    N1,90.00,4.094,4.1,9.767
    N1,90.00,4.111,4.116,9.779
    N2,125.00,4.216,4.224,9.993
    N2,125.00,4.233,4.24,10.005
    N3,100.00,4.435,4.448,10.398
    N3,100.00,4.453,4.464,10.41
    N4,110.00,4.662,4.679,10.813
    N4,110.00,4.68,4.696,10.825
    N5,95.50,4.761,4.78,10.994
    N5,95.50,4.78,4.798,11.007
    """)
  expect_report("-t 1.00 -m 200.00 --reserve N1", input, Report {
    min_lot: "200.00",
    body: """
      Lot 1: 2 rolls, 225.00 yd, worst match 0.55 between N2 and N3
        N2  125.00 yd  L*  24.42  a*   3.02  b* -20.98
        N3  100.00 yd  L*  25.13  a*   3.01  b* -20.98

      Lot 2: 2 rolls, 205.50 yd, worst match 0.27 between N4 and N5
        N4  110.00 yd  L*  25.83  a*   3.02  b* -20.97
        N5   95.50 yd  L*  26.12  a*   3.02  b* -20.98

      Left over: 1 roll, 90.00 yd
        N1  90.00 yd  L*  24.03  a*   3.01  b* -20.98  reserved

      Sellable   430.50 yd  in 4 rolls
      Left over   90.00 yd  in 1 roll
      Held back    0.00 yd  in 0 rolls
      Total      520.50 yd  in 5 rolls
      """,
  })
}

test "a reserved roll doesn't count toward a lot" {
  input = with_header("""
    N1,80.00,4.403,4.415,10.339
    N2,70.00,4.467,4.48,10.456
    N3,60.00,4.564,4.579,10.634
    """)
  expect_report("-t 1.00 -m 200.00 --reserve N2", input, Report {
    min_lot: "200.00",
    body: """
      Left over: 3 rolls, 210.00 yd
        N1  80.00 yd  L*  25.00  a*   3.00  b* -21.00
        N2  70.00 yd  L*  25.20  a*   3.01  b* -21.00  reserved
        N3  60.00 yd  L*  25.50  a*   3.01  b* -21.00

      Sellable     0.00 yd  in 0 rolls
      Left over  210.00 yd  in 3 rolls
      Held back    0.00 yd  in 0 rolls
      Total      210.00 yd  in 3 rolls
      """,
  })
}

test "reserved rolls are left over in file order, and once each" {
  input = with_header("""
    N1,250.00,4.403,4.415,10.339
    N2,120.00,4.467,4.48,10.456
    N3,45.00,5.796,5.838,12.852
    N4,80.00,4.564,4.579,10.634
    N5,62.25,4.499,4.513,10.515
    """)
  expect_report("-t 1.00 -m 200.00 --reserve N5 --reserve N1 --reserve N5", input, Report {
    min_lot: "200.00",
    body: """
      Lot 1: 2 rolls, 200.00 yd, worst match 0.23 between N2 and N4
        N2  120.00 yd  L*  25.20  a*   3.01  b* -21.00
        N4   80.00 yd  L*  25.50  a*   3.01  b* -21.00

      Left over: 3 rolls, 357.25 yd
        N1  250.00 yd  L*  25.00  a*   3.00  b* -21.00  reserved
        N3   45.00 yd  L*  29.00  a*   3.00  b* -21.00
        N5   62.25 yd  L*  25.30  a*   3.00  b* -21.00  reserved

      Sellable   200.00 yd  in 2 rolls
      Left over  357.25 yd  in 3 rolls
      Held back    0.00 yd  in 0 rolls
      Total      557.25 yd  in 5 rolls
      """,
  })
}

test "every roll may be reserved" {
  input = with_header("""
    N1,80.00,4.403,4.415,10.339
    N2,70.00,4.467,4.48,10.456
    """)
  expect_report("-t 1.00 -m 0.00 --reserve N2 --reserve N1", input, Report {
    min_lot: "0.00",
    body: """
      Left over: 2 rolls, 150.00 yd
        N1  80.00 yd  L*  25.00  a*   3.00  b* -21.00  reserved
        N2  70.00 yd  L*  25.20  a*   3.01  b* -21.00  reserved

      Sellable     0.00 yd  in 0 rolls
      Left over  150.00 yd  in 2 rolls
      Held back    0.00 yd  in 0 rolls
      Total      150.00 yd  in 2 rolls
      """,
  })
}

test "a reserved roll's mark follows its distance from the standard" {
  options = "-t 1.00 -m 200.00 --standard 4.403,4.415,10.339 --standard-tolerance 1.50 --reserve N2"
  input = with_header("""
    N1,110.00,4.403,4.415,10.339
    N1,110.00,4.437,4.448,10.381
    N2,75.00,4.499,4.513,10.515
    N2,75.00,4.517,4.53,10.528
    N3,100.00,4.278,4.288,10.108
    N3,100.00,4.311,4.319,10.148
    N4,92.50,3.438,3.433,8.531
    N4,92.50,3.413,3.406,8.465
    N5,84.50,4.124,4.131,9.823
    N5,84.50,4.697,4.713,10.856
    N6,50.00,4.964,4.988,11.363
    """)
  expect_report(options, input, Report {
    min_lot: "200.00",
    standard: "L*  25.00  a*   3.00  b* -21.00, tolerance 1.50",
    body: """
      Lot 1: 2 rolls, 210.00 yd, worst match 0.37 between N1 and N3, up to 0.29 from the standard
        N1  110.00 yd  L*  25.05  a*   3.01  b* -20.98  0.09 from the standard
        N3  100.00 yd  L*  24.65  a*   3.02  b* -20.97  0.29 from the standard

      Left over: 2 rolls, 125.00 yd
        N2  75.00 yd  L*  25.33  a*   3.01  b* -20.97  0.27 from the standard  reserved
        N6  50.00 yd  L*  26.70  a*   3.00  b* -21.00  1.26 from the standard

      Off shade: 1 roll, 92.50 yd
        N4  92.50 yd  its swatch 2 is 2.44 from the standard: 3.40 darker, 0.01 redder, 0.06 yellower

      Held back: 1 roll, 84.50 yd
        N5  84.50 yd  its swatches 1 and 2 differ by 1.32

      Sellable   210.00 yd  in 2 rolls
      Left over  125.00 yd  in 2 rolls
      Off shade   92.50 yd  in 1 roll
      Held back   84.50 yd  in 1 roll
      Total      512.00 yd  in 6 rolls
      """,
  })
}

test "a reserved roll that's uneven or off shade is listed as that, with its reason" {
  options = "-t 1.00 -m 100.00 --standard 4.403,4.415,10.339 --reserve N2 --reserve N3 --reserve N4"
  input = with_header("""
    N1,120.00,4.467,4.48,10.456
    N2,80.00,3.658,3.656,8.949
    N3,70.00,4.403,4.415,10.339
    N3,70.00,5.068,5.094,11.55
    N4,90.00,4.531,4.546,10.574
    """)
  expect_report(options, input, Report {
    standard: "L*  25.00  a*   3.00  b* -21.00, tolerance 1.00",
    body: """
      Lot 1: 1 roll, 120.00 yd, up to 0.15 from the standard
        N1  120.00 yd  L*  25.20  a*   3.01  b* -21.00  0.15 from the standard

      Left over: 1 roll, 90.00 yd
        N4  90.00 yd  L*  25.40  a*   3.00  b* -21.00  0.30 from the standard  reserved

      Off shade: 1 roll, 80.00 yd
        N2  80.00 yd  its swatch 1 is 1.80 from the standard: 2.50 darker  reserved

      Held back: 1 roll, 70.00 yd
        N3  70.00 yd  its swatches 1 and 2 differ by 1.48, and it's 1.48 from the standard  reserved

      Sellable   120.00 yd  in 1 roll
      Left over   90.00 yd  in 1 roll
      Off shade   80.00 yd  in 1 roll
      Held back   70.00 yd  in 1 roll
      Total      360.00 yd  in 4 rolls
      """,
  })
}

test "a reserved name is taken whole, apart from what can't be seen" {
  options = "-t 1.00 -m 200.00 --reserve N1,N2 --reserve Vat\u{a0}4\u{200b}"
  input = with_header("""
    N1,110.00,4.403,4.415,10.339
    N2,100.00,4.499,4.513,10.515
    "N1,N2",70.00,4.435,4.448,10.398
    Vat 4,65.00,4.467,4.48,10.456
    """)
  expect_report(options, input, Report {
    min_lot: "200.00",
    body: """
      Lot 1: 2 rolls, 210.00 yd, worst match 0.23 between N1 and N2
        N1  110.00 yd  L*  25.00  a*   3.00  b* -21.00
        N2  100.00 yd  L*  25.30  a*   3.00  b* -21.00

      Left over: 2 rolls, 135.00 yd
        N1,N2  70.00 yd  L*  25.10  a*   3.00  b* -21.00  reserved
        Vat 4  65.00 yd  L*  25.20  a*   3.01  b* -21.00  reserved

      Sellable   210.00 yd  in 2 rolls
      Left over  135.00 yd  in 2 rolls
      Held back    0.00 yd  in 0 rolls
      Total      345.00 yd  in 4 rolls
      """,
  })
}

test "any hyphen reserves all of a roll's rows" {
  input = with_header("""
    N\u{2011}1,120,4.099,4.106,8.959
    N-2,110,4.099,4.106,8.959
    N-1,120,4.102,4.108,8.951
    """)
  expect_report("-t 1 -m 100 --reserve N\u{2010}1", input, Report {
    body: """
      Lot 1: 1 roll, 110.00 yd
        N-2  110.00 yd  L*  24.02  a*   2.99  b* -18.42

      Left over: 1 roll, 120.00 yd
        N\u{2011}1  120.00 yd  L*  24.02  a*   3.00  b* -18.40  reserved

      Sellable   110.00 yd  in 1 roll
      Left over  120.00 yd  in 1 roll
      Held back    0.00 yd  in 0 rolls
      Total      230.00 yd  in 2 rolls
      """,
  })
}

test "the first unknown name is refused, even if it's nearly a roll's" {
  input = with_header("""
    N1,80.00,4.403,4.415,10.339
    N2,70.00,4.467,4.48,10.456
    N3,60.00,4.564,4.579,10.634
    """)
  (options, shown) = each(
    ("--reserve N1 --reserve N9", "N9"),
    ("--reserve n2", "n2"),
    ("--reserve N9 --reserve N8 --reserve N1", "N9"),
    ("--reserve N２", "N２"),
    ("--reserve N1,N2", "N1,N2"),
    ("--reserve ''", ""),
    ("--reserve 'N\n1'", `N\x0a1`),
  )
  expect shadelots("- -t 1 -m 200 {options}", input)
    == refusal(2, "--reserve: no roll is named \"{shown}\"")
}

test "a mistake in the file is reported ahead of an unknown name" {
  expect shadelots("- -t 1 -m 100 --reserve Z --reserve ''", input: grays + "\nD,0,1,1,1")
    == refusal(1, "yards: must be more than 0, on line 6")
}
