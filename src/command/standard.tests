// Sorting against the buyer's standard.
import server/scenarios
import ../main { Report, expect_report, with_header }

with scenarios

test "with a standard, each roll is in one of four places" {
  // N5 and N6 are both uneven, but only N5 is too far from the standard as well.
  options = "-t 1.00 -m 150.00 --standard 4.403,4.415,10.339 --standard-tolerance 1.50"
  input = with_header("""
    N1,75.00,4.6,4.612,10.728
    N1,75.00,4.662,4.679,10.883
    N2,106.00,4.687,4.713,10.838
    N3,60.00,3.981,3.978,9.48
    N4,92.50,3.499,3.488,8.604
    N4,92.50,3.421,3.406,8.421
    N5,84.50,4.403,4.415,10.339
    N5,84.50,5.279,5.31,11.931
    N6,70.00,4.124,4.131,9.823
    N6,70.00,4.695,4.713,10.873
    N7,160.00,4.656,4.815,11.594
    """)
  expect_report(options, input, Report {
    min_lot: "150.00",
    standard: "L*  25.00  a*   3.00  b* -21.00, tolerance 1.50",
    body: """
      Lot 1: 2 rolls, 181.00 yd, worst match 0.27 between N1 and N2, up to 0.67 from the standard
        N1   75.00 yd  L*  25.70  a*   3.03  b* -21.15  0.60 from the standard
        N2  106.00 yd  L*  25.90  a*   2.90  b* -20.90  0.67 from the standard

      Left over: 1 roll, 60.00 yd
        N3  60.00 yd  L*  23.60  a*   3.10  b* -20.80  1.04 from the standard

      Off shade: 2 rolls, 252.50 yd
        N4   92.50 yd  its swatch 2 is 2.45 from the standard: 3.40 darker, 0.14 redder, 0.20 yellower
        N7  160.00 yd  its swatch 1 is 2.55 from the standard: 1.20 lighter, 1.80 greener, 1.50 bluer

      Held back: 2 rolls, 154.50 yd
        N5  84.50 yd  its swatches 1 and 2 differ by 1.93, and it's 1.93 from the standard
        N6  70.00 yd  its swatches 1 and 2 differ by 1.32

      Sellable   181.00 yd  in 2 rolls
      Left over   60.00 yd  in 1 roll
      Off shade  252.50 yd  in 2 rolls
      Held back  154.50 yd  in 2 rolls
      Total      648.00 yd  in 7 rolls
      """,
  })
}

test "the standard's limit is the tolerance unless given, and lots are made of what's left" {
  // A and B would make a longer lot, if A weren't off shade.
  input = with_header("""
    A,120.00,5.033,5.058,11.487
    B,80.00,4.695,4.713,10.873
    C,75.00,4.372,4.383,10.281
    """)
  expect_report("-t 1.00 -m 150.00 --standard 4.403,4.415,10.339", input, Report {
    min_lot: "150.00",
    standard: "L*  25.00  a*   3.00  b* -21.00, tolerance 1.00",
    body: """
      Lot 1: 2 rolls, 155.00 yd, worst match 0.74 between B and C, up to 0.67 from the standard
        B  80.00 yd  L*  25.90  a*   3.00  b* -21.00  0.67 from the standard
        C  75.00 yd  L*  24.90  a*   3.01  b* -21.00  0.08 from the standard

      Off shade: 1 roll, 120.00 yd
        A  120.00 yd  its swatch 1 is 1.41 from the standard: 1.90 lighter

      Sellable   155.00 yd  in 2 rolls
      Left over    0.00 yd  in 0 rolls
      Off shade  120.00 yd  in 1 roll
      Held back    0.00 yd  in 0 rolls
      Total      275.00 yd  in 3 rolls
      """,
  })
}

test "a distance from the standard that equals the limit is within it" {
  // E1 is at the limit. E2's last two swatches tie, just beyond it.
  options = "-t 1.00 -m 100.00 --standard 4.403,4.415,10.339 --standard-tolerance 0.51"
  input = with_header("""
    E1,110.00,4.622,4.639,10.741
    E2,110.00,4.499,4.513,10.515
    E2,110.00,4.627,4.644,10.75
    E2,110.00,4.627,4.644,10.75
    E3,50.00,4.403,4.415,10.339
    """)
  expect_report(options, input, Report {
    standard: "L*  25.00  a*   3.00  b* -21.00, tolerance 0.51",
    body: """
      Lot 1: 2 rolls, 160.00 yd, worst match 0.51 between E1 and E3, up to 0.51 from the standard
        E1  110.00 yd  L*  25.68  a*   3.00  b* -21.00  0.51 from the standard
        E3   50.00 yd  L*  25.00  a*   3.00  b* -21.00  0.00 from the standard

      Off shade: 1 roll, 110.00 yd
        E2  110.00 yd  its swatch 2 is 0.52 from the standard: 0.70 lighter, 0.01 greener

      Sellable   160.00 yd  in 2 rolls
      Left over    0.00 yd  in 0 rolls
      Off shade  110.00 yd  in 1 roll
      Held back    0.00 yd  in 0 rolls
      Total      270.00 yd  in 3 rolls
      """,
  })
}

test "the standard is read under the rolls' light, and all of them may be off shade" {
  options = "-t 1.00 -m 100.00 --illuminant f11-10 --standard 32.718,30.403,12.961"
  input = with_header("""
    K1,600.00,32.718,30.403,11.828
    K1,600.00,32.842,30.52,11.756
    K2,550.00,32.996,30.637,11.873
    """)
  expect_report(options, input, Report {
    light: "F11/10°",
    standard: "L*  62.00  a*   4.00  b*  18.00, tolerance 1.00",
    body: """
      Off shade: 2 rolls, 1,150.00 yd
        K1  600.00 yd  its swatch 2 is 2.13 from the standard: 0.10 lighter, 3.90 yellower
        K2  550.00 yd  its swatch 1 is 2.01 from the standard: 0.20 lighter, 0.10 redder, 3.70 yellower

      Sellable       0.00 yd  in 0 rolls
      Left over      0.00 yd  in 0 rolls
      Off shade  1,150.00 yd  in 2 rolls
      Held back      0.00 yd  in 0 rolls
      Total      1,150.00 yd  in 2 rolls
      """,
  })
}

test "a swatch may be off by too little to say which way" {
  options = "-t 1.00 -m 100.00 --standard 80,84,90 --standard-tolerance 0.00"
  input = with_header("""
    W1,100.00,80.0,84.0,90.0
    W2,100.00,80.0,84.0,90.001
    """)
  expect_report(options, input, Report {
    standard: "L*  93.45  a*   0.71  b*   0.09, tolerance 0.00",
    body: """
      Lot 1: 1 roll, 100.00 yd, up to 0.00 from the standard
        W1  100.00 yd  L*  93.45  a*   0.71  b*   0.09  0.00 from the standard

      Off shade: 1 roll, 100.00 yd
        W2  100.00 yd  its swatch 1 is 0.01 from the standard

      Sellable   100.00 yd  in 1 roll
      Left over    0.00 yd  in 0 rolls
      Off shade  100.00 yd  in 1 roll
      Held back    0.00 yd  in 0 rolls
      Total      200.00 yd  in 2 rolls
      """,
  })
}
