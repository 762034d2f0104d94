// The lots that the command makes, where the choice of grouping is the point.
import server/scenarios
import ../main { Report, expect_report, with_header }

with scenarios

test "two lots that sell every roll are chosen over one longer lot" {
  shades = [
    (3, "17.463,18.419,19.764", "50.00"),
    (12, "18.106,19.097,20.491", "50.80"),
    (11, "18.764,19.791,21.236", "51.60"),
    (3, "19.438,20.502,21.999", "52.40"),
  ]
  var input = "roll,yards,X,Y,Z\n", rows = List<Text>()
  for (count, reading, lightness) in shades {
    for _ in 0..count {
      name = "G{rows.size + 1}"
      input.add("{name},100.00,{reading}\n")
      rows.push("  {name.pad_end(3)}  100.00 yd  L*  {lightness}  a*   0.00  b*   0.00")
    }
  }

  (darker, lighter) = (rows[..15].join("\n"), rows[15..].join("\n"))
  expect_report("-t 1.00 -m 1400.00", input, Report {
    min_lot: "1,400.00",
    body: """
      Lot 1: 15 rolls, 1,500.00 yd, worst match 0.80 between G1 and G4
      {darker}

      Lot 2: 14 rolls, 1,400.00 yd, worst match 0.80 between G16 and G27
      {lighter}

      Sellable   2,900.00 yd  in 29 rolls
      Left over      0.00 yd  in 0 rolls
      Held back      0.00 yd  in 0 rolls
      Total      2,900.00 yd  in 29 rolls
      """,
  })
}

test "a family of 17 rolls that leaves one over says how much more might be sold" {
  // Each roll matches only its neighbors, and G9 is the shortest.
  input = with_header("""
    G1,80.00,12.859,13.563,14.554
    G2,79.00,13.384,14.117,15.148
    G3,78.00,13.923,14.685,15.758
    G4,77.00,14.476,15.269,16.384
    G5,76.00,15.044,15.867,17.026
    G6,75.00,15.626,16.482,17.685
    G7,74.00,16.223,17.111,18.361
    G8,73.00,16.836,17.757,19.054
    G9,51.25,17.463,18.419,19.764
    G10,71.00,18.106,19.097,20.491
    G11,70.00,18.764,19.791,21.236
    G12,69.00,19.438,20.502,21.999
    G13,68.00,20.128,21.23,22.78
    G14,67.00,20.834,21.975,23.58
    G15,66.00,21.557,22.737,24.397
    G16,65.00,22.296,23.516,25.234
    G17,64.00,23.052,24.313,26.089
    """)
  expect_report("-t 1.00 -m 100.00", input, Report {
    body: """
      Lot 1: 2 rolls, 159.00 yd, worst match 0.75 between G1 and G2
        G1  80.00 yd  L*  43.60  a*   0.00  b*   0.00
        G2  79.00 yd  L*  44.40  a*   0.00  b*   0.00

      Lot 2: 2 rolls, 155.00 yd, worst match 0.77 between G3 and G4
        G3  78.00 yd  L*  45.20  a*   0.00  b*   0.00
        G4  77.00 yd  L*  46.00  a*   0.00  b*   0.00

      Lot 3: 2 rolls, 151.00 yd, worst match 0.79 between G5 and G6
        G5  76.00 yd  L*  46.80  a*   0.00  b*   0.00
        G6  75.00 yd  L*  47.60  a*   0.00  b*   0.00

      Lot 4: 2 rolls, 147.00 yd, worst match 0.80 between G7 and G8
        G7  74.00 yd  L*  48.40  a*   0.00  b*   0.00
        G8  73.00 yd  L*  49.20  a*   0.00  b*   0.00

      Lot 5: 2 rolls, 141.00 yd, worst match 0.80 between G10 and G11
        G10  71.00 yd  L*  50.80  a*   0.00  b*   0.00
        G11  70.00 yd  L*  51.60  a*   0.00  b*   0.00

      Lot 6: 2 rolls, 137.00 yd, worst match 0.79 between G12 and G13
        G12  69.00 yd  L*  52.40  a*   0.00  b*   0.00
        G13  68.00 yd  L*  53.20  a*   0.00  b*   0.00

      Lot 7: 2 rolls, 133.00 yd, worst match 0.77 between G14 and G15
        G14  67.00 yd  L*  54.00  a*   0.00  b*   0.00
        G15  66.00 yd  L*  54.80  a*   0.00  b*   0.00

      Lot 8: 2 rolls, 129.00 yd, worst match 0.75 between G16 and G17
        G16  65.00 yd  L*  55.60  a*   0.00  b*   0.00
        G17  64.00 yd  L*  56.40  a*   0.00  b*   0.00

      Left over: 1 roll, 51.25 yd
        G9  51.25 yd  L*  50.00  a*   0.00  b*   0.00

      Sellable   1,152.00 yd  in 16 rolls
      Left over     51.25 yd  in 1 roll
      Held back      0.00 yd  in 0 rolls
      Total      1,203.25 yd  in 17 rolls
      """,
    last_line: "This is the best grouping found. Another might sell up to 51.25 yd more.",
  })
}
