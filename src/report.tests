import ./helpers { gray, gray_standard }

const terms = Terms { tolerance: 1.00, swatch_tolerance: 0.50, min_lot: 100 }

test "the report has the lots, the leftovers, the held rolls and the totals" {
  rolls = [
    gray("A", 60, [49.5, 49.7]),
    gray("Bolt", 1200, [55.0]),
    gray("C", 30.5, [50.0]),
    gray("D", 80, [50.0, 49.5, 50.25]),
    gray("E", 20, [40.0]),
    gray("F", 9.75, [50.5]),
  ]
  expect text(sorter.sort_rolls(rolls, terms), :d65_10) == """
    Tolerance: 1.00 between rolls, 0.50 within a roll (CIEDE2000, D65/10°)
    Smallest lot: 100.00 yd

    Lot 1: 1 roll, 1,200.00 yd
      Bolt  1,200.00 yd  L*  55.00  a*   0.00  b*   0.00

    Lot 2: 3 rolls, 100.25 yd, worst match 1.00 between A and F
      A  60.00 yd  L*  49.60  a*   0.00  b*   0.00
      C  30.50 yd  L*  50.00  a*   0.00  b*   0.00
      F   9.75 yd  L*  50.50  a*   0.00  b*   0.00

    Left over: 1 roll, 20.00 yd
      E  20.00 yd  L*  40.00  a*   0.00  b*   0.00

    Held back: 1 roll, 80.00 yd
      D  80.00 yd  its swatches 2 and 3 differ by 0.75

    Sellable   1,300.25 yd  in 4 rolls
    Left over     20.00 yd  in 1 roll
    Held back     80.00 yd  in 1 roll
    Total      1,400.25 yd  in 6 rolls
    No grouping sells more.

    """
}

test "a grouping that may not be the best says so" {
  (units, shown) = each((1, "0.01"), (6_000, "60.00"), (123_456, "1,234.56"))
  sorted = Sorted {
    ..sorter.sort_rolls([gray("A", 60, [50.0])], terms),
    shortfall: Yards.units(units),
  }

  expect text(sorted, :a_2)
    .ends_with("This is the best grouping found. Another might sell up to {shown} yd more.\n")
}

test "the color beside a roll is its swatches' average" {
  swatches: List<Lab> = [Lab { l: 50.0, a: 10.0, b: -20.0 }, Lab { l: 50.2, a: 10.4, b: -20.6 }]
  expect average_color(Roll { name: "A", yards: 60, swatches }) == "L*  50.10  a*  10.20  b* -20.30"
}

test "with a standard, it has the off-shade rolls and each roll's distance too" {
  rolls = [
    gray("A", 60, [49.75]),
    gray("Bolt", 1200, [50.75, 51.0]),
    gray("C", 40, [50.25, 50.5]),
    gray("D", 80, [50.0, 49.25]),
    gray("E", 20, [49.25]),
    gray("F", 9.75, [50.0, 49.0]),
    gray("G", 5, [50.0]),
  ]
  sorted = sorter.sort_rolls(rolls, Terms { ..terms, standard: gray_standard(50.0, 0.75) })
  expect text(sorted, :d65_10) == """
    Tolerance: 1.00 between rolls, 0.50 within a roll (CIEDE2000, D65/10°)
    Smallest lot: 100.00 yd
    Standard: L*  50.00  a*   0.00  b*   0.00, tolerance 0.75

    Lot 1: 3 rolls, 105.00 yd, worst match 0.75 between A and C, up to 0.50 from the standard
      A  60.00 yd  L*  49.75  a*   0.00  b*   0.00  0.25 from the standard
      C  40.00 yd  L*  50.38  a*   0.00  b*   0.00  0.50 from the standard
      G   5.00 yd  L*  50.00  a*   0.00  b*   0.00  0.00 from the standard

    Left over: 1 roll, 20.00 yd
      E  20.00 yd  L*  49.25  a*   0.00  b*   0.00  0.75 from the standard

    Off shade: 1 roll, 1,200.00 yd
      Bolt  1,200.00 yd  its swatch 2 is 1.00 from the standard: 1.00 lighter

    Held back: 2 rolls, 89.75 yd
      D  80.00 yd  its swatches 1 and 2 differ by 0.75
      F   9.75 yd  its swatches 1 and 2 differ by 1.00, and it's 1.00 from the standard

    Sellable     105.00 yd  in 3 rolls
    Left over     20.00 yd  in 1 roll
    Off shade  1,200.00 yd  in 1 roll
    Held back     89.75 yd  in 2 rolls
    Total      1,414.75 yd  in 7 rolls
    No grouping sells more.

    """
}

test "a direction is rounded after it's subtracted, and left out if that gives 0.00" {
  approved = Lab { l: 50.004, a: -3.0, b: 0.0 }
  (swatch, expected) = each(
    (Lab { l: 51.0, a: -2.0, b: 0.125 }, "1.00 lighter, 1.00 redder, 0.13 yellower"),
    (Lab { l: 40.0, a: -3.006, b: -0.125 }, "10.00 darker, 0.01 greener, 0.13 bluer"),
    (Lab { l: 49.996, a: -3.004, b: 0.014 }, "0.01 darker, 0.01 yellower"),
    (Lab { l: 50.006, a: -3.0, b: -0.004 }, ""),
  )
  expect directions(swatch, approved).join(", ") == expected
}

test "a distance follows two spaces, even if another row's color is wider" {
  colors = [Lab { l: 30.0, a: 70.0, b: -99.9 }, Lab { l: 30.0, a: 70.0, b: -100.1 }]
  rolls = colors.map(color => Roll { name: "A", yards: 60, swatches: [color] })
  standard = Standard { color: colors[0], tolerance: 1 }
  expect roll_table(color_rows(rolls, standard), Set()).contains("-99.90  0.00 from the standard\n")
}

test "a reserved roll's row says so, and one that's uneven or off shade keeps its reason" {
  rolls = [
    gray("A", 100, [50.0]),
    gray("B", 20, [50.25]),
    gray("C", 30, [51.0]),
    gray("D", 40, [49.0]),
    gray("E", 50, [50.0, 49.25]),
    gray("F", 60, [50.0, 49.0]),
  ]
  standard = gray_standard(50.0, 0.75)
  sorted = sorter.sort_rolls(rolls, Terms { ..terms, standard, reserved: Set.of(["A", "D", "E"]) })
  expect text(sorted, :d65_10) == """
    Tolerance: 1.00 between rolls, 0.50 within a roll (CIEDE2000, D65/10°)
    Smallest lot: 100.00 yd
    Standard: L*  50.00  a*   0.00  b*   0.00, tolerance 0.75

    Left over: 2 rolls, 120.00 yd
      A  100.00 yd  L*  50.00  a*   0.00  b*   0.00  0.00 from the standard  reserved
      B   20.00 yd  L*  50.25  a*   0.00  b*   0.00  0.25 from the standard

    Off shade: 2 rolls, 70.00 yd
      C  30.00 yd  its swatch 1 is 1.00 from the standard: 1.00 lighter
      D  40.00 yd  its swatch 1 is 1.00 from the standard: 1.00 darker  reserved

    Held back: 2 rolls, 110.00 yd
      E  50.00 yd  its swatches 1 and 2 differ by 0.75  reserved
      F  60.00 yd  its swatches 1 and 2 differ by 1.00, and it's 1.00 from the standard

    Sellable     0.00 yd  in 0 rolls
    Left over  120.00 yd  in 2 rolls
    Off shade   70.00 yd  in 2 rolls
    Held back  110.00 yd  in 2 rolls
    Total      300.00 yd  in 6 rolls
    No grouping sells more.

    """
}
