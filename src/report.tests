import ./cielab { Lab }
import ./helpers { gray }
import ./plan { Terms }

const terms = Terms { tolerance: 1.00, swatch_tolerance: 0.50, min_lot: 100 }

test "the report has the lots, the leftovers, the held rolls and the totals" {
  rolls = [
    gray("A", 60, [49.5, 49.7]),
    gray("Bolt", 1200, [55.0]),
    gray("C", 30.5, [50.0]),
    gray("D", 80, [50.0, 49.5, 50.25]),
    gray("E", 20, [40.0]),
    gray("F", 9.75, [50.5]),
  ]
  expect text(sorter.sort_rolls(rolls, terms), :d65_10) == """
    Tolerance: 1.00 between rolls, 0.50 within a roll (CIEDE2000, D65/10°)
    Smallest lot: 100.00 yd

    Lot 1: 1 roll, 1,200.00 yd
      Bolt  1,200.00 yd  L*  55.00  a*   0.00  b*   0.00

    Lot 2: 3 rolls, 100.25 yd, worst match 1.00 between A and F
      A  60.00 yd  L*  49.60  a*   0.00  b*   0.00
      C  30.50 yd  L*  50.00  a*   0.00  b*   0.00
      F   9.75 yd  L*  50.50  a*   0.00  b*   0.00

    Left over: 1 roll, 20.00 yd
      E  20.00 yd  L*  40.00  a*   0.00  b*   0.00

    Held back: 1 roll, 80.00 yd
      D  80.00 yd  its swatches 2 and 3 differ by 0.75

    Sellable   1,300.25 yd  in 4 rolls
    Left over     20.00 yd  in 1 roll
    Held back     80.00 yd  in 1 roll
    Total      1,400.25 yd  in 6 rolls
    No grouping sells more.

    """
}

test "a grouping that may not be the best says so" {
  (units, shown) = each((1, "0.01"), (6_000, "60.00"), (123_456, "1,234.56"))
  sorted = Sorted {
    ..sorter.sort_rolls([gray("A", 60, [50.0])], terms),
    shortfall: Yards.units(units),
  }

  expect text(sorted, :a_2)
    .ends_with("This is the best grouping found. Another might sell up to {shown} yd more.\n")
}

test "the color beside a roll is its swatches' average" {
  swatches: List<Lab> = [Lab { l: 50.0, a: 10.0, b: -20.0 }, Lab { l: 50.2, a: 10.4, b: -20.6 }]
  expect average_color(Roll { name: "A", yards: 60, swatches }) == "L*  50.10  a*  10.20  b* -20.30"
}
