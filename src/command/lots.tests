// The lots that the command makes, where the choice of grouping is the point.
import server/scenarios
import ../main { Report, expect_report }

with scenarios

test "two lots that sell every roll are chosen over one longer lot" {
  shades = [
    (3, "17.463,18.419,19.764", "50.00"),
    (12, "18.106,19.097,20.491", "50.80"),
    (11, "18.764,19.791,21.236", "51.60"),
    (3, "19.438,20.502,21.999", "52.40"),
  ]
  var input = "roll,yards,X,Y,Z\n", rows = List<Text>()
  for (count, reading, lightness) in shades {
    for _ in 0..count {
      name = "G{rows.size + 1}"
      input.add("{name},100.00,{reading}\n")
      rows.push("  {name.pad_end(3)}  100.00 yd  L*  {lightness}  a*   0.00  b*   0.00")
    }
  }

  (darker, lighter) = (rows[..15].join("\n"), rows[15..].join("\n"))
  expect_report("-t 1.00 -m 1400.00", input, Report {
    min_lot: "1,400.00",
    body: """
      Lot 1: 15 rolls, 1,500.00 yd, worst match 0.80 between G1 and G4
      {darker}

      Lot 2: 14 rolls, 1,400.00 yd, worst match 0.80 between G16 and G27
      {lighter}

      Sellable   2,900.00 yd  in 29 rolls
      Left over      0.00 yd  in 0 rolls
      Held back      0.00 yd  in 0 rolls
      Total      2,900.00 yd  in 29 rolls
      """,
  })
}
