// Writes a sorted dye run for people to read.
import unicode
import ./ciede2000 { DeltaE }
import ./cielab { Illuminant, Lab }
import ./plan { HeldRoll, Lot, OffShadeRoll, Plan, Terms }
import ./rolls { Roll, Yards, total_yards }
import ./sorter { Sorted }
import ./standard { Standard }

pub fn text(sorted: Sorted, white: Illuminant) -> Text {
  plan = sorted.plan
  terms = plan.terms
  var sections: List<Text> = [heading(terms, white)]
  for at, lot in plan.lots {
    rows = color_rows(lot.rolls, terms.standard)
    sections.push(section("Lot {at + 1}", rows, terms.reserved, lot_remarks(lot, terms.standard)))
  }

  unsold = [
    ("Left over", color_rows(plan.leftovers, terms.standard)),
    ("Off shade", off_shade_rows(plan.off_shade, terms.standard)),
    ("Held back", held_rows(plan.held, terms)),
  ]
  for (label, rows) in unsold {
    if not rows.is_empty() { sections.push(section(label, rows, terms.reserved)) }
  }

  sections.push(totals(plan) + verdict(sorted.shortfall))
  sections.join("\n")
}

fn heading(terms: Terms, white: Illuminant) -> Text {
  var lines = "Tolerance: {terms.tolerance} between rolls, {terms.swatch_tolerance} within a roll"
    + " (CIEDE2000, {white.title})\nSmallest lot: {yards_text(terms.min_lot)}\n"
  if terms.standard is some(standard) {
    lines.add("Standard: {color_text(standard.color)}, tolerance {standard.tolerance}\n")
  }

  lines
}

// A roll, and what its section says of it after its name and length.
data Row { roll: Roll, details: Text }

fn section(label: Str, rows: [Row], reserved: Set<Text>, remarks: Str = "") -> Text {
  "{label}: {amount(rows.map(row => row.roll))}{remarks}\n{roll_table(rows, reserved)}"
}

fn roll_table(rows: [Row], reserved: Set<Text>) -> Text {
  var cells = List<List<Text>>()
  for row in rows {
    mark = if reserved.has(row.roll.name) { "  reserved" } else { "" }
    cells.push([row.roll.name, yards_text(row.roll.yards), row.details + mark])
  }

  indented(unicode.format_table(cells, [:left, :right]))
}

fn lot_remarks(lot: Lot, standard: Standard?) -> Text {
  var remarks = ""
  if lot.worst_match is some(worst) {
    (first, second) = (lot.rolls[worst.first], lot.rolls[worst.second])
    remarks.add(", worst match {worst.difference} between {first.name} and {second.name}")
  }

  if standard is some(approved) {
    farthest =
      lot.rolls.map(roll => approved.distance_of(roll)).max() else panic("a lot has a roll")
    remarks.add(", up to {distance_text(farthest)}")
  }

  remarks
}

fn color_rows(rolls: [Roll], standard: Standard?) -> List<Row> {
  rolls.map(roll => {
    var details = average_color(roll)
    if standard is some(approved) { details.add("  {distance_text(approved.distance_of(roll))}") }
    Row { roll, details }
  })
}

// This shows which way a roll's color leans. It plays no part in the sorting.
fn average_color(roll: Roll) -> Text {
  l = mean(roll.swatches.map(color => color.l))
  a = mean(roll.swatches.map(color => color.a))
  b = mean(roll.swatches.map(color => color.b))
  color_text(Lab { l, a, b })
}

fn mean(values: [F64]) -> F64 { values.sum() / F64(values.size) }

fn color_text(color: Lab) -> Text {
  "L* {coordinate_text(color.l)}  a* {coordinate_text(color.a)}  b* {coordinate_text(color.b)}"
}

fn coordinate_text(value: F64) -> Text {
  digits = value.to_fixed(2)
  (if digits == "-0.00" { "0.00" } else { digits }).pad_start(6)
}

fn off_shade_rows(off_shade: [OffShadeRoll], standard: Standard?) -> List<Row> {
  off_shade.map(each => {
    approved = standard else panic("no roll is off shade without a standard")
    var details = "its swatch {each.reason.swatch + 1} is {distance_text(each.reason.distance)}"
    ways = directions(each.roll.swatches[each.reason.swatch], approved.color)
    if not ways.is_empty() { details.add(": {ways.join(", ")}") }
    Row { roll: each.roll, details }
  })
}

// The ways in which a swatch differs from the standard, such as "3.40 darker".
fn directions(swatch: Lab, approved: Lab) -> List<Text> {
  axes = [
    (swatch.l - approved.l, "lighter", "darker"),
    (swatch.a - approved.a, "redder", "greener"),
    (swatch.b - approved.b, "yellower", "bluer"),
  ]

  var ways = List<Text>()
  for (gap, above, below) in axes {
    digits = gap.abs().to_fixed(2)
    if digits != "0.00" {
      ways.push("{digits} {if gap > 0.0 { above } else { below }}")
    }
  }

  ways
}

fn held_rows(held: [HeldRoll], terms: Terms) -> List<Row> {
  held.map(each => {
    swatches = "its swatches {each.reason.first + 1} and {each.reason.second + 1}"
    var details = "{swatches} differ by {each.reason.difference}"
    if terms.off_shade_swatch(each.roll) is some(farthest) {
      details.add(", and it's {distance_text(farthest.distance)}")
    }

    Row { roll: each.roll, details }
  })
}

fn totals(plan: Plan) -> Text {
  sellable = plan.lots.flat_map(lot => lot.rolls)
  off_shade = plan.off_shade.map(each => each.roll)
  held = plan.held.map(each => each.roll)
  var rows: List<List<Text>> = [
    total_row("Sellable", sellable),
    total_row("Left over", plan.leftovers),
  ]
  if plan.terms.standard is not none { rows.push(total_row("Off shade", off_shade)) }
  rows.push(total_row("Held back", held))
  rows.push(total_row("Total", sellable + plan.leftovers + off_shade + held))

  unicode.format_table(rows, [:left, :right])
}

fn total_row(label: Str, rolls: [Roll]) -> List<Text> {
  [label, yards_text(total_yards(rolls)), "in {rolls.size.with_noun("roll", "rolls")}"]
}

fn verdict(shortfall: Yards) -> Text {
  claim result.starts_with("No grouping sells more") == (shortfall.units == 0)

  if shortfall == 0 { return "No grouping sells more.\n" }
  "This is the best grouping found. Another might sell up to {yards_text(shortfall)} more.\n"
}

fn amount(rolls: [Roll]) -> Text {
  "{rolls.size.with_noun("roll", "rolls")}, {yards_text(total_yards(rolls))}"
}

fn distance_text(distance: DeltaE) -> Text { "{distance} from the standard" }
fn yards_text(yards: Yards) -> Text { "{yards.text().with_commas()} yd" }
fn indented(lines: Str) -> Text { lines.lines().map(line => "  {line}\n").join("") }
