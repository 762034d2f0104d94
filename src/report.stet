// Writes a sorted dye run for people to read.
import unicode
import ./ciede2000 { DeltaE }
import ./cielab { Illuminant, Lab }
import ./plan { HeldRoll, Lot, OffShadeRoll, Plan, Terms }
import ./rolls { Roll, Yards, total_yards }
import ./sorter { Sorted }
import ./standard { Standard }

pub fn text(sorted: Sorted, white: Illuminant) -> Text {
  plan = sorted.plan
  terms = plan.terms
  var sections: List<Text> = [heading(plan, white)]
  for at, lot in plan.lots { sections.push(lot_section(at + 1, lot, terms)) }
  if not plan.leftovers.is_empty() {
    sections.push("Left over: {amount(plan.leftovers)}\n{roll_table(plan.leftovers, terms)}")
  }

  if terms.standard is some(standard) and not plan.off_shade.is_empty() {
    sections.push(off_shade_section(plan.off_shade, standard, terms))
  }

  if not plan.held.is_empty() { sections.push(held_section(plan.held, terms)) }
  sections.push(totals(plan) + verdict(sorted.shortfall))
  sections.join("\n")
}

fn heading(plan: Plan, white: Illuminant) -> Text {
  terms = plan.terms
  var lines = "Tolerance: {terms.tolerance} between rolls, {terms.swatch_tolerance} within a roll"
    + " (CIEDE2000, {white.title})\nSmallest lot: {yards_text(terms.min_lot)}\n"
  if terms.standard is some(standard) {
    lines.add("Standard: {color_text(standard.color)}, tolerance {standard.tolerance}\n")
  }

  lines
}

fn lot_section(number: Int, lot: Lot, terms: Terms) -> Text {
  var title = "Lot {number}: {amount(lot.rolls)}"
  if lot.worst_match is some(worst) {
    (first, second) = (lot.rolls[worst.first], lot.rolls[worst.second])
    title.add(", worst match {worst.difference} between {first.name} and {second.name}")
  }

  if terms.standard is some(standard) {
    farthest =
      lot.rolls.map(roll => standard.distance_of(roll)).max() else panic("a lot has a roll")
    title.add(", up to {distance_text(farthest)}")
  }

  "{title}\n{roll_table(lot.rolls, terms)}"
}

fn roll_table(rolls: [Roll], terms: Terms) -> Text {
  var rows = List<List<Text>>()
  for roll in rolls {
    var shade = average_color(roll)
    if terms.standard is some(standard) {
      shade.add("  {distance_text(standard.distance_of(roll))}")
    }

    rows.push(roll_row(roll, shade, terms))
  }

  indented(unicode.format_table(rows, [:left, :right]))
}

fn roll_row(roll: Roll, details: Str, terms: Terms) -> List<Text> {
  mark = if terms.reserved.has(roll.name) { "  reserved" } else { "" }
  [roll.name, yards_text(roll.yards), details + mark]
}

// This shows which way a roll's color leans. It plays no part in the sorting.
fn average_color(roll: Roll) -> Text {
  l = mean(roll.swatches.map(color => color.l))
  a = mean(roll.swatches.map(color => color.a))
  b = mean(roll.swatches.map(color => color.b))
  color_text(Lab { l, a, b })
}

fn mean(values: [F64]) -> F64 { values.sum() / F64(values.size) }

fn color_text(color: Lab) -> Text {
  "L* {coordinate_text(color.l)}  a* {coordinate_text(color.a)}  b* {coordinate_text(color.b)}"
}

fn coordinate_text(value: F64) -> Text {
  digits = value.to_fixed(2)
  (if digits == "-0.00" { "0.00" } else { digits }).pad_start(6)
}

fn off_shade_section(off_shade: [OffShadeRoll], standard: Standard, terms: Terms) -> Text {
  var rows = List<List<Text>>()
  for each in off_shade {
    var reason = "its swatch {each.reason.swatch + 1} is {distance_text(each.reason.distance)}"
    ways = directions(each.roll.swatches[each.reason.swatch], standard.color)
    if not ways.is_empty() { reason.add(": {ways.join(", ")}") }
    rows.push(roll_row(each.roll, reason, terms))
  }

  table = indented(unicode.format_table(rows, [:left, :right]))
  "Off shade: {amount(off_shade.map(each => each.roll))}\n{table}"
}

// The ways in which a swatch differs from the standard, such as "3.40 darker".
fn directions(swatch: Lab, approved: Lab) -> List<Text> {
  axes = [
    (swatch.l - approved.l, "lighter", "darker"),
    (swatch.a - approved.a, "redder", "greener"),
    (swatch.b - approved.b, "yellower", "bluer"),
  ]

  var ways = List<Text>()
  for (gap, above, below) in axes {
    digits = gap.abs().to_fixed(2)
    if digits != "0.00" {
      ways.push("{digits} {if gap > 0.0 { above } else { below }}")
    }
  }

  ways
}

fn held_section(held: [HeldRoll], terms: Terms) -> Text {
  var rows = List<List<Text>>()
  for each in held {
    swatches = "its swatches {each.reason.first + 1} and {each.reason.second + 1}"
    var reason = "{swatches} differ by {each.reason.difference}"
    if terms.off_shade_swatch(each.roll) is some(farthest) {
      reason.add(", and it's {distance_text(farthest.distance)}")
    }

    rows.push(roll_row(each.roll, reason, terms))
  }

  table = indented(unicode.format_table(rows, [:left, :right]))
  "Held back: {amount(held.map(each => each.roll))}\n{table}"
}

fn totals(plan: Plan) -> Text {
  sellable = plan.lots.flat_map(lot => lot.rolls)
  off_shade = plan.off_shade.map(each => each.roll)
  held = plan.held.map(each => each.roll)
  var rows: List<List<Text>> = [
    total_row("Sellable", sellable),
    total_row("Left over", plan.leftovers),
  ]
  if plan.terms.standard is not none { rows.push(total_row("Off shade", off_shade)) }
  rows.push(total_row("Held back", held))
  rows.push(total_row("Total", sellable + plan.leftovers + off_shade + held))

  unicode.format_table(rows, [:left, :right])
}

fn total_row(label: Str, rolls: [Roll]) -> List<Text> {
  [label, yards_text(total_yards(rolls)), "in {rolls.size.with_noun("roll", "rolls")}"]
}

fn verdict(shortfall: Yards) -> Text {
  claim result.starts_with("No grouping sells more") == (shortfall.units == 0)

  if shortfall == 0 { return "No grouping sells more.\n" }
  "This is the best grouping found. Another might sell up to {yards_text(shortfall)} more.\n"
}

fn amount(rolls: [Roll]) -> Text {
  "{rolls.size.with_noun("roll", "rolls")}, {yards_text(total_yards(rolls))}"
}

fn distance_text(distance: DeltaE) -> Text { "{distance} from the standard" }
fn yards_text(yards: Yards) -> Text { "{yards.text().with_commas()} yd" }
fn indented(lines: Str) -> Text { lines.lines().map(line => "  {line}\n").join("") }
