// Writes a sorted dye run for people to read.
import unicode
import ./cielab { Illuminant }
import ./plan { HeldRoll, Lot, Plan }
import ./rolls { Roll, Yards, total_yards }
import ./sorter { Sorted }

pub fn text(sorted: Sorted, white: Illuminant) -> Text {
  plan = sorted.plan
  var sections: List<Text> = [heading(plan, white)]
  for at, lot in plan.lots { sections.push(lot_section(at + 1, lot)) }
  if not plan.leftovers.is_empty() {
    sections.push("Left over: {amount(plan.leftovers)}\n{roll_table(plan.leftovers)}")
  }

  if not plan.held.is_empty() { sections.push(held_section(plan.held)) }
  sections.push(totals(plan) + verdict(sorted.shortfall))
  sections.join("\n")
}

fn heading(plan: Plan, white: Illuminant) -> Text {
  terms = plan.terms
  "Tolerance: {terms.tolerance} between rolls, {terms.swatch_tolerance} within a roll"
    + " (CIEDE2000, {white.title})\nSmallest lot: {yards_text(terms.min_lot)}\n"
}

fn lot_section(number: Int, lot: Lot) -> Text {
  var title = "Lot {number}: {amount(lot.rolls)}"
  if lot.worst_match is some(worst) {
    (first, second) = (lot.rolls[worst.first], lot.rolls[worst.second])
    title.add(", worst match {worst.difference} between {first.name} and {second.name}")
  }

  "{title}\n{roll_table(lot.rolls)}"
}

fn roll_table(rolls: [Roll]) -> Text {
  var rows = List<List<Text>>()
  for roll in rolls {
    rows.push([roll.name, yards_text(roll.yards), average_color(roll)])
  }

  indented(unicode.format_table(rows, [:left, :right]))
}

// This shows which way a roll is off shade. It plays no part in the sorting.
fn average_color(roll: Roll) -> Text {
  l = mean_text(roll.swatches.map(color => color.l))
  a = mean_text(roll.swatches.map(color => color.a))
  b = mean_text(roll.swatches.map(color => color.b))
  "L* {l}  a* {a}  b* {b}"
}

fn mean_text(values: [F64]) -> Text {
  digits = (values.sum() / F64(values.size)).to_fixed(2)
  (if digits == "-0.00" { "0.00" } else { digits }).pad_start(6)
}

fn held_section(held: [HeldRoll]) -> Text {
  var rows = List<List<Text>>()
  for each in held {
    swatches = "its swatches {each.reason.first + 1} and {each.reason.second + 1}"
    rows.push([
      each.roll.name,
      yards_text(each.roll.yards),
      "{swatches} differ by {each.reason.difference}",
    ])
  }

  table = indented(unicode.format_table(rows, [:left, :right]))
  "Held back: {amount(held.map(each => each.roll))}\n{table}"
}

fn totals(plan: Plan) -> Text {
  sellable = plan.lots.flat_map(lot => lot.rolls)
  held = plan.held.map(each => each.roll)
  rows = [
    total_row("Sellable", sellable),
    total_row("Left over", plan.leftovers),
    total_row("Held back", held),
    total_row("Total", sellable + plan.leftovers + held),
  ]

  unicode.format_table(rows, [:left, :right])
}

fn total_row(label: Str, rolls: [Roll]) -> List<Text> {
  [label, yards_text(total_yards(rolls)), "in {rolls.size.with_noun("roll", "rolls")}"]
}

fn verdict(shortfall: Yards) -> Text {
  claim result.starts_with("No grouping sells more") == (shortfall.units == 0)

  if shortfall == 0 { return "No grouping sells more.\n" }
  "This is the best grouping found. Another might sell up to {yards_text(shortfall)} more.\n"
}

fn amount(rolls: [Roll]) -> Text {
  "{rolls.size.with_noun("roll", "rolls")}, {yards_text(total_yards(rolls))}"
}

fn yards_text(yards: Yards) -> Text { "{yards.text().with_commas()} yd" }
fn indented(lines: Str) -> Text { lines.lines().map(line => "  {line}\n").join("") }
