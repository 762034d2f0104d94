import random
import ./ciede2000 { DeltaE, difference }
import ./graphs { best_of_all }
import ./helpers { gray, gray_standard }
import ./rolls { Length, total_yards }

const terms = Terms { tolerance: 1.00, swatch_tolerance: 0.75, min_lot: 100 }

test "a slow drift isn't chained into one lot" {
  rolls = List.filled_by(6, at => gray("R{at}", 50, [48.5 + 0.6 * F64(at)]))
  lots = sort_rolls(rolls, terms).plan.lots
  expect lots.map(lot => lot.rolls.map(roll => roll.name).join(" ")) == ["R0 R1", "R2 R3", "R4 R5"]
}

test "a roll that's held back doesn't count toward a lot" {
  plan = sort_rolls([gray("A", 60, [50.0]), gray("B", 60, [49.5, 50.5])], terms).plan
  expect plan.lots.is_empty() and plan.leftovers[0].name == "A" and plan.held[0].roll.name == "B"
}

// Each roll matches only its neighbors, so an odd number of them leaves one over.
fn drift(name: Str, count: Size, yards: Length, darkest: F64) -> List<Roll> {
  List.filled_by(count, at => gray("{name}{at}", yards, [darkest + 0.8 * F64(at)]))
}

test "the shortfall is in yards, and comes from the families of more than 16 rolls" {
  rolls = drift("A", 17, 50.25, 25.0) + drift("B", 15, 70, 42.0) + drift("C", 17, 60.01, 58.0)
  sorted = sort_rolls(rolls, terms)
  expect total_yards(sorted.plan.leftovers) == 180.26 and sorted.shortfall == 110.26
}

test "a family of 16 rolls is solved exactly" {
  // Each lot takes three rolls, so one is left over.
  rolls = List.filled_by(16, at => gray("R{at}", 40, [46.5 + 0.45 * F64(at)]))
  sorted = sort_rolls(rolls, terms)
  expect total_yards(sorted.plan.leftovers) == 40 and sorted.shortfall == 0
}

test "off-shade rolls add nothing to the shortfall, or to the size of a family" {
  rolls = drift("A", 21, 50.25, 42.0)
  (limit, off_shade, shortfall) = each((600, 6, 0), (680, 4, 5_025))
  sorted = sort_rolls(rolls, Terms { ..terms, standard: gray_standard(50.0, DeltaE.units(limit)) })
  expect sorted.plan.off_shade.size == off_shade and sorted.plan.leftovers.size == 1
  expect sorted.shortfall.units == shortfall
}

test "reserved rolls add nothing to the shortfall, or to the size of a family" {
  // Reserving A3 leaves families of 3 and 17, and reserving A5 leaves 5 and 15.
  (name, shortfall) = each(("A3", 5_025), ("A5", 0))
  sorted = sort_rolls(drift("A", 21, 50.25, 42.0), Terms { ..terms, reserved: Set.of([name]) })
  expect sorted.plan.leftovers.size == 3 and sorted.shortfall.units == shortfall
}

test "a long lot is split if that sells a roll that would be left over" {
  // The light roll and the dark one each match all the rest, so each can have 15 of them.
  rolls = List.filled_by(30, at => gray("R{at}", 100, [50.0]))
    + [gray("light", 100, [50.7]), gray("dark", 100, [49.3])]
  plan = sort_rolls(rolls, Terms { ..terms, min_lot: 1_600 }).plan
  expect plan.lots.map(lot => lot.rolls.size) == [16, 16]
}

test "shades that make two long lots are all sold, in any order" {
  (counts, gap, min_lot) = each(([3, 12, 11, 3, 0], 0.8, 1_400), ([4, 24, 13, 16, 5], 0.45, 2_500))
  var rolls = List<Roll>(), rng = random.new(0)
  for shade, count in counts {
    for _ in 0..count {
      rolls.push(gray("R{rolls.size}", 100, [50.0 + gap * F64(shade)]))
    }
  }

  for _ in 0..each(0..8) { rng.shuffle(edit rolls) }
  plan = sort_rolls(rolls, Terms { ..terms, min_lot: Yards(min_lot) }).plan
  expect plan.lots.sum(lot => lot.rolls.size) == rolls.size
}

fn all_within(first: Roll, second: Roll, limit: DeltaE) -> Bool {
  first.swatches.all(mine => second.swatches.all(theirs => difference(mine, theirs) <= limit))
}

fn small_run(drawn: [(u8, u8, u8)]) -> List<Roll> {
  var rolls = List<Roll>()
  for at, (yards, shade, spread) in drawn.first_items(7) {
    head = 49.0 + F64(shade % 9) / 4.0
    rolls.push(gray("R{at}", Length(20 + yards % 100), [head, head + F64(spread % 5) / 4.0]))
  }

  rolls
}

// Compares the sorting with trying every grouping of the rolls that may be sold.
fn expect_best_grouping(rolls: [Roll], standard_limit: DeltaE? = none, reserved: [Text] = []) {
  even = rolls.filter(roll => all_within(roll, roll, 0.75))
  on_shade = even.filter(roll => {
    limit = standard_limit else return true
    all_within(roll, gray("standard", 1, [50.0]), limit)
  })

  for_sale = on_shade.filter(roll => not reserved.has(roll.name))
  model = Graph(for_sale.map(roll => roll.yards.units), 10_000, (first, second) => {
    all_within(for_sale[first], for_sale[second], 1)
  })

  standard = standard_limit.map(limit => gray_standard(50.0, limit))
  sorted = sort_rolls(rolls, Terms { ..terms, standard, reserved: Set.of(reserved) })
  sold = sorted.plan.lots.flat_map(lot => lot.rolls)
  expect total_yards(sold).units == best_of_all(model).0 and sorted.shortfall == 0
  expect sold.all(roll => for_sale.has(roll))
  expect sorted.plan.leftovers == on_shade.filter(roll => not sold.has(roll))
  expect sorted.plan.off_shade.map(each => each.roll) == even.filter(roll => not on_shade.has(roll))
  expect sorted.plan.held.size == rolls.size - even.size
}

test "a small run gets the best grouping of its even rolls" (drawn: List<(u8, u8, u8)>) {
  expect_best_grouping(small_run(drawn))
}

test "a small run with a standard gets the best grouping of the rolls that are near it" (
  drawn: List<(u8, u8, u8)>,
  quarters: u8,
) {
  expect_best_grouping(small_run(drawn), standard_limit: DeltaE.units(25 * Int(quarters % 7)))
}

test "a small run gets the best grouping of the rolls that aren't reserved" (
  drawn: List<(u8, u8, u8)>,
  picks: List<u8>,
) {
  names = picks.first_items(4).map(pick => "R{pick % 7}")
  expect_best_grouping(small_run(drawn), reserved: names)
}
