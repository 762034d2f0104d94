import ./helpers { gray, gray_standard }

const terms = Terms { tolerance: 1.00, swatch_tolerance: 0.50, min_lot: 100 }

fn names(rolls: [Roll]) -> Text { rolls.map(roll => roll.name).join(" ") }

fn as_one_lot(rolls: [Roll]) -> Plan {
  Plan.from_proposal(rolls, terms, Proposal { lot_count: 1, lot_numbers: rolls.map(_ => 0) })
}

test "each roll goes to its lot, to the leftovers or on hold" {
  rolls = [
    gray("A", 60, [49.5]),
    gray("B", 100, [55.0]),
    gray("C", 30, [50.0]),
    gray("D", 80, [49.5, 50.25]),
    gray("E", 20, [40.0]),
    gray("F", 10, [50.5]),
  ]
  plan = Plan.from_proposal(rolls, terms, Proposal {
    lot_count: 2,
    lot_numbers: [0, 1, 0, none, none, 0],
  })

  // The first lot is exactly at the tolerance, and both are exactly as long as they have to be.
  expect plan.lots.map(lot => names(lot.rolls)) == ["A C F", "B"]
  expect plan.lots[0].worst_match == Pair { first: 0, second: 2, difference: 1.00 }
  expect plan.lots[1].worst_match is none
  expect names(plan.leftovers) == "E"
  expect plan.held
    == [HeldRoll { roll: rolls[3], reason: Pair { first: 0, second: 1, difference: 0.75 } }]
}

test "two rolls that each match the average, but not each other, can't share a lot" {
  rolls = [gray("light", 50, [50.75]), gray("middle", 50, [50.0]), gray("dark", 50, [49.25])]
  expect as_one_lot(rolls) fails :poor_match
}

test "a lot that's a hundredth of a yard short is refused" {
  rolls = [gray("A", 50, [50.0]), gray("B", 49.99, [50.0])]
  expect as_one_lot(rolls) fails :too_short
}

test "an uneven roll is held back even if it's proposed for a lot" {
  rolls = [gray("A", 100, [50.0]), gray("B", 50, [49.5, 50.25])]
  plan = as_one_lot(rolls)
  expect names(plan.lots[0].rolls) == "A" and plan.held.size == 1
}

test "a roll that's exactly at the swatch tolerance isn't held back" {
  expect terms.reason_to_hold(gray("A", 50, [49.75, 50.25])) is none
  expect terms.reason_to_hold(gray("A", 50, [49.75, 50.2501])) is not none
}

const with_standard = Terms { ..terms, standard: gray_standard(50.0, 0.50) }

test "a roll that's exactly at the standard's limit isn't off shade" {
  expect with_standard.off_shade_swatch(gray("A", 50, [50.25, 50.5])) is none
  expect with_standard.off_shade_swatch(gray("A", 50, [50.25, 50.501]))
    == Deviation { swatch: 1, distance: 0.51 }
}

test "a roll is kept out of the lots for being uneven, or else off shade, or else reserved" {
  reserving = Terms { ..with_standard, reserved: Set.of(["A"]) }
  expect reserving.exclusion_of(gray("A", 50, [55.0, 56.0])) is some(:uneven(_))
  expect reserving.exclusion_of(gray("A", 50, [55.0])) is some(:off_shade(_))
  expect reserving.exclusion_of(gray("A", 50, [50.0])) is some(:reserved)
  expect reserving.exclusion_of(gray("B", 50, [50.0])) is none
}

test "a roll beyond the limit is off shade whatever is proposed, unless it's uneven" {
  rolls = [
    gray("A", 100, [50.0]),
    gray("Z", 50, [50.75]),
    gray("C", 50, [55.0, 56.0]),
    gray("D", 60, [40.0]),
    gray("E", 20, [49.5]),
  ]
  proposal = Proposal { lot_count: 1, lot_numbers: [0, 0, 0, none, none] }
  plan = Plan.from_proposal(rolls, with_standard, proposal)
  expect names(plan.lots[0].rolls) == "A" and names(plan.leftovers) == "E"
  expect plan.off_shade.map(each => each.roll.name) == ["Z", "D"]
  expect plan.held.map(each => each.roll.name) == ["C"]
}

test "a reserved roll is left over whatever is proposed, unless it's uneven or off shade" {
  rolls = [
    gray("A", 100, [50.0]),
    gray("Z", 50, [50.0]),
    gray("C", 50, [49.5, 50.25]),
    gray("D", 60, [50.75]),
    gray("E", 20, [50.0]),
  ]
  reserving = Terms { ..with_standard, reserved: Set.of(["Z", "C", "D"]) }
  proposal = Proposal { lot_count: 1, lot_numbers: [0, 0, 0, 0, none] }
  plan = Plan.from_proposal(rolls, reserving, proposal)
  expect names(plan.lots[0].rolls) == "A" and names(plan.leftovers) == "Z E"
  expect plan.off_shade.map(each => each.roll.name) == ["D"]
  expect plan.held.map(each => each.roll.name) == ["C"]
}
