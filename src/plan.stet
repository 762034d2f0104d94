// Where every roll of a dye run goes. A search proposes the lots, and this module decides: there's
// no way to make a Plan that breaks the buyer's terms, or that loses or repeats a roll.
import ./ciede2000 { DeltaE, difference }
import ./rolls { Pair, Roll, Yards, hundredths, total_yards, worst_pair }
import ./standard { Deviation, Standard }

pub data Terms {
  tolerance: DeltaE,         // the most that two rolls in a lot may differ
  swatch_tolerance: DeltaE,  // the most that one roll's own swatches may differ
  min_lot: Yards,
  standard: Standard? = none,
  reserved: Set<Text> = Set(),  // the rolls that aren't for sale, each by its exact name
}

// Why a roll can't go in a lot.
pub type Exclusion = uneven(Pair) | off_shade(Deviation) | reserved

// This alone decides which rolls may go in a lot. If a roll has several reasons, the first counts.
pub fn Terms.exclusion_of(self, roll: Roll) -> Exclusion? {
  if @reason_to_hold(roll) is some(reason) { return :uneven(reason) }
  if @off_shade_swatch(roll) is some(reason) { return :off_shade(reason) }
  if @reserved.has(roll.name) { return :reserved }
  none
}

// Returns the two swatches for which a roll is held back, or none if it's even enough to sell.
pub fn Terms.reason_to_hold(self, roll: Roll) -> Pair? {
  claim (result is none) == is_even(roll, @swatch_tolerance)
  claim if result is some(reason) { is_reason(reason, roll, @swatch_tolerance) }

  worst = try roll.worst_swatches()
  if worst.difference > @swatch_tolerance { worst } else { none }
}

pub spec fn is_even(roll: Roll, limit: DeltaE) -> Bool {
  every j in 0..roll.swatches.size {
    every i in 0..j { difference(roll.swatches[i], roll.swatches[j]) <= limit }
  }
}

spec fn is_reason(reason: Pair, roll: Roll, limit: DeltaE) -> Bool {
  reason.first < reason.second < roll.swatches.size
    and reason.difference == difference(roll.swatches[reason.first], roll.swatches[reason.second])
    and reason.difference > limit
}

// Returns a roll's farthest swatch from the standard, if there's a standard and it's too far.
pub fn Terms.off_shade_swatch(self, roll: Roll) -> Deviation? {
  claim (result is none) == is_on_shade(roll, @standard)
  claim if result is some(reason) { is_too_far(reason, roll, @standard) }

  standard = try @standard
  farthest = standard.farthest_swatch(roll)
  if farthest.distance > standard.tolerance { farthest } else { none }
}

pub spec fn is_on_shade(roll: Roll, standard: Standard?) -> Bool {
  approved = standard else return true
  every swatch in roll.swatches { difference(approved.color, swatch) <= approved.tolerance }
}

spec fn is_too_far(reason: Deviation, roll: Roll, standard: Standard?) -> Bool {
  approved = standard else return false
  reason.swatch < roll.swatches.size
    and reason.distance == difference(approved.color, roll.swatches[reason.swatch])
    and reason.distance > approved.tolerance
}

pub type Lot { pub readonly rolls: List<Roll>, pub readonly worst_match: Pair? }
  // The worst match is between two of the lot's rolls, and no two match worse.
  claim (@worst_match is none) == (@rolls.size < 2)
  claim if @worst_match is some(worst) {
    worst.first < worst.second < @rolls.size
      and worst.difference == @rolls[worst.first].difference_from(@rolls[worst.second])
      and every j in 0..@rolls.size {
        every i in 0..j { @rolls[i].difference_from(@rolls[j]) <= worst.difference }
      }
  }

fn Lot.new(take rolls: List<Roll>) -> Lot {
  worst_match = worst_pair(rolls, (first, second) => first.difference_from(second))
  Lot { rolls, worst_match }
}

pub data OffShadeRoll { roll: Roll, reason: Deviation }
pub data HeldRoll { roll: Roll, reason: Pair }

pub type Plan {
  pub readonly terms: Terms,
  pub readonly lots: List<Lot>,
  pub readonly leftovers: List<Roll>,
  pub readonly off_shade: List<OffShadeRoll>,
  pub readonly held: List<HeldRoll>,
}
  // No seam shows: every swatch of a roll matches every swatch of each other roll in its lot.
  claim every lot in @lots { all_match(lot.rolls, @terms.tolerance) }
  claim every lot in @lots {
    lot.rolls.sum(roll => roll.yards.units) >= @terms.min_lot.units
  }

  // The rolls that are held back are the uneven ones, and each has a true reason.
  claim every lot in @lots {
    every roll in lot.rolls { is_even(roll, @terms.swatch_tolerance) }
  }
  claim every roll in @leftovers { is_even(roll, @terms.swatch_tolerance) }
  claim every each in @off_shade { is_even(each.roll, @terms.swatch_tolerance) }
  claim every each in @held { is_reason(each.reason, each.roll, @terms.swatch_tolerance) }

  // Every swatch that's sold or left over is within the limit of the standard, and each off-shade
  // roll's reason names one that isn't.
  claim every lot in @lots {
    every roll in lot.rolls { is_on_shade(roll, @terms.standard) }
  }
  claim every roll in @leftovers { is_on_shade(roll, @terms.standard) }
  claim every each in @off_shade { is_too_far(each.reason, each.roll, @terms.standard) }

  // No reserved roll is sold.
  claim every lot in @lots {
    every roll in lot.rolls { not @terms.reserved.has(roll.name) }
  }

spec fn all_match(rolls: [Roll], tolerance: DeltaE) -> Bool {
  every j in 0..rolls.size {
    every i in 0..j { swatches_match(rolls[i], rolls[j], tolerance) }
  }
}

spec fn swatches_match(first: Roll, second: Roll, tolerance: DeltaE) -> Bool {
  every mine in first.swatches {
    every theirs in second.swatches { difference(mine, theirs) <= tolerance }
  }
}

// Every roll appears exactly once, and the yardage adds up.
pub spec fn Plan.accounts_for(self, rolls: [Roll]) -> Bool {
  each_appears_once = every roll: Roll {
    @lots.sum(lot => copies(lot.rolls, roll))
        + copies(@leftovers, roll)
        + @off_shade.count(each => identical(each.roll, roll))
        + @held.count(each => identical(each.roll, roll))
      == copies(rolls, roll)
  }

  yardage = @lots.sum(lot => hundredths(lot.rolls))
    + hundredths(@leftovers)
    + @off_shade.sum(each => each.roll.yards.units)
    + @held.sum(each => each.roll.yards.units)
  each_appears_once and yardage == hundredths(rolls)
}

spec fn copies(rolls: [Roll], roll: Roll) -> Int { rolls.count(each => identical(each, roll)) }

pub type BadLot = poor_match | too_short

// Each roll's lot, numbered from 0, or none for a roll that's in no lot.
pub data Proposal { lot_count: Size, lot_numbers: List<Size?> }

pub fn Plan.from_proposal(rolls: [Roll], terms: Terms, proposal: Proposal) -> Plan {
  require proposal.lot_numbers.size == rolls.size
  claim if succeeds { identical(result.terms, terms) }
  claim if succeeds { result.accounts_for(rolls) }

  var groups = List.filled(proposal.lot_count, List<Roll>())
  var leftovers = List<Roll>(), off_shade = List<OffShadeRoll>(), held = List<HeldRoll>()
  for at, roll in rolls {
    invariant every group in groups {
      every each in group {
        is_even(each, terms.swatch_tolerance)
          and is_on_shade(each, terms.standard)
          and not terms.reserved.has(each.name)
      }
    }

    invariant every each in leftovers { is_even(each, terms.swatch_tolerance) }
    invariant every each in leftovers { is_on_shade(each, terms.standard) }
    invariant every each in off_shade { is_even(each.roll, terms.swatch_tolerance) }
    invariant every each in off_shade { is_too_far(each.reason, each.roll, terms.standard) }
    invariant every each in held { is_reason(each.reason, each.roll, terms.swatch_tolerance) }
    invariant every sought: Roll {
      groups.sum(group => copies(group, sought))
          + copies(leftovers, sought)
          + off_shade.count(each => identical(each.roll, sought))
          + held.count(each => identical(each.roll, sought))
        == copies(rolls[..at], sought)
    }

    invariant groups.sum(group => hundredths(group))
        + hundredths(leftovers)
        + off_shade.sum(each => each.roll.yards.units)
        + held.sum(each => each.roll.yards.units)
      == hundredths(rolls[..at])

    match terms.exclusion_of(roll) {
      some(:uneven(reason)) => held.push(HeldRoll { roll, reason })
      some(:off_shade(reason)) => off_shade.push(OffShadeRoll { roll, reason })
      some(:reserved) => leftovers.push(roll)
      none => if proposal.lot_numbers[at] is some(number) {
        groups[number].push(roll)
      } else {
        leftovers.push(roll)
      }
    }
  }

  Plan { terms, lots: checked_lots(groups, terms), leftovers, off_shade, held }
}

fn checked_lots(groups: [List<Roll>], terms: Terms) -> List<Lot> {
  claim if succeeds { identical(result.map(lot => lot.rolls), groups) }
  claim if succeeds {
    every lot in result {
      all_match(lot.rolls, terms.tolerance) and hundredths(lot.rolls) >= terms.min_lot.units
    }
  }

  var lots = List<Lot>()
  for group in groups { lots.push(checked_lot(group, terms)) }

  lots
}

fn checked_lot(rolls: [Roll], terms: Terms) -> Lot {
  claim succeeds == (all_match(rolls, terms.tolerance) and hundredths(rolls) >= terms.min_lot.units)
  claim if succeeds { identical(result.rolls, rolls) }

  lot = Lot(rolls)
  if lot.worst_match is some(worst) and worst.difference > terms.tolerance {
    spec first = rolls[worst.first]
    spec second = rolls[worst.second]
    prove not swatches_match(first, second, terms.tolerance)
    fail BadLot.poor_match
  }

  if total_yards(rolls) < terms.min_lot { fail BadLot.too_short }
  lot
}
