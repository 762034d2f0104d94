// Rolls of fabric, and how far apart their colors are.
import ./ciede2000 { DeltaE, difference }
import ./cielab { Lab }

pub type Yards = Decimal(2)
pub type Length = Yards where it > 0, "must be more than 0"

pub data Roll { name: Text, yards: Length, swatches: List<Lab> } where swatches.size > 0

// Two positions in a list, and the difference between what's at them.
pub data Pair { first: Size, second: Size, difference: DeltaE }

// The rolls' exact length, in hundredths of a yard.
pub spec fn hundredths(rolls: [Roll]) -> Int { rolls.sum(roll => roll.yards.units) }

pub fn total_yards(rolls: [Roll]) -> Yards {
  claim result.units == hundredths(rolls)

  Yards.units(rolls.sum(roll => roll.yards.units))
}

// Any part of one roll may be sewn to any part of another, so two rolls differ by as much as their
// two farthest swatches do. Averages would hide that.
pub fn Roll.difference_from(self, other: Roll) -> DeltaE {
  claim every mine in @swatches {
    every theirs in other.swatches { difference(mine, theirs) <= result }
  }

  claim any mine in @swatches {
    any theirs in other.swatches { difference(mine, theirs) == result }
  }

  var worst = difference(@swatches[0], other.swatches[0])
  for mine in @swatches {
    for theirs in other.swatches { worst = max(worst, difference(mine, theirs)) }
  }

  worst
}

// Most pairs of rolls don't match, and this stops at the first two swatches that show it.
pub fn Roll.is_within(self, tolerance: DeltaE, other: Roll) -> Bool {
  claim if @difference_from(other) returns worst { result == (worst <= tolerance) }

  @swatches.all(mine => other.swatches.all(theirs => difference(mine, theirs) <= tolerance))
}

// Returns the two of this roll's swatches that differ most, or none if it has only one.
pub fn Roll.worst_swatches(self) -> Pair? { worst_pair(@swatches, difference) }

// Returns the two items that differ most, or none if there aren't two.
pub fn worst_pair<T>(items: [T], measure: fn(T, T) -> DeltaE) -> Pair? {
  claim (result is none) == (items.size < 2)
  claim if result is some(worst) {
    worst.first < worst.second < items.size
      and worst.difference == measure(items[worst.first], items[worst.second])
  }

  claim if result is some(worst) {
    every j in 0..items.size {
      every i in 0..j { measure(items[i], items[j]) <= worst.difference }
    }
  }

  if items.size < 2 { return none }
  var worst = Pair { first: 0, second: 1, difference: measure(items[0], items[1]) }
  for second in 2..items.size {
    // No two of the earlier items differ by more than the worst so far.
    invariant every j in 0..second {
      every i in 0..j { measure(items[i], items[j]) <= worst.difference }
    }

    for first in 0..second {
      invariant every j in 0..second {
        every i in 0..j { measure(items[i], items[j]) <= worst.difference }
      }

      invariant every i in 0..first { measure(items[i], items[second]) <= worst.difference }

      gap = measure(items[first], items[second])
      if gap > worst.difference { worst = Pair { first, second, difference: gap } }
    }
  }

  worst
}
