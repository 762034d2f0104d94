// The shade that the buyer approved, and how far a roll is from it.
import ./ciede2000 { DeltaE, difference }
import ./cielab { Lab }
import ./rolls { Roll }

pub data Standard {
  color: Lab,
  tolerance: DeltaE,  // the most that a roll may differ from that color
}

// The position of one of a roll's swatches, and its distance from the standard.
pub data Deviation { swatch: Size, distance: DeltaE }

// A roll is as far from the standard as its farthest swatch. Of those that tie, the first counts.
pub fn Standard.farthest_swatch(self, roll: Roll) -> Deviation {
  claim result.swatch < roll.swatches.size
    and result.distance == difference(@color, roll.swatches[result.swatch])
  claim every swatch in roll.swatches { difference(@color, swatch) <= result.distance }
  claim every at in 0..result.swatch { difference(@color, roll.swatches[at]) < result.distance }

  var farthest = Deviation { swatch: 0, distance: difference(@color, roll.swatches[0]) }
  for swatch in 1..roll.swatches.size {
    distance = difference(@color, roll.swatches[swatch])
    if distance > farthest.distance { farthest = Deviation { swatch, distance } }
  }

  farthest
}

pub fn Standard.distance_of(self, roll: Roll) -> DeltaE { @farthest_swatch(roll).distance }
