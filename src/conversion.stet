// Turns rolls as they were measured into rolls that can be sorted, whose swatches are in CIELAB.
import ./cielab { Illuminant }
import ./dye_run { MeasuredRoll }
import ./rolls { Roll }

pub fn with_colors(measured: [MeasuredRoll], white: Illuminant) -> List<Roll> {
  claim if succeeds {
    result.size == measured.size and every at, roll in measured {
      result[at].name == roll.name
        and result[at].yards == roll.yards
        and result[at].swatches.size == roll.readings.size
    }
  }

  colors = cielab.convert(measured.flat_map(roll => roll.readings), white)
  var rolls = List<Roll>(), start = 0
  for roll in measured {
    end = start + roll.readings.size
    rolls.push(Roll { name: roll.name, yards: roll.yards, swatches: copy colors[start..end] })
    start = end
  }

  rolls
}
