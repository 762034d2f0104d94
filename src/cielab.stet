// Converts XYZ readings to CIELAB, as CIE 15 defines it.
import ./cube_roots

// One of X, Y and Z, on the scale where a perfect white has Y = 100. Fluorescent dyes can read
// above white, but no fabric reads ten times as bright, so that's a slip such as a lost point.
pub type Tristimulus = F64 where 0.0 <= it <= 1000.0

pub data Xyz { x: Tristimulus, y: Tristimulus, z: Tristimulus }
pub data Lab { l: F64, a: F64, b: F64 }

// On the command line, a reading is written as X,Y,Z.
pub Xyz is Shown {
  fn text(self) -> Text { "{@x},{@y},{@z}" }
}

pub Xyz is FromText {
  misfit = "must be X,Y,Z, with each from 0 to 1000"

  fn read(text: Str) -> Xyz? {
    [x, y, z] = text.split(',').list() else return none
    Xyz { x: try parse_tristimulus(x), y: try parse_tristimulus(y), z: try parse_tristimulus(z) }
  }
}

fn parse_tristimulus(text: Str) -> Tristimulus? { Tristimulus.of(try text.trim().to_float()) }

// Any cloth reflects some light, so 0, 0, 0 is a reading that failed.
pub fn Xyz.has_failed(self) -> Bool { @x == 0.0 and @y == 0.0 and @z == 0.0 }

// Some software writes XYZ with white at 1. Read with white at 100, those are all nearly black, so
// rolls that don't match would seem to. A very deep black could really read like this.
pub fn Xyz.is_nearly_black(self) -> Bool { @y <= 1.1 }

// The light and the observer that readings were worked out for, and how white reads under them.
// The numbers are ASTM E308's.
pub table Illuminant | title: Str | x: F64  | z: F64 {
  d65_10             | "D65/10°"  | 94.811  | 107.304
  d65_2              | "D65/2°"   | 95.047  | 108.883
  d50_10             | "D50/10°"  | 96.720  | 81.427
  d50_2              | "D50/2°"   | 96.422  | 82.521
  a_10               | "A/10°"    | 111.144 | 35.200
  a_2                | "A/2°"     | 109.850 | 35.585
  f11_10             | "F11/10°"  | 103.863 | 65.607
  f11_2              | "F11/2°"   | 100.962 | 64.350
}

const white_y = 100.0

// Near black, CIELAB follows a straight line in place of the cube root.
fn lightness_curve(ratio: F64, cube_root: F64) -> F64 {
  if ratio > 216.0 / 24389.0 { cube_root } else { (24389.0 / 27.0 * ratio + 16.0) / 116.0 }
}

// Returns the color of each reading, in order.
pub fn convert(readings: [Xyz], white: Illuminant) -> List<Lab> {
  var ratios = List<F64>()
  for reading in readings {
    ratios.extend([reading.x / white.x, reading.y / white_y, reading.z / white.z])
  }

  roots = cube_roots.checked(ratios)
  curved = List.filled_by(ratios.size, at => lightness_curve(ratios[at], roots[at]))
  List.filled_by(readings.size, at => {
    (x, y, z) = (curved[3 * at], curved[3 * at + 1], curved[3 * at + 2])
    Lab { l: 116.0 * y - 16.0, a: 500.0 * (x - y), b: 200.0 * (y - z) }
  })
}
