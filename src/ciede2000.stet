// The CIEDE2000 color difference (ISO/CIE 11664-6), with all three weights at 1. It's the same in
// both directions, unlike CMC, so neither of two rolls has to be the standard. Angles are in
// degrees, as in the standard.
import ./cielab { Lab }

pub type DeltaE = Decimal(2)

// Rounds up, so a difference that's shown as within a tolerance really is.
pub fn difference(first: Lab, second: Lab) -> DeltaE {
  hundredths = (unrounded(first, second) * 100.0).ceil()
  DeltaE.units(hundredths.to_int() else panic("colors from readings are a finite distance apart"))
}

fn unrounded(first: Lab, second: Lab) -> F64 {
  stretch = 1.5 - 0.5 * vividness((norm(first.a, first.b) + norm(second.a, second.b)) / 2.0)
  (chroma1, hue1) = polar(first.a * stretch, first.b)
  (chroma2, hue2) = polar(second.a * stretch, second.b)

  mean_chroma = (chroma1 + chroma2) / 2.0
  mean_hue = hue_between(hue1, hue2)

  // A gray has no hue, but then `hue_gap` is 0, so the hue that it was given has no effect.
  hue_gap = 2.0 * (chroma1 * chroma2).sqrt() * sin(hue_turn(hue1, hue2) / 2.0)

  lightness = (second.l - first.l) / lightness_scale((first.l + second.l) / 2.0)
  chroma = (chroma2 - chroma1) / (1.0 + 0.045 * mean_chroma)
  hue = hue_gap / (1.0 + 0.015 * mean_chroma * hue_scale(mean_hue))
  rotation = blue_rotation(mean_chroma, mean_hue) * chroma * hue
  (square(lightness) + square(chroma) + square(hue) + rotation).sqrt()
}

// Returns the chroma, and the hue from 0 to 360.
fn polar(a: F64, b: F64) -> (F64, F64) {
  hue = b.atan2(a).to_degrees()
  (norm(a, b), if hue < 0.0 { hue + 360.0 } else { hue })
}

// The shorter way round from one hue to another.
fn hue_turn(from: F64, to: F64) -> F64 {
  turn = to - from
  if turn > 180.0 { turn - 360.0 } else if turn < -180.0 { turn + 360.0 } else { turn }
}

// The hue that's halfway along the shorter way round.
fn hue_between(first: F64, second: F64) -> F64 {
  mean = (first + second) / 2.0
  if (first - second).abs() <= 180.0 { return mean }
  if mean < 180.0 { mean + 180.0 } else { mean - 180.0 }
}

// Rises from 0 for a gray toward 1 for a strong color.
fn vividness(chroma: F64) -> F64 {
  power = chroma.powi(7)
  (power / (power + 6_103_515_625.0)).sqrt()  // That's 25 to the 7th.
}

fn lightness_scale(lightness: F64) -> F64 {
  offset = square(lightness - 50.0)
  1.0 + 0.015 * offset / (20.0 + offset).sqrt()
}

fn hue_scale(hue: F64) -> F64 {
  1.0
    - 0.17 * cos(hue - 30.0)
    + 0.24 * cos(2.0 * hue)
    + 0.32 * cos(3.0 * hue + 6.0)
    - 0.20 * cos(4.0 * hue - 63.0)
}

// Among blues, differences in chroma and in hue affect each other.
fn blue_rotation(chroma: F64, hue: F64) -> F64 {
  -2.0 * vividness(chroma) * sin(60.0 * (-square((hue - 275.0) / 25.0)).exp())
}

fn square(x: F64) -> F64 { x * x }
fn norm(a: F64, b: F64) -> F64 { (square(a) + square(b)).sqrt() }
fn sin(degrees: F64) -> F64 { degrees.to_radians().sin() }
fn cos(degrees: F64) -> F64 { degrees.to_radians().cos() }
