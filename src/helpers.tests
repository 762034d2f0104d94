import ./ciede2000 { DeltaE }
import ./cielab { Lab }
import ./rolls { Length, Roll }
import ./standard { Standard }

// A gray roll with a swatch at each lightness. Near 50, grays differ by their lightness, or by a
// hair less, so two that are 1 apart in lightness are 1.00 apart in color.
pub fn gray(name: Str, yards: Length, lightnesses: [F64]) -> Roll {
  Roll { name, yards, swatches: lightnesses.map(l => Lab { l, a: 0.0, b: 0.0 }) }
}

pub fn gray_standard(lightness: F64, tolerance: DeltaE) -> Standard {
  Standard { color: Lab { l: lightness, a: 0.0, b: 0.0 }, tolerance }
}
