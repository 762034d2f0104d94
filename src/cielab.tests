import ./cube_roots { Libm }

fn Lab.is_near(self, l: F64, a: F64, b: F64) -> Bool {
  (@l - l).abs() < 0.001 and (@a - a).abs() < 0.001 and (@b - b).abs() < 0.001
}

test "white and black are the ends of the gray axis" {
  white = each(Illuminant.all)
  colors =
    convert([Xyz { x: white.x, y: 100.0, z: white.z }, Xyz { x: 0.0, y: 0.0, z: 0.0 }], white)
  expect colors[0].is_near(100.0, 0.0, 0.0) and colors[1].is_near(0.0, 0.0, 0.0)
}

test "sRGB's red and blue have their published values" {
  colors = convert(
    [Xyz { x: 41.24564, y: 21.26729, z: 1.93339 }, Xyz { x: 18.04375, y: 7.2175, z: 95.03041 }],
    :d65_2,
  )
  expect colors[0].is_near(53.2408, 80.0925, 67.2032)
  expect colors[1].is_near(32.2970, 79.1875, -107.8602)
}

// The way back from CIELAB needs only cubes, so it shares nothing with the code.
fn uncurved(value: F64) -> F64 {
  if value > 6.0 / 29.0 { value.powi(3) } else { 3.0 * (6.0 / 29.0).powi(2) * (value - 4.0 / 29.0) }
}

fn converts_back(reading: Xyz, white: Illuminant) -> Bool {
  color = convert([reading], white)[0]
  y = (color.l + 16.0) / 116.0
  (uncurved(y + color.a / 500.0) * white.x - reading.x).abs() < 1e-9
    and (uncurved(y) * 100.0 - reading.y).abs() < 1e-9
    and (uncurved(y - color.b / 200.0) * white.z - reading.z).abs() < 1e-9
}

test "a color converts back to its reading" (reading: Xyz, white: Illuminant) {
  expect converts_back(reading, white)
}

test "so does one on either side of where the line meets the curve" {
  level = each(0.1, 0.8, 0.8856, 0.8857, 0.9, 2.0)
  expect converts_back(Xyz { x: level, y: level, z: level }, :d65_10)
}

test "a wrong cube root gives no color" {
  Libm.cbrt.answer_next([0.5, 0.5, 0.5])
  expect convert([Xyz { x: 20.0, y: 20.0, z: 20.0 }], :d65_10) fails cube_roots.WrongAnswer(_)
}
