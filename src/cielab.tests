import ./cube_roots { Libm }

fn Lab.is_near(self, l: F64, a: F64, b: F64) -> Bool {
  (@l - l).abs() < 0.001 and (@a - a).abs() < 0.001 and (@b - b).abs() < 0.001
}

test "white and black are the ends of the gray axis" {
  white = each(Illuminant.all)
  colors =
    convert([Xyz { x: white.x, y: 100.0, z: white.z }, Xyz { x: 0.0, y: 0.0, z: 0.0 }], white)
  expect colors[0].is_near(100.0, 0.0, 0.0) and colors[1].is_near(0.0, 0.0, 0.0)
}

// Each light's title, the X and Z of its white (ASTM E308), and its usual CIE chromaticity x and y.
table published(white: Illuminant) -> (Str, F64, F64, F64, F64) {
  :d65_10 => ("D65/10°", 94.811, 107.304, 0.31382, 0.33100)
  :d65_2  => ("D65/2°", 95.047, 108.883, 0.31272, 0.32903)
  :d50_10 => ("D50/10°", 96.720, 81.427, 0.34773, 0.35952)
  :d50_2  => ("D50/2°", 96.422, 82.521, 0.34567, 0.35851)
  :a_10   => ("A/10°", 111.144, 35.200, 0.45117, 0.40594)
  :a_2    => ("A/2°", 109.850, 35.585, 0.44758, 0.40745)
  :f11_10 => ("F11/10°", 103.863, 65.607, 0.38541, 0.37123)
  :f11_2  => ("F11/2°", 100.962, 64.350, 0.3805, 0.3769)
}

test "each light has its title, and its published white reads as white" {
  white = each(Illuminant.all)
  (title, x, z, _, _) = published(white)
  expect white.title == title
  expect convert([Xyz { x, y: 100.0, z }], white) == [Lab { l: 100.0, a: 0.0, b: 0.0 }]
}

// These figures aren't the table's, so they would show a slip that had been copied to the test.
test "each white has its light's chromaticity" {
  white = each(Illuminant.all)
  (_, _, _, x, y) = published(white)
  total = white.x + white_y + white.z

  // Published tables agree less closely on F11, whose spectrum has narrow peaks.
  slack = if white is :f11_10 | :f11_2 { 0.0002 } else { 0.00002 }
  expect (white.x / total - x).abs() < slack and (white_y / total - y).abs() < slack
}

test "sRGB's red and blue have their published values" {
  colors = convert(
    [Xyz { x: 41.24564, y: 21.26729, z: 1.93339 }, Xyz { x: 18.04375, y: 7.2175, z: 95.03041 }],
    :d65_2,
  )
  expect colors[0].is_near(53.2408, 80.0925, 67.2032)
  expect colors[1].is_near(32.2970, 79.1875, -107.8602)
}

// The way back from CIELAB needs only cubes, so it shares nothing with the code.
fn uncurved(value: F64) -> F64 {
  if value > 6.0 / 29.0 { value.powi(3) } else { 3.0 * (6.0 / 29.0).powi(2) * (value - 4.0 / 29.0) }
}

fn converts_back(reading: Xyz, white: Illuminant) -> Bool {
  color = convert([reading], white)[0]
  y = (color.l + 16.0) / 116.0
  (uncurved(y + color.a / 500.0) * white.x - reading.x).abs() < 1e-9
    and (uncurved(y) * 100.0 - reading.y).abs() < 1e-9
    and (uncurved(y - color.b / 200.0) * white.z - reading.z).abs() < 1e-9
}

test "a color converts back to its reading" (reading: Xyz, white: Illuminant) {
  expect converts_back(reading, white)
}

test "a color converts back on either side of where the line meets the curve" {
  level = each(0.1, 0.8, 0.8856, 0.8857, 0.9, 2.0)
  expect converts_back(Xyz { x: level, y: level, z: level }, :d65_10)
}

test "a wrong cube root gives no color" {
  Libm.cbrt.answer_next([0.5, 0.5, 0.5])
  expect convert([Xyz { x: 20.0, y: 20.0, z: 20.0 }], :d65_10) fails cube_roots.WrongAnswer(_)
}
