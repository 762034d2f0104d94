import ./cielab { Xyz }

// Two colors and their difference, from the test data of Sharma, Wu and Dalal (2005).
const published: List<[F64; 7]> = [
  [50.0, 2.6772, -79.7751, 50.0, 0.0, -82.7485, 2.0425],
  [50.0, 3.1571, -77.2803, 50.0, 0.0, -82.7485, 2.8615],
  [50.0, 2.8361, -74.0200, 50.0, 0.0, -82.7485, 3.4412],
  [50.0, -1.3802, -84.2814, 50.0, 0.0, -82.7485, 1.0000],
  [50.0, 0.0, 0.0, 50.0, -1.0, 2.0, 2.3669],
  [50.0, 2.49, -0.001, 50.0, -2.49, 0.0009, 7.1792],
  [50.0, 2.49, -0.001, 50.0, -2.49, 0.0011, 7.2195],
  [50.0, -0.001, 2.49, 50.0, 0.0009, -2.49, 4.8045],
  [50.0, -0.001, 2.49, 50.0, 0.0011, -2.49, 4.7461],
  [50.0, 2.5, 0.0, 50.0, 0.0, -2.5, 4.3065],
  [50.0, 2.5, 0.0, 73.0, 25.0, -18.0, 27.1492],
  [50.0, 2.5, 0.0, 61.0, -5.0, 29.0, 22.8977],
  [50.0, 2.5, 0.0, 56.0, -27.0, -3.0, 31.9030],
  [50.0, 2.5, 0.0, 58.0, 24.0, 15.0, 19.4535],
  [60.2574, -34.0099, 36.2677, 60.4626, -34.1751, 39.4387, 1.2644],
  [63.0109, -31.0961, -5.8663, 62.8187, -29.7946, -4.0864, 1.2630],
  [61.2901, 3.7196, -5.3901, 61.4292, 2.2480, -4.9620, 1.8731],
  [35.0831, -44.1164, 3.7933, 35.0232, -40.0716, 1.5901, 1.8645],
  [22.7233, 20.0904, -46.6940, 23.0331, 14.9730, -42.5619, 2.0373],
  [36.4612, 47.8580, 18.3852, 36.2715, 50.5065, 21.2231, 1.4146],
  [90.8027, -2.0831, 1.4410, 91.1528, -1.6435, 0.0447, 1.4441],
  [90.9257, -0.5406, -0.9208, 88.6381, -0.8985, -0.7239, 1.5381],
  [6.7747, -0.2908, -2.4247, 5.8714, -0.0985, -2.2286, 0.6377],
  [2.0776, 0.0795, -1.1350, 0.9033, -0.0636, -0.5514, 0.9082],
]

test "it gives the published differences, in both directions" {
  row = each(published)
  first = Lab { l: row[0], a: row[1], b: row[2] }
  second = Lab { l: row[3], a: row[4], b: row[5] }
  expect unrounded(first, second).round_to(4) == row[6]
  expect unrounded(second, first).round_to(4) == row[6]
}

// The published pairs hardly depend on which turn of the circle the mean is given in.
test "the mean of two hues is on the shorter way round, and from 0 to 360" {
  expect hue_between(10.0, 50.0) == 30.0 and hue_between(10.0, 190.0) == 100.0
  expect hue_between(10.0, 330.0) == 350.0 and hue_between(30.0, 350.0) == 10.0
}

test "a difference is rounded up" {
  // Around a lightness of 50, two grays differ by just their lightness.
  expect difference(Lab { l: 49.5, a: 0.0, b: 0.0 }, Lab { l: 50.5, a: 0.0, b: 0.0 }) == 1.00
  expect difference(Lab { l: 49.5, a: 0.0, b: 0.0 }, Lab { l: 50.5001, a: 0.0, b: 0.0 }) == 1.01
}

test "any two readings have one difference, whichever comes first" (first: Xyz, second: Xyz) {
  colors = cielab.convert([first, second], :d65_10)
  expect unrounded(colors[0], colors[1]) == unrounded(colors[1], colors[0])
  expect difference(colors[0], colors[1]) >= 0
  expect difference(colors[0], colors[0]) == 0
}
