import ./helpers { gray, gray_standard }

const standard = gray_standard(50.0, 1.00)

test "a roll's distance is its farthest swatch's, even if its average is the standard" {
  expect standard.farthest_swatch(gray("A", 50, [50.25, 49.5, 50.25]))
    == Deviation { swatch: 1, distance: 0.50 }
  expect standard.farthest_swatch(gray("A", 50, [50.0])) == Deviation { swatch: 0, distance: 0 }
}

test "of swatches that tie once they're rounded up, the first counts" {
  expect standard.farthest_swatch(gray("A", 50, [50.1, 50.501, 49.491, 50.501]))
    == Deviation { swatch: 1, distance: 0.51 }
}
