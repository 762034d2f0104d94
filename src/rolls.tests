import ./helpers { gray }

test "rolls with the same average differ by their farthest swatches" {
  first = gray("A", 50, [49.5, 50.5])
  second = gray("B", 50, [50.0, 50.25, 49.75])
  expect first.difference_from(second) == 0.75 and second.difference_from(first) == 0.75
}

test "a roll's worst swatches needn't be next to each other" {
  expect gray("A", 50, [50.0, 49.5, 50.25, 50.5]).worst_swatches()
    == Pair { first: 1, second: 3, difference: 1.00 }
  expect gray("A", 50, [50.0]).worst_swatches() is none
}

test "yards add up exactly" {
  expect total_yards([gray("A", 0.1, [50.0]), gray("B", 0.2, [50.0])]) == 0.3
  expect total_yards([]) == 0
}
