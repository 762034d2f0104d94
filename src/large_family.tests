import ./graphs { random_graph, sold_by }

test "leftovers that add up to a lot are made into one" {
  graph = Graph([100, 60, 40], 100, (first, _) => first == 1)
  expect filled_and_merged(graph, [[0]]) == [[0], [1, 2]]
}

test "filling and merging keep the rules, and leave over no roll that fits a lot" (
  seed: u32,
  percent: u8,
  min_lot: u8,
) {
  graph = random_graph(seed, 25, percent % 101, min_lot % 30)
  rough = annealing.good_lots(graph, steps_per_roll: 1)
  lots = filled_and_merged(graph, rough)
  expect sold_by(graph, lots) is some(sold) and sold >= graph.total_length(rough)
  for roll in 0..graph.size() {
    expect lots.any(lot => lot.has(roll)) or not lots.any(lot => graph.fits(roll, lot))
  }
}
