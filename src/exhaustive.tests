import ./graphs { best_of_all, random_graph, sold_by }

test "the longest lot isn't taken if two shorter ones sell more" {
  chain = Graph([40, 60, 60, 40], 100, (first, second) => second == first + 1)
  expect best_lots(chain) == [[0, 1], [2, 3]]
}

test "rolls that all match make one lot" {
  lots = best_lots(Graph(List.filled(max_rolls, 50), 100, (_, _) => true))
  expect lots.size == 1 and lots[0].size == max_rolls
}

test "it does as well as trying every grouping" (seed: u32, size: u8, percent: u8, min_lot: u8) {
  graph = random_graph(seed, size % 8, 20 + percent % 81, min_lot % 25)
  lots = best_lots(graph)
  (sold, lot_count) = best_of_all(graph)
  expect sold_by(graph, lots) == sold and lots.size == lot_count
}
