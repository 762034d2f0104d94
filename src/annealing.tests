import ./exhaustive
import ./graphs { planted_graph, random_graph, scattered_graph, sold_by }

test "its lots keep the rules" (seed: u32, size: u8, percent: u8, min_lot: u8) {
  graph = random_graph(seed, size % 30, percent % 101, min_lot % 40)
  expect sold_by(graph, good_lots(graph, steps_per_roll: 5)) is not none
}

test "on small dye runs, it sells as much as trying every subset" {
  graph = scattered_graph(each(0..12), 13, 1.5, 300)
  expect sold_by(graph, good_lots(graph)) == sold_by(graph, exhaustive.best_lots(graph))
}

test "it finds lots that were hidden among chance matches" {
  graph = planted_graph(each(0..3), 12, 15)
  expect sold_by(graph, good_lots(graph)) == graph.lengths.sum()
}

test "it finds a lot that needs every roll" {
  graph = Graph(List.filled(200, 50), 10_000, (_, _) => true)
  expect sold_by(graph, good_lots(graph)) == 10_000
}
