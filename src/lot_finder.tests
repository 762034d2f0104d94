import ./graphs { every_lot, random_graph }

test "it finds a lot exactly when some subset is one" (seed: u32, percent: u8, min_lot: u8) {
  graph = random_graph(seed, 8, 20 + percent % 81, min_lot % 30)
  lots = every_lot(graph)
  for roll in 0..8 {
    match lot_around(graph, roll, graph.every_roll()) {
      :found(lot) => expect lot.has(roll) and lots.has(lot.sorted())
      :impossible => expect not lots.any(lot => lot.has(roll))
      :gave_up => panic("eight rolls are well within the budget")
    }
  }
}

test "it uses only the rolls that it's offered" {
  graph = Graph([50, 50, 50, 50], 150, (_, _) => true)
  expect lot_around(graph, 0, BitSet.of([2, 3])) is :found(lot) and lot.sorted() == [0, 2, 3]
  expect lot_around(graph, 0, BitSet.of([0, 3])) == :impossible
}

test "running out of budget isn't taken to mean that there's no lot" {
  graph = Graph([50, 50, 50, 50], 200, (_, _) => true)
  expect lot_around(graph, 0, graph.every_roll(), budget: 4) == :gave_up
}
