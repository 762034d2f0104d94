import ./annealing
import ./exhaustive
import ./graphs { random_graph, scattered_graph, sold_by }

test "any lots that it returns keep the rules, and sell more" (
  seed: u32,
  size: u8,
  percent: u8,
  min_lot: u8,
) {
  graph = random_graph(seed, size % 80, percent % 101, min_lot % 60)
  rough = annealing.good_lots(graph, steps_per_roll: 1)
  better = better_lots(graph, rough, 10_000) else return
  expect sold_by(graph, better) is some(sold) and sold > graph.total_length(rough)
}

test "on small dye runs, it gets from no lots to the best, and no further" {
  graph = scattered_graph(each(0..12), 13, 1.5, 250)
  best = exhaustive.best_lots(graph)
  expect sold_by(graph, better_lots(graph, [], 100_000) else []) == sold_by(graph, best)
  expect better_lots(graph, best, 100_000) is none
}

test "it leaves sold rolls over if that sells more" {
  // The first five rolls all match, and each of the last two matches just one of them.
  graph =
    Graph([10, 10, 29, 29, 29, 90, 90], 100, (first, second) => second < 5 or second == first + 5)
  expect better_lots(graph, [[0, 1, 2, 3, 4]], 10_000).map(lots => lots.sorted())
    == [[0, 5], [1, 6]]
}
