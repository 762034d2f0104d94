import random
import ./graphs {
  Shaded, best_of_all, best_of_cuts, every_lot, outlier_graph, random_graph, scattered_graph,
  sold_by,
}

test "small runs get the best grouping there is" (seed: u32, size: u8, percent: u8, min_lot: u8) {
  graph = random_graph(seed, size % 8, 10 + percent % 91, min_lot % 25)
  found = find_lots(graph, graph.every_roll())
  (sold, lot_count) = best_of_all(graph)
  expect sold_by(graph, found.lots) == sold and found.lots.size == lot_count
  expect found.shortfall == 0
}

test "the shortfall of an approximate search is never understated" {
  graph = scattered_graph(each(0..10), 14, 1.3, 300)
  found = find_lots(graph, graph.every_roll(), exact_up_to: 0)
  sold = sold_by(graph, found.lots) else panic("the lots break a rule")
  best = sold_by(graph, exhaustive.best_lots(graph)) else panic("the best lots break a rule")
  expect sold <= best <= sold + found.shortfall
}

test "an approximate search counts each leftover that some lot could have held" {
  // Only two of the first three rolls can be sold, and the fourth matches nothing.
  graph = Graph([50, 60, 70, 80], 100, (first, second) => second == first + 1 and second < 3)
  expect find_lots(graph, graph.every_roll(), exact_up_to: 0)
    == Found { lots: [[1, 2]], shortfall: 50 }
  expect find_lots(graph, graph.every_roll()) == Found { lots: [[1, 2]], shortfall: 0 }
}

test "the shortfall adds up every large family's leftovers, and no small family's" {
  // These are chains of five, three and five rolls, so each has to leave one roll over.
  lengths = [51, 60, 60, 60, 60, 52, 60, 60, 54, 60, 60, 60, 60]
  graph = Graph(lengths, 100, (first, second) => second == first + 1 and second is not 5 | 8)
  (exact_up_to, shortfall) = each((2, 51 + 52 + 54), (3, 51 + 54), (4, 51 + 54), (5, 0))
  found = find_lots(graph, graph.every_roll(), exact_up_to)
  expect sold_by(graph, found.lots) == 600 and found.shortfall == shortfall
}

// Annealing gets a small graph right, so even a shortfall of 0 would seem to be enough. It has to
// be enough whatever annealing finds.
test "an approximate search's ceiling is every roll that's in some lot" (
  seed: u32,
  percent: u8,
  min_lot: u8,
) {
  graph = random_graph(seed, 8, 15 + percent % 40, 8 + min_lot % 12)
  found = find_lots(graph, graph.every_roll(), exact_up_to: 0)
  hopeful = Set.of(every_lot(graph).flat_map(lot => lot)).keys()
  expect sold_by(graph, found.lots) == graph.length_of(hopeful) - found.shortfall
}

test "a roll isn't dropped just because the search for its lot gave up" {
  graph = Graph(List.filled(210, 50), 210 * 50, (_, _) => true)
  expect lot_around(graph, 0, graph.every_roll()) == :gave_up
  expect find_lots(graph, graph.every_roll())
    == Found { lots: [graph.every_roll().list()], shortfall: 0 }
}

test "a roll that isn't available is in no lot" {
  graph = Graph([50, 50, 200], 100, (_, _) => true)
  expect find_lots(graph, BitSet.of([0, 1])).lots == [[0, 1]]
  expect find_lots(graph, BitSet.of([0])).lots.is_empty()
}

test "many rolls that all match make one lot" {
  graph = Graph(List.filled(60, 50), each(0, 50, 200, 3_000), (_, _) => true)
  expect find_lots(graph, graph.every_roll())
    == Found { lots: [graph.every_roll().list()], shortfall: 0 }
}

test "a run that can all be sold is, however many rolls a lot takes" {
  graph = outlier_graph(each(0..3), each(2, 3, 4), each(8, 20, 35, 55))
  expect sold_by(graph, find_lots(graph, graph.every_roll()).lots) == graph.lengths.sum()
}

test "a run of a few long lots sells as much as cutting it by shade, in any order" {
  var rng = random.new(each(0..30)), rolls = List<Shaded>()
  is_one_length = each(true, false)
  for shade in 0..rng.between(4, 7) {
    for _ in 0..rng.between(2, 16) {
      rolls.push(Shaded { shade, length: if is_one_length { 100 } else { rng.between(40, 120) } })
    }
  }

  rng.shuffle(edit rolls)
  reach = rng.between(1, 2)

  // The run is hardest when its lots have little to spare.
  var min_lot = 100 * rng.between(8, 16)
  best = best_of_cuts(rolls, reach, min_lot)
  while best > 0 and best_of_cuts(rolls, reach, min_lot + 50) == best { min_lot += 50 }

  graph = Graph(rolls.map(roll => roll.length), min_lot, (first, second) => {
    (rolls[first].shade - rolls[second].shade).abs() <= reach
  })

  expect sold_by(graph, find_lots(graph, graph.every_roll()).lots) is some(sold) and sold >= best
}

// These figures are what annealing's lots sell once they're filled and merged, with no reshaping.
test "a large run sells at least as much as annealing alone finds" {
  (min_lot, annealed) =
    each((400, 11_707), (800, 11_129), (1_000, 10_009), (1_200, 9_514), (1_500, 7_669))
  graph = scattered_graph(min_lot, 150, 1.3, min_lot)
  found = find_lots(graph, graph.every_roll())
  expect sold_by(graph, found.lots) is some(sold) and sold >= annealed
}

test "a roll that's in no lot adds nothing to the shortfall, even among many matches" {
  // These are eight sets of five, and a roll matches all but its own set. So a lot has eight rolls.
  graph = Graph(List.filled(40, 50), 9 * 50, (first, second) => first % 8 != second % 8)
  expect find_lots(graph, graph.every_roll()) == Found { lots: [], shortfall: 0 }
}
