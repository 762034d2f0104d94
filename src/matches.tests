import ./helpers { gray }

test "rolls match up to the tolerance, swatch against swatch" {
  rolls = [gray("A", 1, [49.5]), gray("B", 2.5, [50.5]), gray("C", 3, [50.0, 50.51])]
  graph = Graph.of_rolls(rolls, Terms { tolerance: 1, swatch_tolerance: 1, min_lot: 4 })
  expect graph.matches.map(others => others.list()) == [[1], [0, 2], [1]]
  expect graph.lengths == [100, 250, 300] and graph.min_lot == 400
  expect graph.fits(1, [0, 2]) and not graph.fits(0, [1, 2])
}

// Each roll matches the one before it and the one after.
fn chain() -> Graph {
  Graph([10, 20, 30, 40, 50], 1, (first, second) => second == first + 1)
}

test "a graph gives all of its rolls, and what some groups of them measure and sell" {
  graph = Graph([10, 20, 30], 30, (_, _) => true)
  expect graph.every_roll().list() == [0, 1, 2]
  expect graph.total_length([[0], [1, 2]]) == 60 and graph.total_length([]) == 0
  expect graph.sellable(29) == 0 and graph.sellable(30) == 30
}

test "a family is linked only through the rolls that are given" {
  expect chain().families(BitSet.of([0, 1, 2, 3, 4])) == [[0, 1, 2, 3, 4]]
  expect chain().families(BitSet.of([0, 1, 3, 4])) == [[0, 1], [3, 4]]
  expect chain().families(BitSet.new()).is_empty()
}

test "a part keeps its rolls' lengths and matches" {
  part = chain().part([4, 1, 3])
  expect part.lengths == [50, 20, 40]
  expect part.matches.map(others => others.list()) == [[2], [], [0]]
}
