// Helpers for testing the search.
import random
import ./matches { Graph, Group }

// Rolls of 1 to 9 units, any two of which match by the given chance.
pub fn random_graph(seed: Int, size: Size, percent: Int, min_lot: Int) -> Graph {
  var rng = random.new(seed)
  lengths = List.filled_by(size, _ => 1 + rng.below(9))
  Graph(lengths, min_lot, (_, _) => rng.below(100) < percent)
}

// Returns what these lots sell, or none if they break a rule.
pub fn sold_by(graph: Graph, lots: [Group]) -> Int? {
  var seen = Set<Size>(), sold = 0
  for lot in lots {
    var length = 0
    for roll in lot {
      if seen.has(roll) { return none }
      if lot.any(other => other != roll and not graph.matches[roll].has(other)) { return none }
      seen.add(roll)
      length += graph.lengths[roll]
    }

    if length < graph.min_lot { return none }
    sold += length
  }

  sold
}

fn subsets(size: Size) -> List<Group> {
  if size == 0 { return [[]] }
  smaller = subsets(size - 1)
  smaller + smaller.map(subset => subset + [size - 1])
}

pub fn every_lot(graph: Graph) -> List<Group> {
  subsets(graph.size()).filter(subset => sold_by(graph, [subset]) is not none)
}

// The slow model. It tries every way to leave each roll over, add it to a lot or start a lot with
// it, and returns the most that can be sold and the fewest lots that sell that much.
pub fn best_of_all(graph: Graph, lots: List<Group> = [], roll: Size = 0) -> (Int, Int) {
  if roll == graph.size() {
    sold = sold_by(graph, lots) else return (0, 0)
    return (sold, lots.size)
  }

  var choices: List<List<Group>> = [lots, lots + [[roll]]]
  for at, lot in lots {
    var joined = copy lots
    joined[at].push(roll)
    if lot.all(other => graph.matches[roll].has(other)) { choices.push(joined) }
  }

  outcomes = choices.map(choice => best_of_all(graph, choice, roll + 1))
  outcomes.min_by(((sold, count)) => (-sold, count)) else panic("there's always a choice")
}

// Rolls scattered around one color, as a dye run's are, that match if they're within `reach`.
pub fn scattered_graph(seed: Int, size: Size, reach: F64, min_lot: Int) -> Graph {
  var rng = random.new(seed)
  lengths = List.filled_by(size, _ => rng.between(40, 120))
  points = List.filled_by(size, _ => (rng.normal(), rng.normal() * 0.6, rng.normal() * 0.6))
  Graph(lengths, min_lot, (first, second) => {
    (p, q) = (points[first], points[second])
    (p.0 - q.0).hypot(p.1 - q.1).hypot(p.2 - q.2) <= reach
  })
}

// Rolls that can all be sold, in lots of five with nothing to spare, among many other matches.
pub fn planted_graph(seed: Int, lot_count: Size, percent: Int) -> Graph {
  var rng = random.new(seed)
  Graph(List.filled(5 * lot_count, 60), 300, (first, second) => {
    first % lot_count == second % lot_count or rng.below(100) < percent
  })
}

// Rolls that can all be sold. Each lot has a few outliers, which don't match those of the other
// lots, and it needs its share of the remaining rolls, which match everything.
pub fn outlier_graph(seed: Int, lot_count: Size, lot_size: Size) -> Graph {
  var rng = random.new(seed)
  lengths = List.filled_by(lot_count * lot_size, _ => rng.between(40, 120))
  var planted = List.filled(lot_count, 0)
  for roll, length in lengths { planted[roll % lot_count] += length }

  outlier_count = lot_count * (1 + rng.below(3))
  min_lot = (planted.min() else panic("there's a lot")) * 9 / 10
  Graph(lengths, min_lot, (first, second) => {
    first % lot_count == second % lot_count or second >= outlier_count
  })
}

// A roll in a run whose shades lie along a line.
pub data Shaded { shade: Int, length: Int }

// A model for runs too large for `best_of_all`. It puts the rolls in order of shade, and returns
// the most that's sold by cutting that row into lots. If they're all one length, nothing sells
// more.
pub fn best_of_cuts(rolls: [Shaded], reach: Int, min_lot: Int) -> Int {
  row = rolls.sorted_by(roll => roll.shade)
  var bests: List<Int> = [0]
  for last in 0..row.size {
    var best = bests[last], length = 0
    for first in reverse 0..=last {
      if row[last].shade - row[first].shade > reach { break }
      length += row[first].length
      if length >= min_lot { best = max(best, bests[first] + length) }
    }

    bests.push(best)
  }

  bests[row.size]
}
