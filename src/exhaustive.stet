// Finds the best lots for a few rolls, by working out the best for every subset of them. A subset
// is a mask, with a bit for each roll.
import ./matches { Graph, Group }

// The work triples with each roll, and is some 20 million steps for this many.
pub const max_rolls = 16

// The best that can be done with a subset. `first_lot` holds its lowest roll, or is 0 if that roll
// is left over.
data Best { sold: Int = 0, lot_count: Int = 0, first_lot: Int = 0 }

fn Best.beats(self, other: Best) -> Bool {
  @sold > other.sold or (@sold == other.sold and @lot_count < other.lot_count)
}

fn without_lowest(subset: Int) -> Int { subset & (subset - 1) }

fn members(graph: Graph, subset: Int) -> Group {
  var group = Group()
  for roll in 0..graph.size() {
    if ((subset >> roll) & 1) == 1 { group.push(roll) }
  }

  group
}

// Returns the length of each subset that would be an acceptable lot, and none for the others.
fn lot_lengths(graph: Graph) -> List<Int?> {
  var all_match: List<Bool> = [true], lengths: List<Int?> = [none]
  for subset in 1..(1 << graph.size()) {
    group = members(graph, subset)
    all_match.push(all_match[without_lowest(subset)] and graph.fits(group[0], group[1..]))
    length = graph.length_of(group)
    lengths.push(if all_match[subset] and length >= graph.min_lot { length } else { none })
  }

  lengths
}

// Returns lots that sell the most fabric, and among those, as few lots as there can be.
pub fn best_lots(graph: Graph) -> List<Group> {
  require graph.size() <= max_rolls

  lengths = lot_lengths(graph)
  var bests: List<Best> = [Best {}]
  for subset in 1..lengths.size {
    others = without_lowest(subset)
    var best = Best { ..bests[others], first_lot: 0 }

    // Try each subset of the others as the rolls that stay out of the lowest roll's lot.
    var rest = others
    loop {
      first_lot = subset ^ rest
      if lengths[first_lot] is some(length) {
        choice = Best {
          sold: length + bests[rest].sold,
          lot_count: 1 + bests[rest].lot_count,
          first_lot,
        }

        if choice.beats(best) { best = choice }
      }

      if rest == 0 { break }
      rest = (rest - 1) & others
    }

    bests.push(best)
  }

  var lots = List<Group>(), left = bests.size - 1
  while left != 0 {
    lot = bests[left].first_lot
    if lot != 0 { lots.push(members(graph, lot)) }
    left = without_lowest(left) & ~lot
  }

  lots
}
