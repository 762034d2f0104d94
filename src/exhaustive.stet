// Finds the best lots for a few rolls, by working out the best for every subset of them. A subset
// is a mask, with a bit for each roll.
part proofs/exhaustive

import ./matches { Graph, Group }
import ./rivals { Rival, all_rolls, is_allowed, is_sold, length_if, lot_length, lot_of, total_sold }

// The work triples with each roll, and is some 20 million steps for this many.
pub const max_rolls = 16

// The best that can be done with a subset. `first_lot` holds its lowest roll, or is 0 if that roll
// is left over.
data Best { sold: Int = 0, lot_count: Int = 0, first_lot: Int = 0 }

fn Best.beats(self, other: Best) -> Bool {
  @sold > other.sold or (@sold == other.sold and @lot_count < other.lot_count)
}

fn without_lowest(subset: Int) -> Int { subset & (subset - 1) }

fn members(graph: Graph, subset: Int) -> Group {
  proved require graph.size() <= max_rolls and is_subset(subset)
  claim result.all_distinct(roll => roll)
  claim every roll in result { roll < graph.size() and has(subset, roll) }
  claim graph.exact_length(result) == subset_length(graph, subset)

  var group = Group()
  for roll in 0..graph.size() {
    if ((subset >> roll) & 1) == 1 { group.push(roll) }
  }

  group
}

// Returns the length of each subset that would be an acceptable lot, and none for the others.
fn lot_lengths(graph: Graph) -> List<Int?> {
  proved require graph.size() <= max_rolls
  claim result.size == 1 << graph.size()
  claim every subset in 1..result.size { is_lot_length(graph, subset, result[subset]) }

  var all_match: List<Bool> = [true], lengths: List<Int?> = [none]
  for subset in 1..(1 << graph.size()) {
    invariant all_match.size == subset and lengths.size == subset
    invariant every smaller in 0..subset {
      if is_all_matched(graph, smaller) { all_match[smaller] }
    }

    invariant every smaller in 1..subset { is_lot_length(graph, smaller, lengths[smaller]) }

    group = members(graph, subset)
    all_match.push(all_match[without_lowest(subset)] and graph.fits(group[0], group[1..]))
    length = graph.length_of(group)
    lengths.push(if all_match[subset] and length >= graph.min_lot { length } else { none })
  }

  lengths
}

// Returns lots that sell the most fabric, and among those, as few lots as there can be.
pub fn best_lots(graph: Graph) -> List<Group> {
  require graph.size() <= max_rolls
  claim every rival: Rival {
    if is_allowed(graph, rival) { total_sold(graph, rival) <= graph.exact_total(result) }
  }

  lengths = lot_lengths(graph)
  var bests: List<Best> = [Best {}]
  for subset in 1..lengths.size {
    invariant bests.size == subset and bests[0].sold == 0

    // Each best so far is as good as every way to split its subset, and can really be had.
    invariant every smaller in 1..subset {
      is_unbeaten(lengths, bests, smaller, bests[smaller].sold, -1)
    }

    invariant every smaller in 1..subset { is_reached(graph, bests, smaller, bests[smaller]) }

    proof lowest_is_removed(subset)
    others = without_lowest(subset)
    var best = Best { ..bests[others], first_lot: 0 }

    // Try each subset of the others as the rolls that stay out of the lowest roll's lot.
    var rest = others
    loop {
      invariant is_unbeaten(lengths, bests, subset, best.sold, rest)
      invariant is_reached(graph, bests, subset, best)

      proof split_facts(subset, rest, graph.size())
      first_lot = subset ^ rest
      if lengths[first_lot] is some(length) {
        choice = Best {
          sold: length + bests[rest].sold,
          lot_count: 1 + bests[rest].lot_count,
          first_lot,
        }

        if choice.beats(best) { best = choice }
      }

      if rest == 0 { break }
      proof none_is_skipped(others, rest)
      rest = (rest - 1) & others
    }

    bests.push(best)
  }

  proof no_rival_beats(graph, lengths, bests)
  var lots = List<Group>(), left = bests.size - 1
  while left != 0 {
    invariant graph.exact_total(lots) + bests[left].sold == bests[bests.size - 1].sold

    proof empty_subset(graph)
    lot = bests[left].first_lot
    if lot != 0 { lots.push(members(graph, lot)) }
    left = without_lowest(left) & ~lot
  }

  lots
}
