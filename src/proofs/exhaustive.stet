// Why no grouping sells more than the best of the full subset. The code keeps each subset's best at
// least as good as every way to split off a first lot. A rival is one series of such splits.
part of exhaustive

spec fn is_subset(subset: Int) -> Bool { 0 <= subset < 1 << max_rolls }

spec fn has(subset: Int, roll: Int) -> Bool {
  is_subset(subset) and 0 <= roll < max_rolls and ((subset >> roll) & 1) == 1
}

spec fn subset_length(graph: Graph, subset: Int) -> Int {
  all_rolls(graph).sum(roll => length_if(graph, roll, has(subset, roll)))
}

spec fn is_all_matched(graph: Graph, subset: Int) -> Bool {
  every i in 0..graph.lengths.size {
    every j in 0..graph.lengths.size {
      if i != j and has(subset, i) and has(subset, j) { graph.matches[i].has(j) }
    }
  }
}

// The length is right if there is one, and there is one if the subset would be an acceptable lot.
spec fn is_lot_length(graph: Graph, subset: Int, length: Int?) -> Bool {
  if length is some(known) { return known == subset_length(graph, subset) }
  not is_all_matched(graph, subset) or subset_length(graph, subset) < graph.min_lot
}

spec fn others_in(subset: Int) -> Int { subset & (subset - 1) }

// Neither leaving the lowest roll over, nor a first lot whose `rest` is above `untried`, sells
// more.
spec fn is_unbeaten(lengths: [Int?], bests: [Best], subset: Int, sold: Int, untried: Int) -> Bool {
  0 <= others_in(subset) < bests.size
    and sold >= bests[others_in(subset)].sold
    and every rest in 0..=others_in(subset) {
      if rest > untried
          and (rest & others_in(subset)) == rest
          and lengths.get(subset ^ rest) is some(some(length)) {
        sold >= length + bests[rest].sold
      }
    }
}

// The first lot and the best of what it leaves really do sell this much.
spec fn is_reached(graph: Graph, bests: [Best], subset: Int, best: Best) -> Bool {
  left = others_in(subset) & ~best.first_lot
  is_subset(best.first_lot)
    and 0 <= left < subset
    and left < bests.size
    and best.sold == subset_length(graph, best.first_lot) + bests[left].sold
}

proof fn empty_subset(graph: Graph) { claim subset_length(graph, 0) == 0 }

spec fn lowest(subset: Int) -> Int {
  require is_subset(subset) and subset != 0

  Int(u16(subset).trailing_zeros())
}

proof fn lowest_is_removed(subset: Int) {
  require is_subset(subset) and subset != 0
  claim 0 <= others_in(subset) < subset and has(subset, lowest(subset))
  claim every roll in 0..max_rolls {
    has(others_in(subset), roll) == (has(subset, roll) and roll != lowest(subset))
  }
}

proof fn split_facts(subset: Int, rest: Int, size: Int) {
  require 0 <= size <= max_rolls and 0 < subset < 1 << size
  require is_subset(rest) and (rest & others_in(subset)) == rest
  claim 0 < (subset ^ rest) <= subset
  claim (others_in(subset) & ~(subset ^ rest)) == rest
}

// Counting down by `(rest - 1) & others` reaches every subset of the others.
proof fn none_is_skipped(others: Int, rest: Int) {
  require is_subset(others) and 0 < rest <= others and (rest & others) == rest
  claim every smaller in 0..rest {
    if (smaller & others) == smaller { smaller <= ((rest - 1) & others) }
  }
}

// The subset of the rolls below `count` that are in one of the rival's lots.
spec fn subset_of_lot(rival: Rival, lot: Size, count: Int) -> Int {
  require 0 <= count <= max_rolls
  decreases count
  claim is_subset(result)
  claim every roll in 0..max_rolls {
    has(result, roll) == (roll < count and lot_of(rival, roll) == lot)
  }

  if count == 0 { return 0 }
  lower = subset_of_lot(rival, lot, count - 1)
  if lot_of(rival, count - 1) == lot { with_roll(lower, count - 1) } else { lower }
}

spec fn with_roll(subset: Int, added: Int) -> Int {
  opaque

  require is_subset(subset) and 0 <= added < max_rolls
  claim is_subset(result)
  claim every roll in 0..max_rolls { has(result, roll) == (has(subset, roll) or roll == added) }

  subset | (1 << added)
}

// What's left of a subset once a lot that holds its lowest roll is taken out.
spec fn rest_after(subset: Int, lot: Int) -> Int {
  opaque

  require is_subset(subset) and subset != 0 and is_subset(lot) and has(lot, lowest(subset))
  claim 0 <= result <= others_in(subset) and (result & others_in(subset)) == result
  claim 0 < (subset ^ result) <= subset
  claim every roll in 0..max_rolls {
    has(result, roll) == (has(subset, roll) and not has(lot, roll))
  }

  claim every roll in 0..max_rolls {
    has(subset ^ result, roll) == (has(subset, roll) and has(lot, roll))
  }

  subset & ~lot
}

spec fn sold_from(graph: Graph, rival: Rival, subset: Int) -> Int {
  all_rolls(graph).sum(roll => length_if(graph, roll, is_sold(rival, roll) and has(subset, roll)))
}

// Each of the rival's lots is wholly inside the subset, or wholly outside it.
spec fn splits_no_lot(rival: Rival, subset: Int) -> Bool {
  every i in 0..rival.size {
    every j in 0..rival.size {
      if rival[i] is not none and rival[i] == rival[j] and has(subset, i) { has(subset, j) }
    }
  }
}

spec fn is_solved(graph: Graph, lengths: [Int?], bests: [Best]) -> Bool {
  graph.lengths.size <= max_rolls
    and lengths.size == 1 << graph.lengths.size
    and bests.size == lengths.size
    and bests[0].sold == 0
    and every subset in 1..bests.size { is_lot_length(graph, subset, lengths[subset]) }
    and every subset in 1..bests.size {
      is_unbeaten(lengths, bests, subset, bests[subset].sold, -1)
    }
}

proof fn beats_in_subset(graph: Graph, lengths: [Int?], bests: [Best], rival: Rival, subset: Int) {
  decreases subset
  require is_solved(graph, lengths, bests) and is_allowed(graph, rival)
  require 0 <= subset < bests.size and splits_no_lot(rival, subset)
  claim sold_from(graph, rival, subset) <= bests[subset].sold

  if subset == 0 {
    prove sold_from(graph, rival, 0) == 0
    return
  }

  lowest_is_removed(subset)
  prove is_unbeaten(lengths, bests, subset, bests[subset].sold, -1)
  if lot_of(rival, lowest(subset)) is some(lot) {
    rest = rest_after(subset, subset_of_lot(rival, lot, max_rolls))
    first_lot = subset ^ rest
    prove every roll in 0..rival.size { has(first_lot, roll) == (rival[roll] == lot) }
    prove every roll in 0..rival.size {
      has(rest, roll) == (has(subset, roll) and rival[roll] != lot)
    }

    lot_is_split_off(graph, rival, lot, subset, first_lot, rest)
    prove is_lot_length(graph, first_lot, lengths[first_lot])
    prove bests[subset].sold >= subset_length(graph, first_lot) + bests[rest].sold
    beats_in_subset(graph, lengths, bests, rival, rest)
  } else {
    prove sold_from(graph, rival, subset) == sold_from(graph, rival, others_in(subset))
    beats_in_subset(graph, lengths, bests, rival, others_in(subset))
  }
}

proof fn lot_is_split_off(
  graph: Graph,
  rival: Rival,
  lot: Size,
  subset: Int,
  first_lot: Int,
  rest: Int,
) {
  require is_allowed(graph, rival) and splits_no_lot(rival, subset)
  require every roll in 0..rival.size { has(first_lot, roll) == (rival[roll] == lot) }
  require every roll in 0..rival.size {
    if rival[roll] == lot { has(subset, roll) }
  }

  require every roll in 0..rival.size {
    has(rest, roll) == (has(subset, roll) and rival[roll] != lot)
  }

  claim is_all_matched(graph, first_lot) and splits_no_lot(rival, rest)
  claim subset_length(graph, first_lot) == lot_length(graph, rival, lot)
  claim sold_from(graph, rival, subset)
    == subset_length(graph, first_lot) + sold_from(graph, rival, rest)
}

proof fn full_subset(size: Int) {
  require 0 <= size <= max_rolls
  claim every roll in 0..size { has((1 << size) - 1, roll) }
}

proof fn no_rival_beats(graph: Graph, lengths: [Int?], bests: [Best]) {
  require is_solved(graph, lengths, bests)
  claim every rival: Rival {
    if is_allowed(graph, rival) { total_sold(graph, rival) <= bests[bests.size - 1].sold }
  } by {
    full_subset(graph.lengths.size)
    beats_in_subset(graph, lengths, bests, rival, bests.size - 1)
    prove total_sold(graph, rival) == sold_from(graph, rival, bests.size - 1)
  }
}
