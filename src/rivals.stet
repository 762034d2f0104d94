// The terms in which to prove that no grouping sells more than a ceiling. None of this runs.
import bitset { BitSet }
import ./matches { Graph }

// Some other way to group a graph's rolls: each roll's lot number, or none if it's left over.
pub type Rival = List<Size?>

pub spec fn lot_of(rival: Rival, roll: Int) -> Size? {
  if 0 <= roll < rival.size { rival[roll] } else { none }
}

pub spec fn is_sold(rival: Rival, roll: Int) -> Bool { lot_of(rival, roll) is not none }

pub spec fn length_if(graph: Graph, roll: Int, counts: Bool) -> Int {
  if counts and 0 <= roll < graph.lengths.size { graph.lengths[roll] } else { 0 }
}

pub spec fn all_rolls(graph: Graph) -> [Int] { range_list(0, graph.lengths.size) }

pub spec fn total_sold(graph: Graph, rival: Rival) -> Int {
  all_rolls(graph).sum(roll => length_if(graph, roll, is_sold(rival, roll)))
}

pub spec fn lot_length(graph: Graph, rival: Rival, lot: Size) -> Int {
  all_rolls(graph).sum(roll => length_if(graph, roll, lot_of(rival, roll) == lot))
}

spec fn contribution(graph: Graph, rival: Rival, lot: Size, rolls: BitSet, roll: Int) -> Int {
  if 0 <= roll < graph.lengths.size and lot_of(rival, roll) == lot and rolls.has(roll) {
    graph.lengths[roll]
  } else {
    0
  }
}

// How much of one of the rival's lots comes from these rolls.
pub spec fn share(graph: Graph, rival: Rival, lot: Size, rolls: BitSet) -> Int {
  all_rolls(graph).sum(roll => contribution(graph, rival, lot, rolls, roll))
}

// Any two rolls in a lot match, and each lot is long enough.
pub spec fn is_allowed(graph: Graph, rival: Rival) -> Bool {
  rival.size == graph.lengths.size
    and every i in 0..rival.size {
      every j in 0..rival.size {
        if i != j and rival[i] is not none and rival[i] == rival[j] { graph.matches[i].has(j) }
      }
    }
    and every roll in 0..rival.size {
      if rival[roll] is some(lot) { lot_length(graph, rival, lot) >= graph.min_lot }
    }
}

// The rival is allowed, and sells only rolls that are among these.
pub spec fn is_made_from(graph: Graph, rival: Rival, rolls: BitSet) -> Bool {
  is_allowed(graph, rival) and every roll in 0..rival.size {
    if rival[roll] is not none { rolls.has(roll) }
  }
}

// If `after` has each of a lot's rolls that `before` has, except perhaps for `removed`, then the
// lot loses no more than that roll.
pub proof fn share_without(
  graph: Graph,
  rival: Rival,
  lot: Size,
  before: BitSet,
  after: BitSet,
  removed: Int,
) {
  require every roll in 0..graph.lengths.size {
    if lot_of(rival, roll) == lot and before.has(roll) and roll != removed { after.has(roll) }
  }

  claim share(graph, rival, lot, before)
    <= share(graph, rival, lot, after) + length_if(graph, removed, lot_of(rival, removed) == lot)

  sum_le_except(
    graph.lengths.size,
    removed,
    length_if(graph, removed, lot_of(rival, removed) == lot),
    roll => contribution(graph, rival, lot, before, roll),
    roll => contribution(graph, rival, lot, after, roll),
  )
}

// If `f` is at most `g`, apart from an `extra` at one place, then so are their sums.
proof fn sum_le_except(size: Int, at: Int, extra: Int, f: fn(Int) -> Int, g: fn(Int) -> Int) {
  decreases size
  require extra >= 0
  require every i in 0..size {
    f(i) <= g(i) + if i == at { extra } else { 0 }
  }

  claim range_list(0, size).sum(f) <= range_list(0, size).sum(g) + if at < size { extra } else { 0 }

  if size > 0 { sum_le_except(size - 1, at, extra, f, g) }
}

// A lot is no longer than one of its rolls and its share of a set that has all the others.
pub proof fn lot_around_roll(graph: Graph, rival: Rival, lot: Size, center: Int, others: BitSet) {
  require every roll in 0..graph.lengths.size {
    if lot_of(rival, roll) == lot and roll != center { others.has(roll) }
  }

  claim lot_length(graph, rival, lot)
    <= share(graph, rival, lot, others) + length_if(graph, center, true)

  sum_le_except(
    graph.lengths.size,
    center,
    length_if(graph, center, true),
    roll => length_if(graph, roll, lot_of(rival, roll) == lot),
    roll => contribution(graph, rival, lot, others, roll),
  )
}
