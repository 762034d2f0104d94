// Why a ceiling for the graph is one for the rolls: the graph allows whatever the buyer would
// accept.
part of sorter

proof fn rivals_are_in_graph(rolls: [Roll], terms: Terms, graph: Graph, available: BitSet) {
  require graph.lengths == rolls.map(roll => roll.yards.units)
  require graph.min_lot == max(terms.min_lot.units, 1)
  require every j in 0..rolls.size {
    every i in 0..j {
      if rolls[i].is_within(terms.tolerance, rolls[j]) returns true { graph.matches[i].has(j) }
    }
  }

  require every at, roll in rolls {
    if may_be_sold(roll, terms) { available.has(at) }
  }

  claim every rival: Rival {
    if is_acceptable(rival, rolls, terms) {
      is_made_from(graph, rival, available)
        and total_sold(graph, rival) == yardage_sold(rival, rolls)
    }
  } by {
    prove every at in 0..rolls.size {
      if rival[at] is some(lot) { lot_length(graph, rival, lot) >= graph.min_lot }
    } by {
      if rival[at] is some(lot) { lot_is_as_long(rolls, graph, rival, at, lot) }
    }
  }
}

// A lot has a roll, so it meets the graph's minimum even if the buyer's is 0.
proof fn lot_is_as_long(rolls: [Roll], graph: Graph, rival: Rival, at: Int, lot: Size) {
  require graph.lengths == rolls.map(roll => roll.yards.units)
  require 0 <= at < rolls.size and lot_of(rival, at) == lot
  claim lot_length(graph, rival, lot) == yardage_in(rival, rolls, lot)
  claim lot_length(graph, rival, lot) >= length_if(graph, at, true)
}
