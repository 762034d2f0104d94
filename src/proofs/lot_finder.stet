// Why a roll is in no lot, if the search for one comes to an end without finding it.
part of lot_finder

proof fn shares_of_nothing(graph: Graph, rolls: BitSet) {
  require every roll in 0..graph.lengths.size { not rolls.has(roll) }
  claim every rival: Rival {
    every lot: Size { share(graph, rival, lot, rolls) == 0 }
  }
}

proof fn shares_after_removal(graph: Graph, before: BitSet, after: BitSet, removed: Size) {
  require every roll: Int {
    if before.has(roll) and roll != removed { after.has(roll) }
  }

  claim every rival: Rival {
    every lot: Size {
      share(graph, rival, lot, before)
        <= share(graph, rival, lot, after)
          + length_if(graph, removed, lot_of(rival, removed) == lot)
    }
  } by {
    rivals.share_without(graph, rival, lot, before, after, removed)
  }
}

// A lot either has `next`, and then only its matches, or it does without.
proof fn with_or_without(
  graph: Graph,
  rolls: BitSet,
  rest: BitSet,
  partners: BitSet,
  next: Size,
  needed: Int,
) {
  require next < graph.lengths.size
  require every roll: Int {
    if rolls.has(roll) and roll != next { rest.has(roll) }
  }

  require every roll: Int {
    if rest.has(roll) and graph.matches[next].has(roll) { partners.has(roll) }
  }

  require cannot_supply(graph, partners, needed - graph.lengths[next])
  claim if cannot_supply(graph, rest, needed) { cannot_supply(graph, rolls, needed) }

  if cannot_supply(graph, rest, needed) {
    prove every rival: Rival {
      every lot: Size {
        if is_allowed(graph, rival) { share(graph, rival, lot, rolls) < needed }
      }
    } by {
      if lot_of(rival, next) == lot {
        rivals.share_without(graph, rival, lot, rolls, partners, next)
      } else {
        // This lot does without.
        rivals.share_without(graph, rival, lot, rolls, rest, next)
      }
    }
  }
}

proof fn never_sold(graph: Graph, roll: Size, others: BitSet, partners: BitSet) {
  require roll < graph.lengths.size
  require every other: Int {
    if others.has(other) and graph.matches[roll].has(other) { partners.has(other) }
  }

  require cannot_supply(graph, partners, graph.min_lot - graph.lengths[roll])
  claim every rival: Rival {
    if is_made_from(graph, rival, others) { not is_sold(rival, roll) }
  } by {
    if lot_of(rival, roll) is some(lot) {
      rivals.lot_around_roll(graph, rival, lot, roll, partners)
    }
  }
}
