// Searches for the lots that make the most fabric sellable. That's NP-hard, so small families of
// rolls are solved exactly and large ones approximately, and the answer says how close it is.
part proofs/search

import bitset { BitSet }
import ./exhaustive
import ./large_family
import ./lot_finder { lot_around }
import ./matches { Graph, Group }
import ./rivals {
  Rival, is_allowed, is_made_from, is_sold, length_if, lot_length, lot_of, total_sold,
}

pub data Found {
  lots: List<Group>,
  shortfall: Int,  // no grouping sells more than this much beyond what these lots do
}

// Makes lots from the `available` rolls. The longest lot comes first.
pub fn find_lots(
  graph: Graph,
  available: BitSet,
  exact_up_to: Size = exhaustive.max_rolls,
) -> Found {
  claim every rival: Rival {
    if is_made_from(graph, rival, available) {
      total_sold(graph, rival) <= graph.exact_total(result.lots) + result.shortfall
    }
  }

  hopeful = without_hopeless(graph, available)
  spec among = hopeful
  hopeful_count = hopeful.count()
  families = graph.families(hopeful)
  var lots = List<Group>(), shortfall = 0
  for number, family in families {
    invariant every rival: Rival {
      if is_made_from(graph, rival, among) {
        sold_in_all(graph, rival, families[..number]) <= graph.exact_total(lots) + shortfall
      }
    }

    spec ceiling_before = graph.exact_total(lots) + shortfall
    part = graph.part(family)
    is_exact = family.size <= exact_up_to
    found = if is_exact {
      exhaustive.best_lots(part)
    } else {
      large_family.good_lots(part, rolls_in_run: hopeful_count)
    }

    if not is_exact { shortfall += part.lengths.sum() - part.total_length(found) }

    spec sold_before = graph.exact_total(lots)
    for done, lot in found {
      invariant graph.exact_total(lots) == sold_before + part.exact_total(found[..done])

      rolls = lot.map(at => family[at])
      prove graph.exact_length(rolls) == part.exact_length(lot)
      lots.push(rolls.sorted())
    }

    proof family_ceiling(
      graph,
      among,
      family,
      part,
      graph.exact_total(lots) + shortfall - ceiling_before,
      is_exact,
    )
  }

  proof families_cover(graph, among, families)
  lots.sort_by(lot => (-graph.length_of(lot), lot[0]))
  Found { lots, shortfall }
}

// Drops the rolls that can't be in any lot, which makes families smaller and the shortfall tighter.
fn without_hopeless(graph: Graph, take rolls: BitSet) -> BitSet {
  claim every rival: Rival {
    if is_made_from(graph, rival, old rolls) { is_made_from(graph, rival, result) }
  }

  var in_some_lot = BitSet.new()
  for roll in rolls.list() {
    if in_some_lot.has(roll) { continue }
    match lot_around(graph, roll, rolls) {
      :found(lot) => in_some_lot.add_all(BitSet.of(lot))
      :impossible => rolls.remove(roll)
      :gave_up => {}
    }
  }

  rolls
}
