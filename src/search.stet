// Searches for the lots that make the most fabric sellable. That's NP-hard, so small families of
// rolls are solved exactly and large ones approximately, and the answer says how close it is.
part proofs/search

import bitset { BitSet }
import ./annealing
import ./exhaustive
import ./lot_finder { lot_around }
import ./matches { Graph, Group }
import ./reshaping
import ./rivals {
  Rival, is_allowed, is_made_from, is_sold, length_if, lot_length, lot_of, total_sold,
}

pub data Found {
  lots: List<Group>,
  shortfall: Int,  // no grouping sells more than this much beyond what these lots do
}

// Makes lots from the `available` rolls. The longest lot comes first.
pub fn find_lots(
  graph: Graph,
  available: BitSet,
  exact_up_to: Size = exhaustive.max_rolls,
) -> Found {
  claim every rival: Rival {
    if is_made_from(graph, rival, available) {
      total_sold(graph, rival) <= graph.exact_total(result.lots) + result.shortfall
    }
  }

  hopeful = without_hopeless(graph, available)
  spec among = hopeful
  hopeful_count = hopeful.count()
  families = graph.families(hopeful)
  var lots = List<Group>(), shortfall = 0
  for number, family in families {
    invariant every rival: Rival {
      if is_made_from(graph, rival, among) {
        sold_in_all(graph, rival, families[..number]) <= graph.exact_total(lots) + shortfall
      }
    }

    spec ceiling_before = graph.exact_total(lots) + shortfall
    part = graph.part(family)
    is_exact = family.size <= exact_up_to
    found = if is_exact {
      exhaustive.best_lots(part)
    } else {
      annealed = polished(part, annealing.good_lots(part))
      improved(part, annealed, family.size * reshaping_work_per_roll(hopeful_count))
    }

    if not is_exact { shortfall += part.lengths.sum() - part.total_length(found) }

    spec sold_before = graph.exact_total(lots)
    for done, lot in found {
      invariant graph.exact_total(lots) == sold_before + part.exact_total(found[..done])

      rolls = lot.map(at => family[at])
      prove graph.exact_length(rolls) == part.exact_length(lot)
      lots.push(rolls.sorted())
    }

    proof family_ceiling(
      graph,
      among,
      family,
      part,
      graph.exact_total(lots) + shortfall - ceiling_before,
      is_exact,
    )
  }

  proof families_cover(graph, among, families)
  lots.sort_by(lot => (-graph.length_of(lot), lot[0]))
  Found { lots, shortfall }
}

// Drops the rolls that can't be in any lot, which makes families smaller and the shortfall tighter.
fn without_hopeless(graph: Graph, take rolls: BitSet) -> BitSet {
  claim every rival: Rival {
    if is_made_from(graph, rival, old rolls) { is_made_from(graph, rival, result) }
  }

  var in_some_lot = BitSet.new()
  for roll in rolls.list() {
    if in_some_lot.has(roll) { continue }
    match lot_around(graph, roll, rolls) {
      :found(lot) => in_some_lot.add_all(BitSet.of(lot))
      :impossible => rolls.remove(roll)
      :gave_up => {}
    }
  }

  rolls
}

// A run's rolls share about a quarter of a second's work. A small run needs less than that, and a
// large one gets more, though still less than it takes to anneal.
fn reshaping_work_per_roll(roll_count: Size) -> Int {
  (15_000_000 / roll_count).clamp(8_000, 150_000)
}

// Reshaping only follows annealing, and never replaces it, so it can't cost any run a yard.
fn improved(graph: Graph, lots: List<Group>, budget: Int) -> List<Group> {
  claim result == lots or graph.exact_total(result) > graph.exact_total(lots)

  reshaped = reshaping.better_lots(graph, lots, budget) else return lots
  better = polished(graph, reshaped)
  gain = graph.total_length(better) - graph.total_length(lots)
  if gain > 0 { better } else { lots }
}

// Makes the improvements that a dyer would spot, and that a random search can miss.
fn polished(graph: Graph, take lots: List<Group>) -> List<Group> {
  var leftovers = graph.left_over_by(lots)
  for roll in leftovers.list() {
    if leftovers.has(roll) and lot_around(graph, roll, leftovers) is :found(lot) {
      leftovers.remove_all(BitSet.of(lot))
      lots.push(lot)
    }
  }

  for roll in leftovers.list() {
    if lots.find_where(lot => graph.fits(roll, lot)) is some(at) { lots[at].push(roll) }
  }

  // Annealing doesn't mind how many lots there are, but a buyer would rather have a few long ones.
  lots.sort_by(lot => -graph.length_of(lot))
  for at in reverse 0..lots.size { share_out(graph, edit lots, at) }
  lots
}

// Moves a lot's rolls into the other lots and removes it, if every one of them fits somewhere.
// They match each other already, so several can go to the same lot.
fn share_out(graph: Graph, edit lots: List<Group>, at: Size) {
  rolls = lots.remove(at)
  homes = rolls.filter_map(roll => lots.find_where(lot => graph.fits(roll, lot)))
  if homes.size < rolls.size { return lots.insert(at, rolls) }
  for index, roll in rolls { lots[homes[index]].push(roll) }
}
