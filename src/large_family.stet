// Finds good lots for a family that's too large to solve exactly. It anneals, and then it reshapes
// those lots. After each search it makes the improvements that a dyer would spot, and that a random
// search can miss.
import bitset { BitSet }
import ./annealing
import ./lot_finder { lot_around }
import ./matches { Graph, Group }
import ./reshaping

// `rolls_in_run` counts the rolls of every family, since they share reshaping's budget.
pub fn good_lots(family: Graph, rolls_in_run: Size) -> List<Group> {
  // Reshaping can't cost a run a yard.
  claim if filled_and_merged(family, annealing.good_lots(family)) returns annealed {
    result == annealed or family.exact_total(result) > family.exact_total(annealed)
  }

  annealed = filled_and_merged(family, annealing.good_lots(family))
  budget = reshaping.budget_for(family, rolls_in_run)
  better = reshaping.better_lots(family, annealed, budget) else return annealed
  reshaped = filled_and_merged(family, better)
  if family.total_length(reshaped) > family.total_length(annealed) { reshaped } else { annealed }
}

fn filled_and_merged(graph: Graph, take lots: List<Group>) -> List<Group> {
  fill_from_leftovers(graph, edit lots)
  merge_lots(graph, edit lots)
  lots
}

// Makes new lots of the leftovers where it can, and puts each of the rest in a lot that it fits.
fn fill_from_leftovers(graph: Graph, edit lots: List<Group>) {
  var leftovers = graph.left_over_by(lots)
  for roll in leftovers.list() {
    if leftovers.has(roll) and lot_around(graph, roll, leftovers) is :found(lot) {
      leftovers.remove_all(BitSet.of(lot))
      lots.push(lot)
    }
  }

  for roll in leftovers.list() {
    if lots.find_where(lot => graph.fits(roll, lot)) is some(at) { lots[at].push(roll) }
  }
}

// The searches don't mind how many lots there are, but a buyer would rather have a few long ones.
fn merge_lots(graph: Graph, edit lots: List<Group>) {
  lots.sort_by(lot => -graph.length_of(lot))
  for at in reverse 0..lots.size { share_out(graph, edit lots, at) }
}

// Moves a lot's rolls into the other lots and removes it, if every one of them fits somewhere.
// They match each other already, so several can go to the same lot.
fn share_out(graph: Graph, edit lots: List<Group>, at: Size) {
  rolls = lots.remove(at)
  homes = rolls.filter_map(roll => lots.find_where(lot => graph.fits(roll, lot)))
  if homes.size < rolls.size { return lots.insert(at, rolls) }
  for index, roll in rolls { lots[homes[index]].push(roll) }
}
