// Looks for any one lot that a given roll could be in, by branch and bound. Showing that there's
// none can take exponential time, so the search may give up.
import bitset { BitSet }
import ./matches { Graph, Group }

pub type Outcome = found(Group) | impossible | gave_up

// How many candidates may be weighed for one roll.
const usual_budget = 20_000

data OutOfBudget {}

// Looks for a lot that's made of `roll` and some of `others`.
pub fn lot_around(graph: Graph, roll: Size, others: BitSet, budget: Int = usual_budget) -> Outcome {
  var lot: Group = [roll], left = budget
  is_found = complete(graph, edit lot, matches_among(graph, roll, others), edit left) catch _ {
    return :gave_up
  }

  if is_found { :found(lot) } else { :impossible }
}

// Adds candidates to the lot until it's long enough, or returns false and leaves it as it was.
// Each candidate matches every roll that's already in the lot.
fn complete(graph: Graph, edit lot: Group, take candidates: BitSet, edit budget: Int) -> Bool {
  needed = graph.min_lot - graph.length_of(lot)
  if needed <= 0 { return true }

  while may_supply(graph, copy candidates, needed) {
    choices = candidates.list()
    budget -= choices.size
    if budget < 0 { fail OutOfBudget {} }

    next = choices.max_by(roll => graph.matches[roll].count_shared(candidates))
      else panic("it takes a roll to supply anything")
    candidates.remove(next)
    lot.push(next)
    if complete(graph, edit lot, matches_among(graph, next, candidates), edit budget) {
      return true
    }

    _ = lot.pop()
  }

  false
}

fn matches_among(graph: Graph, roll: Size, others: BitSet) -> BitSet {
  var matches = copy graph.matches[roll]
  matches.retain_all(others)
  matches
}

// Returns false only if no rolls among these both match and reach the length that's needed. It
// splits them into sets in which no two match. A lot gets at most one roll from each set.
fn may_supply(graph: Graph, take rolls: BitSet, needed: Int) -> Bool {
  var at_most = 0
  while at_most < needed {
    if rolls.is_empty() { return false }
    var unmatched = copy rolls, longest = 0
    while unmatched.first_from(0) is some(roll) {
      rolls.remove(roll)
      unmatched.remove(roll)
      unmatched.remove_all(graph.matches[roll])
      longest = max(longest, graph.lengths[roll])
    }

    at_most += longest
  }

  true
}
