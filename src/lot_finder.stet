// Looks for any one lot that a given roll could be in, by branch and bound. Showing that there's
// none can take exponential time, so the search may give up.
part proofs/lot_finder

import bitset { BitSet }
import ./matches { Graph, Group }
import ./rivals { Rival, is_allowed, is_made_from, is_sold, length_if, lot_of, share }

pub type Outcome = found(Group) | impossible | gave_up

// How many candidates may be weighed for one roll.
const usual_budget = 20_000

data OutOfBudget {}

// Looks for a lot that's made of `roll` and some of `others`.
pub fn lot_around(graph: Graph, roll: Size, others: BitSet, budget: Int = usual_budget) -> Outcome {
  claim if result is :impossible {
    every rival: Rival {
      if is_made_from(graph, rival, others) { not is_sold(rival, roll) }
    }
  }

  candidates = matches_among(graph, roll, others)
  spec offered = candidates
  var lot: Group = [roll], left = budget
  is_found = complete(graph, edit lot, candidates, edit left) catch _ { return :gave_up }

  proof if not is_found { never_sold(graph, roll, others, offered) }
  if is_found { :found(lot) } else { :impossible }
}

// No lot of any grouping gets as much as `needed` from these rolls.
spec fn cannot_supply(graph: Graph, rolls: BitSet, needed: Int) -> Bool {
  every rival: Rival {
    every lot: Size {
      if is_allowed(graph, rival) { share(graph, rival, lot, rolls) < needed }
    }
  }
}

// Adds candidates to the lot until it's long enough, or returns false and leaves it as it was.
// Each candidate matches every roll that's already in the lot.
fn complete(graph: Graph, edit lot: Group, take candidates: BitSet, edit budget: Int) -> Bool {
  claim if succeeds and not result {
    lot == old lot and cannot_supply(graph, old candidates, graph.min_lot - graph.exact_length(lot))
  }

  needed = graph.min_lot - graph.length_of(lot)
  if needed <= 0 { return true }

  while may_supply(graph, copy candidates, needed) {
    invariant lot == old lot

    spec before = candidates
    choices = candidates.list()
    budget -= choices.size
    if budget < 0 { fail OutOfBudget {} }

    next = choices.max_by(roll => graph.matches[roll].count_shared(candidates))
      else panic("it takes a roll to supply anything")
    candidates.remove(next)
    lot.push(next)
    partners = matches_among(graph, next, candidates)
    spec offered = partners
    if complete(graph, edit lot, partners, edit budget) { return true }

    proof with_or_without(graph, before, candidates, offered, next, needed)
    _ = lot.pop()
  }

  false
}

fn matches_among(graph: Graph, roll: Size, others: BitSet) -> BitSet {
  claim roll < graph.lengths.size
  claim every other: Int {
    result.has(other) == (graph.matches[roll].has(other) and others.has(other))
  }

  var matches = copy graph.matches[roll]
  matches.retain_all(others)
  matches
}

// Returns false only if no rolls among these both match and reach the length that's needed. It
// splits them into sets in which no two match. A lot gets at most one roll from each set.
fn may_supply(graph: Graph, take rolls: BitSet, needed: Int) -> Bool {
  claim result or cannot_supply(graph, old rolls, needed)

  var at_most = 0
  while at_most < needed {
    if rolls.is_empty() {
      proof shares_of_nothing(graph, rolls)
      return false
    }

    var unmatched = copy rolls, longest = 0
    while unmatched.first_from(0) is some(roll) {
      invariant longest >= 0

      // A lot loses at most one roll to this set, and then has no others in `unmatched`.
      invariant every rival: Rival {
        every lot: Size {
          if is_allowed(graph, rival) {
            spec lost = share(graph, rival, lot, old rolls) - share(graph, rival, lot, rolls)
            lost <= at_most
              or (lost <= at_most + longest and every other in 0..rival.size {
                if rival[other] == lot { not unmatched.has(other) }
              })
          }
        }
      }

      spec before = rolls
      rolls.remove(roll)
      proof shares_after_removal(graph, before, rolls, roll)
      unmatched.remove(roll)
      unmatched.remove_all(graph.matches[roll])
      longest = max(longest, graph.lengths[roll])
    }

    at_most += longest
  }

  true
}
