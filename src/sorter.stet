// Sorts a dye run: the search proposes lots, and the plan checks them against the rolls themselves.
part proofs/sorter

import bitset { BitSet }
import ./matches { Graph }
import ./plan { Plan, Proposal, Terms, is_even, is_on_shade }
import ./rivals { Rival, is_made_from, is_sold, length_if, lot_length, lot_of, total_sold }
import ./rolls { Roll, Yards, hundredths, total_yards }
import ./search

pub data Sorted {
  plan: Plan,
  shortfall: Yards,  // no grouping sells more than this much beyond what the plan does
}

// It has no clock or outside source of chance, so the same rolls always give the same lots.
pub fn sort_rolls(rolls: [Roll], terms: Terms) -> Sorted uses nothing {
  claim identical(result.plan.terms, terms)
  claim result.plan.accounts_for(rolls)

  // No grouping that the buyer would accept sells more than the plan does, plus the shortfall.
  claim every rival: Rival {
    if is_acceptable(rival, rolls, terms) {
      yardage_sold(rival, rolls)
        <= result.plan.lots.sum(lot => hundredths(lot.rolls)) + result.shortfall.units
    }
  }

  var available = BitSet.new()
  for at, roll in rolls {
    invariant every done in 0..at {
      if may_be_sold(rolls[done], terms) { available.has(done) }
    }

    if terms.exclusion_of(roll) is none { available.add(at) }
  }

  graph = Graph.of_rolls(rolls, terms)
  proof rivals_are_in_graph(rolls, terms, graph, available)
  found = search.find_lots(graph, available)
  var proposal = Proposal { lot_count: found.lots.size, lot_numbers: rolls.map(_ => none) }
  for number, lot in found.lots {
    for at in lot { proposal.lot_numbers[at] = number }
  }

  plan = Plan.from_proposal(rolls, terms, proposal) catch _ {
    panic("the search proposed a lot that breaks the buyer's terms")
  }

  // The shortfall is measured from the search's lots, so it would be too low if they shared a roll.
  if plan.lots.sum(lot => total_yards(lot.rolls).units) != graph.total_length(found.lots) {
    panic("the search counted fabric that the plan doesn't sell")
  }

  Sorted { plan, shortfall: Yards.units(found.shortfall) }
}

// No roll in a lot is uneven, off shade or reserved, any two rolls in a lot match, and no lot is
// too short.
pub spec fn is_acceptable(rival: Rival, rolls: [Roll], terms: Terms) -> Bool {
  rival.size == rolls.size
    and every at, roll in rolls {
      if rival[at] is some(lot) {
        may_be_sold(roll, terms) and yardage_in(rival, rolls, lot) >= terms.min_lot.units
      }
    }
    and every j in 0..rolls.size {
      every i in 0..j {
        if rival[i] is not none and rival[i] == rival[j] { is_match(rolls[i], rolls[j], terms) }
      }
    }
}

// This says again what `Terms.exclusion_of` decides, so that a slip there fails the proof.
spec fn may_be_sold(roll: Roll, terms: Terms) -> Bool {
  is_even(roll, terms.swatch_tolerance)
    and is_on_shade(roll, terms.standard)
    and not terms.reserved.has(roll.name)
}

spec fn is_match(first: Roll, second: Roll, terms: Terms) -> Bool {
  first.is_within(terms.tolerance, second) returns _ and first.is_within(terms.tolerance, second)
}

// These are in hundredths of a yard.
pub spec fn yardage_sold(rival: Rival, rolls: [Roll]) -> Int {
  range_list(0, rolls.size).sum(at => if is_sold(rival, at) { yardage_at(rolls, at) } else { 0 })
}

spec fn yardage_in(rival: Rival, rolls: [Roll], lot: Size) -> Int {
  range_list(0, rolls.size)
    .sum(at => if lot_of(rival, at) == lot { yardage_at(rolls, at) } else { 0 })
}

spec fn yardage_at(rolls: [Roll], at: Int) -> Int {
  if 0 <= at < rolls.size { rolls[at].yards.units } else { 0 }
}
