// Sorts a dye run: the search proposes lots, and the plan checks them against the rolls themselves.
import bitset { BitSet }
import ./matches { Graph }
import ./plan { Plan, Proposal, Terms }
import ./rolls { Roll, Yards }
import ./search

pub data Sorted {
  plan: Plan,
  shortfall: Yards,  // no grouping sells more than this much beyond what the plan does
}

pub fn sort_rolls(rolls: [Roll], terms: Terms) -> Sorted {
  claim result.plan.terms == terms
  claim result.plan.accounts_for(rolls)

  var even_rolls = BitSet.new()
  for at, roll in rolls {
    if terms.reason_to_hold(roll) is none { even_rolls.add(at) }
  }

  found = search.find_lots(Graph.of_rolls(rolls, terms), even_rolls)
  var proposal = Proposal { lot_count: found.lots.size, lot_numbers: rolls.map(_ => none) }
  for number, lot in found.lots {
    for at in lot { proposal.lot_numbers[at] = number }
  }

  plan = Plan.from_proposal(rolls, terms, proposal) catch _ {
    panic("the search proposed a lot that breaks the buyer's terms")
  }

  Sorted { plan, shortfall: Yards.units(found.shortfall) }
}
