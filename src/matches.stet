// Which rolls match which. The search works on this graph alone, and knows nothing of color.
import bitset { BitSet }
import ./rolls { Roll }
import ./plan { Terms }

// The positions of some rolls in a Graph.
pub type Group = List<Size>

// Lengths are in hundredths of a yard. A roll isn't among its own matches.
pub type Graph {
  pub readonly lengths: List<Int>,
  pub readonly matches: List<BitSet>,
  pub readonly min_lot: Int,
}
  claim @matches.size == @lengths.size and @min_lot >= 1
  claim every length in @lengths { length > 0 }
  claim every first in 0..@matches.size {
    every second in 0..@matches.size { @matches[first].has(second) == @matches[second].has(first) }
  }

pub fn Graph.new(take lengths: List<Int>, min_lot: Int, is_match: fn(Size, Size) -> Bool) -> Graph {
  require every length in lengths { length > 0 }
  claim result.lengths == old lengths and result.min_lot == max(min_lot, 1)
  claim every j in 0..result.size() {
    every i in 0..j { result.matches[i].has(j) == is_match(i, j) }
  }

  var matches = List.filled(lengths.size, BitSet.new())
  for second in 0..lengths.size {
    invariant matches.size == lengths.size
    invariant every i in 0..lengths.size {
      every j in 0..lengths.size { matches[i].has(j) == matches[j].has(i) }
    }

    invariant every j in 0..lengths.size {
      every i in 0..j { matches[i].has(j) == (j < second and is_match(i, j)) }
    }

    for first in 0..second {
      invariant matches.size == lengths.size
      invariant every i in 0..lengths.size {
        every j in 0..lengths.size { matches[i].has(j) == matches[j].has(i) }
      }

      invariant every j in 0..lengths.size {
        every i in 0..j {
          matches[i].has(j) == ((j < second or (j == second and i < first)) and is_match(i, j))
        }
      }

      if is_match(first, second) {
        matches[first].add(second)
        matches[second].add(first)
      }
    }
  }

  // A lot has at least one roll, even if the buyer sets no minimum.
  Graph { lengths, matches, min_lot: max(min_lot, 1) }
}

pub fn Graph.of_rolls(rolls: [Roll], terms: Terms) -> Graph {
  claim result.lengths == rolls.map(roll => roll.yards.units)
  claim result.min_lot == max(terms.min_lot.units, 1)

  // No match is missed. The plan checks that none was made up.
  claim every j in 0..rolls.size {
    every i in 0..j {
      if rolls[i].is_within(terms.tolerance, rolls[j]) returns true { result.matches[i].has(j) }
    }
  }

  Graph(rolls.map(roll => roll.yards.units), terms.min_lot.units, (first, second) => {
    rolls[first].is_within(terms.tolerance, rolls[second])
  })
}

pub fn Graph.size(self) -> Size { @lengths.size }

pub fn Graph.every_roll(self) -> BitSet { BitSet.new().complement(@size()) }

pub fn Graph.length_of(self, group: [Size]) -> Int {
  claim result == @exact_length(group)

  group.sum(roll => @lengths[roll])
}

pub fn Graph.total_length(self, groups: [Group]) -> Int {
  claim result == @exact_total(groups)

  groups.sum(group => @length_of(group))
}

// These are `length_of` and `total_length` for proofs, in which they can't overflow or panic.
pub spec fn Graph.exact_length(self, group: [Size]) -> Int {
  group.sum(roll => @lengths.get(roll) else 0)
}

pub spec fn Graph.exact_total(self, groups: [Group]) -> Int {
  groups.sum(group => @exact_length(group))
}

// A group sells all of its length if it's long enough to be a lot, and otherwise nothing.
pub fn Graph.sellable(self, length: Int) -> Int {
  if length >= @min_lot { length } else { 0 }
}

pub fn Graph.fits(self, roll: Size, group: [Size]) -> Bool {
  group.all(member => @matches[roll].has(member))
}

pub fn Graph.left_over_by(self, lots: [Group]) -> BitSet {
  BitSet.of(lots.flat_map(lot => lot)).complement(@size())
}

// Returns the graph of just these rolls, which are numbered by their places in `rolls`.
pub fn Graph.part(self, rolls: [Size]) -> Graph {
  claim result.size() == rolls.size and result.min_lot == @min_lot
  claim every at, roll in rolls { roll < @size() and result.lengths[at] == @lengths[roll] }
  claim every j in 0..rolls.size {
    every i in 0..j { result.matches[i].has(j) == @matches[rolls[i]].has(rolls[j]) }
  }

  Graph(rolls.map(roll => @lengths[roll]), @min_lot, (first, second) => {
    @matches[rolls[first]].has(rolls[second])
  })
}

// Splits these rolls into families, so that no roll matches one in another family. A lot can't
// span two families, so each can be sorted by itself.
pub fn Graph.families(self, take unvisited: BitSet) -> List<Group> {
  claim every roll: Int {
    if (old unvisited).has(roll) {
      any family in result { family.has(roll) }
    }
  }

  claim every family in result { @is_family(family, old unvisited) }

  var families = List<Group>()
  while unvisited.first_from(0) is some(start) {
    invariant every roll: Int {
      if (old unvisited).has(roll) and not unvisited.has(roll) {
        any family in families { family.has(roll) }
      }
    }

    // No match links a finished family to a roll that's left.
    invariant every i in 0..@size() {
      every j in 0..@size() {
        if unvisited.has(i) and (old unvisited).has(j) and @matches[i].has(j) { unvisited.has(j) }
      }
    }

    spec before = unvisited
    var family: Group = [start], visited = 0
    unvisited.remove(start)
    while visited < family.size {
      invariant is_split(before, family, unvisited)
      invariant every k in 0..visited {
        family[k] < @size() and every roll: Int {
          if @matches[family[k]].has(roll) { not unvisited.has(roll) }
        }
      }

      others = @matches[family[visited]].list()
      for at, other in others {
        invariant every k in 0..at { not unvisited.has(others[k]) }

        if unvisited.remove(other) { family.push(other) }
      }

      visited += 1
    }

    families.push(family)
  }

  families
}

// None of these rolls is listed twice, and none matches one of `among` that isn't listed.
pub spec fn Graph.is_family(self, family: [Size], among: BitSet) -> Bool {
  family.all_distinct(roll => roll) and every roll in family {
    roll < @lengths.size and every other in 0..@lengths.size {
      if among.has(other) and @matches[roll].has(other) { family.has(other) }
    }
  }
}

// Each roll of `whole` is either listed in `taken`, once, or is in `rest`.
spec fn is_split(whole: BitSet, taken: [Size], rest: BitSet) -> Bool {
  taken.all_distinct(roll => roll)
    and every roll in taken { whole.has(roll) and not rest.has(roll) }
    and every roll: Size { whole.has(roll) == (rest.has(roll) or taken.has(roll)) }
}
