// Which rolls match which. The search works on this graph alone, and knows nothing of color.
import bitset { BitSet }
import ./rolls { Roll }
import ./plan { Terms }

// The positions of some rolls in a Graph.
pub type Group = List<Size>

// Lengths are in hundredths of a yard. A roll isn't among its own matches.
pub type Graph {
  pub readonly lengths: List<Int>,
  pub readonly matches: List<BitSet>,
  pub readonly min_lot: Int,
}

pub fn Graph.new(take lengths: List<Int>, min_lot: Int, is_match: fn(Size, Size) -> Bool) -> Graph {
  var matches = List.filled(lengths.size, BitSet.new())
  for second in 0..lengths.size {
    for first in 0..second {
      if is_match(first, second) {
        matches[first].add(second)
        matches[second].add(first)
      }
    }
  }

  // A lot has at least one roll, even if the buyer sets no minimum.
  Graph { lengths, matches, min_lot: max(min_lot, 1) }
}

pub fn Graph.of_rolls(rolls: [Roll], terms: Terms) -> Graph {
  Graph(rolls.map(roll => roll.yards.units), terms.min_lot.units, (first, second) => {
    rolls[first].is_within(terms.tolerance, rolls[second])
  })
}

pub fn Graph.size(self) -> Size { @lengths.size }
pub fn Graph.length_of(self, group: [Size]) -> Int { group.sum(roll => @lengths[roll]) }

pub fn Graph.fits(self, roll: Size, group: [Size]) -> Bool {
  group.all(member => @matches[roll].has(member))
}

// Returns the graph of just these rolls, which are numbered by their places in `rolls`.
pub fn Graph.part(self, rolls: [Size]) -> Graph {
  Graph(rolls.map(roll => @lengths[roll]), @min_lot, (first, second) => {
    @matches[rolls[first]].has(rolls[second])
  })
}

// Splits these rolls into families, so that no roll matches one in another family. A lot can't
// span two families, so each can be sorted by itself.
pub fn Graph.families(self, take unvisited: BitSet) -> List<Group> {
  var families = List<Group>()
  while unvisited.first_from(0) is some(start) {
    var family: Group = [start], visited = 0
    unvisited.remove(start)
    while visited < family.size {
      for other in @matches[family[visited]].iter() {
        if unvisited.remove(other) { family.push(other) }
      }

      visited += 1
    }

    families.push(family)
  }

  families
}
