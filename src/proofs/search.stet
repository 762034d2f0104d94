// Why the families' ceilings add up to one for the whole run. Each of a rival's lots lies inside
// one family, so what the rival does with a family is a grouping of that family by itself.
part of search

spec fn sold_in(graph: Graph, rival: Rival, rolls: [Size]) -> Int {
  rolls.sum(roll => length_if(graph, roll, is_sold(rival, roll)))
}

spec fn sold_in_all(graph: Graph, rival: Rival, families: [Group]) -> Int {
  families.sum(family => sold_in(graph, rival, family))
}

// A sum over `0..size` is at most the sum over a list that has every number that adds to it.
proof fn sum_is_covered(size: Int, listed: [Size], f: fn(Int) -> Int) {
  require every at in listed { f(at) >= 0 }
  require every at in 0..size {
    f(at) <= 0 or any each in listed { each == at }
  }

  claim range_list(0, size).sum(f) <= listed.sum(at => f(at))

  sum_below_is_covered(size, listed, f)
}

proof fn sum_below_is_covered(size: Int, listed: [Size], f: fn(Int) -> Int) {
  decreases size
  require every at in listed { f(at) >= 0 }
  require every at in 0..size {
    f(at) <= 0 or any each in listed { each == at }
  }

  claim range_list(0, size).sum(f) <= listed.sum(at => if at < size { f(at) } else { 0 })

  if size > 0 {
    sum_below_is_covered(size - 1, listed, f)

    // The last position adds at least as much on the right as it does on the left.
    prove listed.sum(at => if at == size - 1 { f(at) } else { 0 }) >= f(size - 1)
  }
}

proof fn families_cover(graph: Graph, among: BitSet, families: [Group]) {
  require every roll: Int {
    if among.has(roll) {
      any family in families { family.has(roll) }
    }
  }

  claim every rival: Rival {
    if is_made_from(graph, rival, among) {
      total_sold(graph, rival) <= sold_in_all(graph, rival, families)
    }
  } by {
    listed = families.flat_map(family => family)
    sum_by_pieces(listed, families, roll => length_if(graph, roll, is_sold(rival, roll)))
    sum_is_covered(graph.lengths.size, listed, roll => length_if(graph, roll, is_sold(rival, roll)))
  }
}

spec fn is_part(graph: Graph, family: [Size], part: Graph) -> Bool {
  part.lengths.size == family.size
    and part.min_lot == graph.min_lot
    and every at, roll in family {
      roll < graph.lengths.size and part.lengths[at] == graph.lengths[roll]
    }
    and every j in 0..family.size {
      every i in 0..j {
        part.matches[i].has(j) == graph.matches[family[i]].has(family[j])
      }
    }
}

// `local` is what the rival does with this family, numbered as the part is.
spec fn is_local(rival: Rival, family: [Size], local: Rival) -> Bool {
  local.size == family.size and every at, roll in family { local[at] == lot_of(rival, roll) }
}

proof fn lot_stays_whole(
  graph: Graph,
  among: BitSet,
  family: [Size],
  part: Graph,
  rival: Rival,
  local: Rival,
  at: Int,
  lot: Size,
) {
  require graph.is_family(family, among) and is_part(graph, family, part)
  require is_made_from(graph, rival, among) and is_local(rival, family, local)
  require 0 <= at < local.size and local[at] == lot
  claim lot_length(part, local, lot) >= part.min_lot

  prove rival[family[at]] == lot
  prove every roll in 0..rival.size {
    if rival[roll] == lot {
      any each in family { each == roll }
    }
  }

  sum_is_covered(
    graph.lengths.size,
    family,
    roll => length_if(graph, roll, lot_of(rival, roll) == lot),
  )
}

proof fn local_is_allowed(
  graph: Graph,
  among: BitSet,
  family: [Size],
  part: Graph,
  rival: Rival,
  local: Rival,
) {
  require graph.is_family(family, among) and is_part(graph, family, part)
  require is_made_from(graph, rival, among) and is_local(rival, family, local)
  claim is_allowed(part, local)
  claim total_sold(part, local) == sold_in(graph, rival, family)

  prove every at in 0..local.size {
    if local[at] is some(lot) { lot_length(part, local, lot) >= part.min_lot }
  } by {
    if local[at] is some(lot) {
      lot_stays_whole(graph, among, family, part, rival, local, at, lot)
    }
  }

  prove every j in 0..local.size {
    every i in 0..j {
      if local[i] is not none and local[i] == local[j] {
        part.matches[i].has(j) and part.matches[j].has(i)
      }
    }
  }
}

// A ceiling for the part, or else its whole length, is one for what any rival sells of the family.
proof fn family_ceiling(
  graph: Graph,
  among: BitSet,
  family: [Size],
  part: Graph,
  ceiling: Int,
  is_exact: Bool,
) {
  require graph.is_family(family, among) and is_part(graph, family, part)
  require if is_exact {
    every local: Rival {
      if is_allowed(part, local) { total_sold(part, local) <= ceiling }
    }
  } else {
    ceiling >= part.lengths.sum()
  }

  claim every rival: Rival {
    if is_made_from(graph, rival, among) { sold_in(graph, rival, family) <= ceiling }
  } by {
    local = family.map(roll => lot_of(rival, roll))
    local_is_allowed(graph, among, family, part, rival, local)
  }
}
