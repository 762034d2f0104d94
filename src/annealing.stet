// Looks for good lots among too many rolls to try every grouping, by simulated annealing.
//
// Every roll is always in a group whose rolls all match, though the group may be too short to sell.
// A step moves a roll into the group of one of its matches, and pushes out any rolls that it
// clashes with. A step for the worse is sometimes kept, and less often as the search cools.
// Once it's cold, it tries to start more lots, with rolls that the others can spare.
import random
import ./matches { Graph, Group }

// These were tuned on made-up dye runs. Temperatures are in lengths of an average roll.
const rounds = 4
const usual_steps_per_roll = 4_000
const first_temperature = 0.6
const last_temperature = 0.06
const max_clashes = 2
const homes_to_try = 3
const short_group_discount = 0.8
const refill_speedup = 8  // the annealing that follows new lots takes this many times fewer steps

data Move { roll: Size, from: Size }

type Grouping {
  graph: read Graph,
  match_lists: List<List<Size>>,  // the graph's matches, in a form that's quick to draw from
  rng: random.Rng,
  groups: List<Group>,  // one for each roll, so there's an empty one whenever two rolls share
  lengths: List<Int>,
  group_of: List<Size>,
  empty_groups: List<Size> = [],
  sold: Int,
  moves: List<Move> = [],  // what the current step has done, so that it can be undone
  gain: F64 = 0.0,         // and how much worth it has added
}

// Starts with each roll by itself.
fn Grouping.new(graph: Graph, seed: Int) -> Grouping {
  Grouping {
    graph,
    match_lists: graph.matches.map(others => others.list()),
    rng: random.new(seed),
    groups: List.filled_by(graph.size(), roll => Group.filled(1, roll)),
    lengths: graph.lengths,
    group_of: List.filled_by(graph.size(), roll => roll),
    sold: graph.lengths.sum(length => graph.sellable(length)),
  }
}

// A short group sells nothing, but it's given a worth that grows with the square of its length.
// That draws rolls from shorter groups to longer ones, until they make a lot.
fn worth(length: Int, min_lot: Int) -> F64 {
  if length >= min_lot { return F64(length) }
  short_group_discount * F64(length) * F64(length) / F64(min_lot)
}

fn Grouping.resize(edit self, group: Size, change: Int) {
  (before, after) = (@lengths[group], @lengths[group] + change)
  @lengths[group] = after
  @sold += @graph.sellable(after) - @graph.sellable(before)
  @gain += worth(after, @graph.min_lot) - worth(before, @graph.min_lot)
}

fn Grouping.put(edit self, roll: Size, to: Size) {
  from = @group_of[roll]
  if @groups[to].is_empty() { remove_recent(edit @empty_groups, to) }
  remove_recent(edit @groups[from], roll)
  if @groups[from].is_empty() { @empty_groups.push(from) }

  @groups[to].push(roll)
  @group_of[roll] = to
  @resize(from, -@graph.lengths[roll])
  @resize(to, @graph.lengths[roll])
}

// Searches from the end, where an item that was just added is.
fn remove_recent(edit items: List<Size>, item: Size) {
  _ = items.swap_remove(items.find_last_where(each => each == item) else panic("it's in the list"))
}

fn Grouping.move(edit self, roll: Size, to: Size) {
  @moves.push(Move { roll, from: @group_of[roll] })
  @put(roll, to)
}

fn Grouping.group_of_some_match(edit self, roll: Size) -> Size? {
  @group_of[try @rng.choice(@match_lists[roll])]
}

// Finds a new group for a roll that clashes with a newcomer: `vacated`, which the newcomer has just
// left, or else the group of one of its matches, or else an empty one.
fn Grouping.new_home(edit self, roll: Size, vacated: Size) -> Size {
  if not @groups[vacated].is_empty() and @graph.fits(roll, @groups[vacated]) { return vacated }
  for _ in 0..homes_to_try {
    group = @group_of_some_match(roll) else break
    if group != @group_of[roll] and @graph.fits(roll, @groups[group]) { return group }
  }

  @empty_group()
}

fn Grouping.empty_group(self) -> Size {
  @empty_groups.last() else panic("a roll shares its group, so some other group is empty")
}

fn Grouping.step(edit self, temperature: F64) {
  roll = @rng.below(@graph.size())
  from = @group_of[roll]
  to = @group_of_some_match(roll) else return
  if to == from { return }

  var clashes = Group()
  for member in @groups[to] {
    if @graph.matches[roll].has(member) { continue }
    if clashes.size == max_clashes { return }
    clashes.push(member)
  }

  @moves.clear()
  @gain = 0.0
  @move(roll, to)
  for clash in clashes { @move(clash, @new_home(clash, from)) }

  if @gain >= 0.0 or @rng.float() < (@gain / temperature).exp() { return }
  while @moves.pop() is some(move) { @put(move.roll, move.from) }
}

fn Grouping.is_sold(self, roll: Size) -> Bool { @lengths[@group_of[roll]] >= @graph.min_lot }

// Returns rolls that make a lot with an unsold one, if it finds enough. Each is unsold too, or
// comes from a lot that's long enough without it.
fn Grouping.partners_for(self, unsold: Size) -> Group? {
  matches = @graph.matches[unsold]

  // The rolls that match most of the others come first, since they rule the fewest out.
  var candidates = copy @match_lists[unsold]
  candidates.sort_by_int(roll => -@graph.matches[roll].count_shared(matches))

  var partners = Group(), fitting = copy matches, lengths_left = copy @lengths
  var needed = @graph.min_lot - @graph.lengths[unsold]
  for roll in candidates {
    (group, length) = (@group_of[roll], @graph.lengths[roll])
    if not fitting.has(roll) { continue }
    if @is_sold(roll) and lengths_left[group] - length < @graph.min_lot { continue }

    partners.push(roll)
    fitting.retain_all(@graph.matches[roll])
    lengths_left[group] -= length
    needed -= length
    if needed <= 0 { return partners }
  }

  none
}

// Starts whole lots around unsold rolls, and returns whether it could. Steps seldom do that if a
// lot takes many rolls, since each one that's borrowed is a loss until most of them have moved.
fn Grouping.start_lots(edit self) -> Bool {
  sold_before = @sold
  for roll in 0..@graph.size() {
    if @is_sold(roll) { continue }
    partners = @partners_for(roll) else continue
    if @groups[@group_of[roll]].size > 1 { @put(roll, @empty_group()) }
    for partner in partners { @put(partner, @group_of[roll]) }
  }

  @sold > sold_before
}

// The grouping that has sold the most so far.
data Best { sold: Int = -1, group_of: List<Size> = [] }

fn Best.consider(edit self, grouping: Grouping) {
  if grouping.sold > @sold {
    self = Best { sold: grouping.sold, group_of: grouping.group_of }
  }
}

// Takes steps from the first temperature down to the last, or until everything is sold.
fn Grouping.anneal(edit self, steps: Int, edit best: Best) {
  total = @graph.lengths.sum()
  cooling = (last_temperature / first_temperature).pow(1.0 / F64(steps))
  var temperature = first_temperature * F64(total) / F64(@graph.size())
  best.consider(self)
  for _ in 0..steps {
    if best.sold == total { return }
    @step(temperature)
    temperature *= cooling
    best.consider(self)
  }
}

// Returns the best lots that it came across. The same graph always gives the same lots.
pub fn good_lots(graph: Graph, steps_per_roll: Size = usual_steps_per_roll) -> List<Group> {
  steps = steps_per_roll * graph.size()
  var best = Best {}
  for round in 0..rounds {
    var grouping = Grouping(graph, round)
    grouping.anneal(steps, edit best)
    if best.sold == graph.lengths.sum() { break }

    // A new lot is only just long enough, so other unsold rolls may fit it.
    if grouping.start_lots() { grouping.anneal(steps / refill_speedup, edit best) }
  }

  lots_from(graph, best.group_of)
}

fn lots_from(graph: Graph, group_of: [Size]) -> List<Group> {
  var groups = List.filled(graph.size(), Group())
  for roll, group in group_of { groups[group].push(roll) }
  groups.filter(group => graph.length_of(group) >= graph.min_lot)
}
