// Tries to improve on lots that have been found, by moving many rolls at once.
//
// Annealing's steps push out two rolls at most, and it favors one long group over two that are
// nearly lots. So it gets stuck when there are a few long lots. Here, each attempt keeps a fixed
// number of lots, which are penalized while they're short, and a step pushes out any number of
// rolls.
import bitset { BitSet }
import random
import ./matches { Graph, Group }

// These were tried on made-up dye runs.
const steps_per_roll = 20     // in each attempt
const max_temperature = 1.0   // in lengths of an average roll
const shortage_penalty = 3.0  // for each yard that a lot lacks, in yards

// Work is roughly a count of operations on sets. It stands in for a clock, so that a run repeats.
const usual_work_per_run = 15_000_000  // about a quarter of a second
const most_work_per_roll = 150_000     // a small run needs less than the usual
const least_work_per_roll = 8_000      // a large one gets more, though less than annealing takes

// Returns a family's share of a run's work.
pub fn budget_for(family: Graph, rolls_in_run: Size) -> Int {
  family.size() * (usual_work_per_run / rolls_in_run).clamp(least_work_per_roll, most_work_per_roll)
}

// Its rolls all match, but it may be too short to sell.
data DraftLot { rolls: BitSet = BitSet.new(), length: Int = 0 }

data Move { roll: Size, from: Size? }

// The lots of one attempt.
type Draft {
  graph: read Graph,
  rng: random.Rng,
  lots: List<DraftLot>,
  lot_of: List<Size?>,  // none for a leftover
  leftovers: BitSet,
  sold: Int = 0,
  moves: List<Move> = [],  // what the current step has done, so that it can be undone
  gain: F64 = 0.0,         // and how much worth it has added
  work: Int = 0,           // how much of the budget this attempt has used
}

// Starts from these groups, and lengthens each as it can. The last gets first choice.
fn Draft.new(graph: Graph, groups: [Group], seed: u64) -> Draft {
  var draft = Draft {
    graph,
    rng: random.new(seed),
    lots: groups.map(_ => DraftLot {}),
    lot_of: graph.lengths.map(_ => none),
    leftovers: graph.every_roll(),
  }

  for lot, group in groups {
    for roll in group { draft.put(roll, lot) }
  }

  for lot in reverse 0..groups.size {
    draft.add_leftovers(lot)
    draft.borrow_for(lot)
  }

  draft
}

fn worth(length: Int, min_lot: Int) -> F64 {
  F64(length) - shortage_penalty * F64(max(min_lot - length, 0))
}

fn Draft.resize(edit self, lot: Size, change: Int) {
  (before, after) = (@lots[lot].length, @lots[lot].length + change)
  @lots[lot].length = after
  @sold += @graph.sellable(after) - @graph.sellable(before)
  @gain += worth(after, @graph.min_lot) - worth(before, @graph.min_lot)
}

fn Draft.put(edit self, roll: Size, to: Size?) {
  if @lot_of[roll] is some(lot) {
    @lots[lot].rolls.remove(roll)
    @resize(lot, -@graph.lengths[roll])
  } else {
    @leftovers.remove(roll)
  }

  if to is some(lot) {
    @lots[lot].rolls.add(roll)
    @resize(lot, @graph.lengths[roll])
  } else {
    @leftovers.add(roll)
  }

  @lot_of[roll] = to
  @work += 2
}

fn Draft.move(edit self, roll: Size, to: Size?) {
  @moves.push(Move { roll, from: @lot_of[roll] })
  @put(roll, to)
}

// Returns those of these rolls that match every roll in the lot.
fn Draft.fitting(edit self, lot: Size, take rolls: BitSet) -> BitSet {
  @work += 4
  for member in @lots[lot].rolls.iter() {
    if rolls.is_empty() { break }
    rolls.retain_all(@graph.matches[member])
    @work += 1
  }

  rolls
}

// Any of them may be drawn, though one that follows a gap is likelier.
fn any_of(rolls: BitSet, edit rng: random.Rng) -> Size? {
  last = try rolls.last()
  rolls.first_from(rng.between(0, last))
}

fn Draft.add_leftovers(edit self, lot: Size) {
  var candidates = @fitting(lot, copy @leftovers)
  while any_of(candidates, edit @rng) is some(roll) {
    @move(roll, lot)
    candidates.retain_all(@graph.matches[roll])
  }
}

fn Draft.spare_length(self, lot: Size) -> Int { @lots[lot].length - @graph.min_lot }

// While the lot is short, it takes rolls that other lots can spare.
fn Draft.borrow_for(edit self, lot: Size) {
  if @spare_length(lot) >= 0 { return }
  var candidates = @fitting(lot, @leftovers.complement(@graph.size()))
  while @spare_length(lot) < 0 and any_of(candidates, edit @rng) is some(roll) {
    candidates.remove(roll)
    @work += 2
    if @lot_of[roll] is some(lender) and @spare_length(lender) >= @graph.lengths[roll] {
      @move(roll, lot)
      candidates.retain_all(@graph.matches[roll])
    }
  }
}

// Moves a roll into the lot of one of its matches. Each roll that it clashes with goes to another
// lot or is left over, and then the gaps are filled.
fn Draft.step(edit self, temperature: F64) {
  @work += 2
  roll = @rng.below(@graph.size())
  from = @lot_of[roll]
  partner = any_of(@graph.matches[roll], edit @rng) else return
  to = @lot_of[partner] else return
  if to == from { return }

  var clashes = copy @lots[to].rolls
  clashes.remove_all(@graph.matches[roll])
  @moves.clear()
  @gain = 0.0
  @move(roll, to)
  for clash in clashes.iter() {
    @move(clash, @lots.find_where(lot => @graph.matches[clash].has_all(lot.rolls)))
    @work += @lots.size
  }

  if not clashes.is_empty() {
    @add_leftovers(to)
    @borrow_for(to)
  }

  if from is some(lot) { @add_leftovers(lot) }

  if @gain >= 0.0 or @rng.float() < (@gain / temperature).exp() { return }
  while @moves.pop() is some(move) { @put(move.roll, move.from) }
}

fn Draft.sold_lots(self) -> List<Group> {
  @lots.filter(lot => lot.length >= @graph.min_lot).map(lot => lot.rolls.list())
}

// An attempt may drop one of the best lots so far, and may start another from a leftover.
fn starting_groups(graph: Graph, best: [Group], edit rng: random.Rng) -> List<Group> {
  var groups = copy best
  if not groups.is_empty() and rng.chance(0.5) { _ = groups.swap_remove(rng.below(groups.size)) }
  if groups.is_empty() or rng.chance(0.5) {
    groups.push([rng.choice(graph.left_over_by(best).list()) else panic("some roll is unsold")])
  }

  groups
}

// Returns the best lots that it came across, if they sell more than these do. It stops once it has
// done `budget` of work, so the same arguments always give the same lots.
pub fn better_lots(graph: Graph, lots: [Group], budget: Int) -> List<Group>? {
  (total, sold_before) = (graph.lengths.sum(), graph.total_length(lots))
  steps = steps_per_roll * graph.size()
  var rng = random.new(0), best = copy lots, sold = sold_before, work = 0
  while work < budget and sold < total {
    groups = starting_groups(graph, best, edit rng)
    var draft = Draft(graph, groups, rng.next())
    first_temperature = max_temperature * rng.float() * F64(total) / F64(graph.size())
    for steps_left in reverse 1..=steps {
      if draft.sold > sold {
        best = draft.sold_lots()
        sold = draft.sold
      }

      if work + draft.work >= budget or sold == total { break }
      draft.step(first_temperature * F64(steps_left) / F64(steps))
    }

    work += draft.work
  }

  if sold > sold_before { best } else { none }
}
