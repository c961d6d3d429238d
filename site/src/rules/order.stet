// Looks for a dry order of the covers, just as they lie.
//
// An order is built from the outside in. Water never climbs, so a cover can only take it on from
// where the covers outside have left it, and that's all that the rest need to know about them.
import ./cone { run_count, step_count }
import ./drip { Run }

// `left` has the layers that aren't in the order yet. `reach` has the step on each run to which the
// others have brought the water.
type Stage { left: List<Int>, reach: List<Int> }
  claim @reach.size == run_count and every step in @reach { step >= 0 }

fn Stage.first(layer_count: Size) -> Stage {
  claim every layer in 0..layer_count { result.left.has(layer) }

  Stage { left: List.filled_by(layer_count, layer => layer), reach: List.filled(run_count, 0) }
}

// Puts a layer next in the order.
fn Stage.then(self, runs: [Run], layer: Int) -> Stage {
  proved require runs.size == run_count
  claim comes_after(runs, self, layer, result)

  Stage {
    left: @left.filter(other => other != layer),
    reach: List.filled_by(
      run_count,
      at => first_gap(runs[at], @reach[at], other => other == layer),
    ),
  }
}

// As if the layers outside had taken the water as far as they go between them.
fn Stage.at_best(self, runs: [Run]) -> Stage {
  Stage {
    left: @left,
    reach: List.filled_by(
      run_count,
      at => first_gap(runs[at], @reach[at], layer => not @left.has(layer)),
    ),
  }
}

// The first step, going down from `from`, that has no layer that counts.
fn first_gap(run: Run, from: Int, counts: fn(Int) -> Bool) -> Int {
  claim result >= from
  claim result >= step_count
    or every span in run.spans { not (span.from <= result < span.to and counts(span.layer)) }

  var step = from
  while step < step_count
      and run.spans.first_where(span => span.from <= step < span.to and counts(span.layer))
        is some(span) {
    step = span.to
  }

  step
}

// What has been found out so far, by the layers that were left.
type Known = Map<List<Int>, List<Finding>>
data Finding { reach: List<Int>, can_finish: Bool }

// It never does harm for the water to have been brought further.
fn Finding.settles(self, reach: [Int]) -> Bool {
  if @can_finish { is_as_far(reach, @reach) } else { is_as_far(@reach, reach) }
}

fn is_as_far(reach: [Int], other: [Int]) -> Bool {
  for index in 0..run_count {
    if reach[index] < other[index] { return false }
  }

  true
}

// Whether the layers that are left can take the water to the ground, in some order.
fn can_finish(runs: [Run], stage: Stage, edit known: Known) -> Bool {
  proved require runs.size == run_count and is_sound(runs, known)
  claim is_sound(runs, known)
  claim result or is_hopeless(runs, stage.left, stage.reach)

  if known.get(stage.left)?.first_where(finding => finding.settles(stage.reach)) is some(finding) {
    return finding.can_finish
  }

  for index, run in runs {
    if first_gap(run, stage.reach[index], layer => stage.left.has(layer)) < step_count {
      return false
    }
  }

  if stage.left.is_empty() { return true }

  // The order of the layers outside is seldom what's wrong, so try to rule out all of them at once.
  if not known.has(stage.left) {
    known[stage.left] = []
    best = stage.at_best(runs)
    if not can_finish(runs, best, edit known) {
      proof less_is_hopeless(runs, stage.left, best.reach, stage.reach)
      return false
    }
  }

  var is_possible = false
  for at, layer in stage.left {
    invariant every tried in stage.left[..at] {
      every rank: List<Int> {
        not (is_highest(rank, stage.left, tried) and has_ways(runs, rank, stage.left, stage.reach))
      }
    }

    next = stage.then(runs, layer)

    // In any dry order, one of these layers is the highest, and that one can go next.
    prove every rank: List<Int> {
      if is_highest(rank, stage.left, layer) and has_ways(runs, rank, stage.left, stage.reach) {
        has_ways(runs, rank, next.left, next.reach)
      }
    }

    is_possible = can_finish(runs, next, edit known)
    if is_possible { break }
  }

  prove every rank: List<Int> {
    is_possible or not has_ways(runs, rank, stage.left, stage.reach)
  } by {
    has_a_highest(rank, stage.left, stage.left.size)
  }

  known.get_or_insert(stage.left, []).push(Finding { reach: stage.reach, can_finish: is_possible })
  is_possible
}

// The cover at layer `from` goes to layer `to`. A `Hint.restack` is this move, told by its covers.
pub data Restack { from: Int, to: Int }

pub spec fn Restack.is_among(self, layer_count: Int) -> Bool {
  0 <= @from < layer_count and 0 <= @to < layer_count and @from != @to
}

// A move toward a dry order, if there's such an order. It's the one after which the most outer
// layers can stay as they are. Some move always adds one more, and the innermost needs none, so it
// takes fewer moves than there are covers. A move that makes the tent dry leaves them all.
//
// Of equally good moves it's the shortest, so making part of one never leads back again.
pub fn best_restack(runs: [Run], layer_count: Size) -> Restack? {
  require runs.size == run_count
  claim if result is some(restack) { restack.is_among(layer_count) }
  claim if result is none and layer_count > 1 {
    every rank: List<Int> { not is_dry_by(runs, rank, layer_count) }
  }

  var known = Known()
  first = Stage.first(layer_count)

  if not can_finish(runs, first, edit known) { return none }

  var best: Restack? = none, most = -1
  for at, restack in shortest_first(layer_count) {
    invariant is_sound(runs, known) and (best is none) == (at == 0) and (at > 0 or most == -1)

    settled = layers_settled(runs, restack.order(layer_count), edit known)
    if settled > most {
      best = restack
      most = settled
    }
  }

  best
}

fn shortest_first(layer_count: Size) -> List<Restack> {
  claim every restack in result { restack.is_among(layer_count) }
  claim layer_count <= 1 or result.size > 0

  var restacks = List<Restack>()
  for distance in 1..layer_count {
    for to in 0..layer_count - distance {
      restacks.push(Restack { from: to + distance, to })
      restacks.push(Restack { from: to, to: to + distance })
    }
  }

  restacks
}

// The old layers in their new order, innermost first.
fn Restack.order(self, layer_count: Size) -> List<Int> {
  var layers = List.filled_by(layer_count, layer => layer)
  layers.insert(@to, layers.remove(@from))
  layers
}

// How many of an order's outer layers some dry order has too.
fn layers_settled(runs: [Run], order: [Int], edit known: Known) -> Int {
  proved require runs.size == run_count and is_sound(runs, known)
  claim is_sound(runs, known) and result >= 0

  var stage = Stage.first(order.size)
  for settled, layer in order.reversed() {
    stage = stage.then(runs, layer)
    if not can_finish(runs, stage, edit known) { return settled }
  }

  order.size
}

// The tent would be dry if its layers were stacked by `rank`.
pub spec fn is_dry_by(runs: [Run], rank: [Int], layer_count: Int) -> Bool {
  rank.size == layer_count and every run in runs {
    any way: List<Int> { is_way(run, rank, way) }
  }
}

// Every run has a way down when the layers are stacked by `rank`, and from `reach` on, it only uses
// the layers in `left`.
spec fn has_ways(runs: [Run], rank: [Int], left: [Int], reach: [Int]) -> Bool {
  runs.size == run_count and reach.size == run_count and every index in 0..run_count {
    any way: List<Int> {
      is_way(runs[index], rank, way) and keeps_to(way, left, reach[index])
    }
  }
}

// These layers, one for each step, hand water to themselves or to one of a lower rank.
pub spec fn is_way(run: Run, rank: [Int], way: [Int]) -> Bool {
  way.size == step_count and every step, layer in way {
    0 <= layer < rank.size
      and run.has(layer, step)
      and (step == 0
        or layer == way[step - 1]
        or (0 <= way[step - 1] < rank.size and rank[layer] < rank[way[step - 1]]))
  }
}

spec fn keeps_to(way: [Int], left: [Int], from: Int) -> Bool {
  every step, layer in way { step < from or left.has(layer) }
}

spec fn is_hopeless(runs: [Run], left: [Int], reach: [Int]) -> Bool {
  every rank: List<Int> { not has_ways(runs, rank, left, reach) }
}

spec fn comes_after(runs: [Run], stage: Stage, layer: Int, next: Stage) -> Bool {
  runs.size == run_count
    and (every other in stage.left { other == layer or next.left.has(other) })
    and every index, step in next.reach {
      step >= stage.reach[index] and (step >= step_count or not runs[index].has(layer, step))
    }
}

// Whatever has been given up on really is hopeless.
spec fn is_sound(runs: [Run], known: Known) -> Bool {
  every left, findings in known {
    every finding in findings {
      finding.reach.size == run_count
        and (finding.can_finish or is_hopeless(runs, left, finding.reach))
    }
  }
}

proof fn less_is_hopeless(runs: [Run], left: [Int], far: [Int], near: [Int]) {
  require far.size == run_count and near.size == run_count and is_hopeless(runs, left, far)
  require every index in 0..run_count { near[index] <= far[index] }
  claim is_hopeless(runs, left, near)
}

spec fn rank_of(rank: [Int], layer: Int) -> Int { rank.get(layer) else 0 }

spec fn is_highest(rank: [Int], layers: [Int], top: Int) -> Bool {
  every layer in layers { rank_of(rank, layer) <= rank_of(rank, top) }
}

proof fn has_a_highest(rank: [Int], layers: [Int], count: Int) {
  require 1 <= count <= layers.size
  claim any top in layers { is_highest(rank, layers[..count], top) }

  if count > 1 { has_a_highest(rank, layers, count - 1) }
}
