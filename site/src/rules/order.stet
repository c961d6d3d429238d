// Looks for a dry order of the covers, just as they lie.
//
// An order is built from the outside in. Water never climbs, so a cover can only take it on from
// where the covers outside have left it, and that's all that the rest need to know about them.
import ./cone { run_count, step_count }
import ./drip { Run }

// `left` has the layers that aren't in the order yet. `reach` has the step on each run to which the
// others have brought the water.
data Stage { left: List<Int>, reach: List<Int> }

fn Stage.first(layer_count: Size) -> Stage {
  Stage { left: List.filled_by(layer_count, layer => layer), reach: List.filled(run_count, 0) }
}

// Puts a layer next in the order.
fn Stage.then(self, runs: [Run], layer: Int) -> Stage {
  Stage {
    left: @left.filter(other => other != layer),
    reach: List.filled_by(
      run_count,
      at => first_gap(runs[at], @reach[at], other => other == layer),
    ),
  }
}

// As if the layers outside had taken the water as far as they go between them.
fn Stage.at_best(self, runs: [Run]) -> Stage {
  Stage {
    left: @left,
    reach: List.filled_by(
      run_count,
      at => first_gap(runs[at], @reach[at], layer => not @left.has(layer)),
    ),
  }
}

// The first step, going down from `from`, that has no layer that counts.
fn first_gap(run: Run, from: Int, counts: fn(Int) -> Bool) -> Int {
  var step = from
  while run.spans.first_where(span => span.from <= step < span.to and counts(span.layer))
      is some(span) {
    step = span.to
  }

  step
}

// What has been found out so far, by the layers that were left.
type Known = Map<List<Int>, List<Finding>>
data Finding { reach: List<Int>, can_finish: Bool }

// It never does harm for the water to have been brought further.
fn Finding.settles(self, reach: [Int]) -> Bool {
  if @can_finish { is_as_far(reach, @reach) } else { is_as_far(@reach, reach) }
}

fn is_as_far(reach: [Int], other: [Int]) -> Bool {
  for index in 0..run_count {
    if reach[index] < other[index] { return false }
  }

  true
}

// Whether the layers that are left can take the water to the ground, in some order.
fn can_finish(runs: [Run], stage: Stage, edit known: Known) -> Bool {
  if known.get(stage.left)?.first_where(finding => finding.settles(stage.reach)) is some(finding) {
    return finding.can_finish
  }

  for index, run in runs {
    if first_gap(run, stage.reach[index], layer => stage.left.has(layer)) < step_count {
      return false
    }
  }

  if stage.left.is_empty() { return true }

  // The order of the layers outside is seldom what's wrong, so try to rule out all of them at once.
  if not known.has(stage.left) {
    known[stage.left] = []
    if not can_finish(runs, stage.at_best(runs), edit known) { return false }
  }

  var is_possible = false
  for layer in stage.left {
    is_possible = can_finish(runs, stage.then(runs, layer), edit known)
    if is_possible { break }
  }

  known.get_or_insert(stage.left, []).push(Finding { reach: stage.reach, can_finish: is_possible })
  is_possible
}

// The cover at layer `from` goes to layer `to`.
pub data Restack { from: Int, to: Int }

// A move toward a dry order, if there's such an order. It's the one after which the most outer
// layers can stay as they are. Some move always adds one more, and the innermost needs none, so it
// takes fewer moves than there are covers. A move that makes the tent dry leaves them all.
//
// Of equally good moves it's the shortest, so making part of one never leads back again.
pub fn best_restack(runs: [Run], layer_count: Size) -> Restack? {
  var known = Known()
  if not can_finish(runs, Stage.first(layer_count), edit known) { return none }

  var best: Restack? = none, most = -1
  for restack in shortest_first(layer_count) {
    settled = layers_settled(runs, restack.order(layer_count), edit known)
    if settled > most {
      best = restack
      most = settled
    }
  }

  best
}

fn shortest_first(layer_count: Size) -> List<Restack> {
  var restacks = List<Restack>()
  for distance in 1..layer_count {
    for to in 0..layer_count - distance {
      restacks.push(Restack { from: to + distance, to })
      restacks.push(Restack { from: to, to: to + distance })
    }
  }

  restacks
}

// The old layers in their new order, innermost first.
fn Restack.order(self, layer_count: Size) -> List<Int> {
  var layers = List.filled_by(layer_count, layer => layer)
  layers.insert(@to, layers.remove(@from))
  layers
}

// How many of an order's outer layers some dry order has too.
fn layers_settled(runs: [Run], order: [Int], edit known: Known) -> Int {
  var stage = Stage.first(order.size)
  for settled, layer in order.reversed() {
    stage = stage.then(runs, layer)
    if not can_finish(runs, stage, edit known) { return settled }
  }

  order.size
}
