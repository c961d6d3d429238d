// Looks for a dry order of the covers, just as they lie.
//
// An order is built from the outside in. Water never climbs, so a cover can only take it on from
// where the covers outside have left it, and that's all that the rest need to know about them.
import ./cone { run_count, step_count }
import ./drip { Run }

// `left` has the layers that aren't in the order yet. `reach` has the step on each run to which the
// others have brought the water.
data Stage { left: List<Int>, reach: List<Int> }

fn Stage.first(layer_count: Size) -> Stage {
  Stage { left: List.filled_by(layer_count, layer => layer), reach: List.filled(run_count, 0) }
}

// Puts a layer next in the order.
fn Stage.then(self, runs: [Run], layer: Int) -> Stage {
  Stage {
    left: @left.filter(other => other != layer),
    reach: List.filled_by(run_count, index => first_gap(runs[index], [layer], @reach[index])),
  }
}

// The first step, going down from `from`, that none of these layers is on.
fn first_gap(run: Run, layers: [Int], from: Int) -> Int {
  var step = from
  while run.spans.first_where(span => span.from <= step < span.to and layers.has(span.layer))
      is some(span) {
    step = span.to
  }

  step
}

// Whether the layers that are left can take the water to the ground, in some order. Covers that
// don't overlap come to the same stage whichever goes first, so each answer is kept in `known`.
fn can_finish(runs: [Run], stage: Stage, edit known: Map<Stage, Bool>) -> Bool {
  for index, run in runs {
    if first_gap(run, stage.left, stage.reach[index]) < step_count { return false }
  }

  if stage.left.is_empty() { return true }
  if known.get(stage) is some(answer) { return answer }
  var is_possible = false
  for layer in stage.left {
    is_possible = can_finish(runs, stage.then(runs, layer), edit known)
    if is_possible { break }
  }

  known[stage] = is_possible
  is_possible
}

// The cover at layer `from` goes to layer `to`.
pub data Restack { from: Int, to: Int }

// A move toward a dry order, if there's such an order. It's the one after which the most outer
// layers can stay as they are. Some move always adds one more, and the innermost needs none, so it
// takes fewer moves than there are covers. A move that makes the tent dry leaves them all.
//
// Of equally good moves it's the shortest, so making part of one never leads back again.
pub fn best_restack(runs: [Run], layer_count: Size) -> Restack? {
  var known = Map<Stage, Bool>()
  if not can_finish(runs, Stage.first(layer_count), edit known) { return none }

  var best: Restack? = none, most = -1
  for restack in shortest_first(layer_count) {
    settled = layers_settled(runs, restack.order(layer_count), edit known)
    if settled > most {
      best = restack
      most = settled
    }
  }

  best
}

fn shortest_first(layer_count: Size) -> List<Restack> {
  var restacks = List<Restack>()
  for distance in 1..layer_count {
    for to in 0..layer_count - distance {
      restacks.push(Restack { from: to + distance, to })
      restacks.push(Restack { from: to, to: to + distance })
    }
  }

  restacks
}

// The old layers in their new order, innermost first.
fn Restack.order(self, layer_count: Size) -> List<Int> {
  var layers = List.filled_by(layer_count, layer => layer)
  layers.insert(@to, layers.remove(@from))
  layers
}

// How many of an order's outer layers some dry order has too.
fn layers_settled(runs: [Run], order: [Int], edit known: Map<Stage, Bool>) -> Int {
  var stage = Stage.first(order.size)
  for settled, layer in order.reversed() {
    stage = stage.then(runs, layer)
    if not can_finish(runs, stage, edit known) { return settled }
  }

  order.size
}
