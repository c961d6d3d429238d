// Which covers lie on one another. Only their order makes any difference to the water.
import ./cone { step_count }
import ./drip { Run }

pub spec fn share_a_spot(runs: [Run], layer: Int, other: Int) -> Bool {
  any run in runs {
    any step in 0..step_count { run.has(layer, step) and run.has(other, step) }
  }
}

fn overlaps(runs: [Run], layer: Int, other: Int) -> Bool {
  claim result == share_a_spot(runs, layer, other)

  runs.any(run => run.spans.any(span => {
    top = max(span.from, 0)
    top < step_count and run.has(layer, top) and run.has(other, top)
  }))
}

// The nearest layer outside this one that overlaps it.
pub fn next_outside(runs: [Run], layer: Size, layer_count: Size) -> Int? {
  claim if result is some(found) {
    layer < found < layer_count and share_a_spot(runs, layer, found)
  }

  claim every passed in layer + 1..(result else layer_count) {
    not share_a_spot(runs, layer, passed)
  }

  for other in layer + 1..layer_count {
    if overlaps(runs, layer, other) { return other }
  }

  none
}

// The nearest layer inside this one that overlaps it.
pub fn next_inside(runs: [Run], layer: Size) -> Int? {
  claim if result is some(found) { 0 <= found < layer and share_a_spot(runs, layer, found) }
  claim every passed in (result else -1) + 1..layer { not share_a_spot(runs, layer, passed) }

  for other in reverse 0..layer {
    if overlaps(runs, layer, other) { return other }
  }

  none
}
