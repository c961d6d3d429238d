// What becomes of the water on one straight run from the peak to the ground.
//
// Water lands on the outermost cover, and stays on it for as long as that cover lasts. It then
// falls to the next one beneath. It never climbs, so at the upper edge of a cover that lies over
// its own, it slips underneath. It gets inside when there's nothing left to fall on.
import ./cone { step_count }

// A cover lies on the steps from `from` up to `to`. Higher layers are further outside.
pub data Span { layer: Int, from: Int, to: Int }

pub data Run { spans: List<Span> }

pub fn Run.has(self, layer: Int, step: Int) -> Bool {
  @spans.any(span => span.layer == layer and span.from <= step < span.to)
}

pub fn Run.is_bare(self, step: Int) -> Bool { not @spans.any(span => span.from <= step < span.to) }

// The water was on layer `under` when that ran out, and it had slipped beneath the upper edge of
// layer `over` at the step `edge`.
pub data Lap { over: Int, under: Int, edge: Int }

// Where the water is at one step. The last two cases are the ways in which it gets inside.
pub type Water = on(layer: Int) | through_bare_spot | through_lap(Lap)

// The layer that carries this water on to the next step.
pub fn Water.layer(self) -> Int? {
  if self is :on(layer) { layer } else { none }
}

// Follows the water down a run, and says where it is at each step. Rain falls everywhere, so just
// below a leak there's fresh water on the outermost cover.
pub fn trace(run: Run) -> List<Water> {
  claim result.size == step_count
  claim every step in 0..step_count { is_true_to_life(run, result, step) }
  claim every step in 0..step_count { is_explained(run, result, step) }

  var track = List<Water>()
  for step in 0..step_count { track.push(flow(run, track)) }

  track
}

// Works out the step that comes after the end of `track`.
fn flow(run: Run, track: [Water]) -> Water {
  proved require every earlier in 0..track.size { is_true_to_life(run, track, earlier) }
  claim is_true_to_life(run, track + [result], track.size)
  claim is_explained(run, track + [result], track.size)

  step = track.size
  outermost = run.highest(step, Int.max_value()) else return :through_bare_spot
  carrier = track.last()?.layer() else return :on(outermost)
  if run.highest(step, carrier) is some(layer) { return :on(layer) }
  :through_lap(Lap { over: outermost, under: carrier, edge: upper_edge(run, track, outermost) })
}

// The highest layer at a step that's no higher than `limit`.
fn Run.highest(self, step: Int, limit: Int) -> Int? {
  claim if result is some(layer) { layer <= limit and @has(layer, step) }
  claim every span in @spans {
    if span.from <= step < span.to and span.layer <= limit {
      result is some(layer) and span.layer <= layer
    }
  }

  var best: Int? = none
  for span in @spans {
    if span.from <= step < span.to and span.layer <= limit {
      best = max(span.layer, best else span.layer)
    }
  }

  best
}

// Goes back up from the end of `track` to where the water slipped beneath the layer `over`.
fn upper_edge(run: Run, track: [Water], over: Int) -> Int {
  proved require every earlier in 0..track.size { is_true_to_life(run, track, earlier) }
  proved require run.has(over, track.size) and is_beneath(track, track.size - 1, over)
  claim slipped_under(run, track, over, result, track.size)

  var edge = track.size
  while run.has(over, edge - 1) {
    // Had the water been on `over` or outside it at any of these steps, it still would be.
    invariant every step in edge..=track.size {
      run.has(over, step) and is_beneath(track, step - 1, over)
    }

    edge -= 1
  }

  edge
}

// Water is on the outermost cover that it can reach without climbing, and is only inside if it can
// reach none.
pub spec fn is_true_to_life(run: Run, track: [Water], step: Int) -> Bool {
  match track[step] {
    :on(layer) => run.has(layer, step)
      and can_reach(track, step, layer)
      and every span in run.spans {
        if span.from <= step < span.to and can_reach(track, step, span.layer) {
          span.layer <= layer
        }
      }
    else => every span in run.spans {
      if span.from <= step < span.to { not can_reach(track, step, span.layer) }
    }
  }
}

spec fn can_reach(track: [Water], step: Int, layer: Int) -> Bool {
  if step > 0 and track[step - 1] is :on(carrier) { layer <= carrier } else { true }
}

// A leak is blamed on a spot that really is bare, or on an edge that really is wrongly lapped. Of
// several covers that the water slipped under, it's the outermost.
pub spec fn is_explained(run: Run, track: [Water], step: Int) -> Bool {
  match track[step] {
    :on(_) => not run.is_bare(step)
    :through_bare_spot => run.is_bare(step)
    :through_lap(lap) => slipped_under(run, track, lap.over, lap.edge, step)
      and track[step - 1] == :on(lap.under)
      and not run.has(lap.under, step)
      and every span in run.spans {
        if span.from <= step < span.to { span.layer <= lap.over }
      }
  }
}

// The layer `over` has an upper edge at `edge`. The water came to it on a lower layer, and has been
// beneath it all the way to `step`.
pub spec fn slipped_under(run: Run, track: [Water], over: Int, edge: Int, step: Int) -> Bool {
  1 <= edge <= step and not run.has(over, edge - 1) and every passed in edge..=step {
    run.has(over, passed) and is_beneath(track, passed - 1, over)
  }
}

spec fn is_beneath(track: [Water], step: Int, over: Int) -> Bool {
  0 <= step < track.size and track[step] is :on(layer) and layer < over
}

pub fn is_shed(track: [Water]) -> Bool { track.all(water => water is :on(_)) }

// These layers, one for each step, hand water from the smoke hole to the ground without its ever
// having to climb.
pub spec fn is_shingled(run: Run, layers: [Int]) -> Bool {
  layers.size == step_count
    and (every step in 0..step_count { run.has(layers[step], step) })
    and every step in 1..step_count { layers[step] <= layers[step - 1] }
}

// Nobody gets wet under a run that's called dry.
pub proof fn a_dry_run_is_shingled(run: Run) {
  require is_shed(trace(run))
  claim is_shingled(run, trace(run).map(water => water.layer() else 0))
}

// There are no false alarms: if the covers give water any way down, no leak is reported.
pub proof fn a_shingled_run_is_dry(run: Run, layers: [Int]) {
  require is_shingled(run, layers)
  claim is_shed(trace(run))

  stays_outside(run, layers, step_count)
}

proof fn stays_outside(run: Run, layers: [Int], steps: Int) {
  require is_shingled(run, layers) and 0 <= steps <= step_count
  claim every step in 0..steps { trace(run)[step] is :on(layer) and layer >= layers[step] }

  if steps > 0 { stays_outside(run, layers, steps - 1) }
}

// The water only depends on which layers are at each step, however they're cut into spans.
pub proof fn like_runs_have_like_water(run: Run, twin: Run) {
  require are_alike(run, twin)
  claim trace(run) == trace(twin)

  agree_down_to(run, twin, step_count)
}

pub spec fn are_alike(run: Run, twin: Run) -> Bool {
  every layer: Int {
    every step in 0..step_count { run.has(layer, step) == twin.has(layer, step) }
  }
}

proof fn agree_down_to(run: Run, twin: Run, steps: Int) {
  require are_alike(run, twin) and 0 <= steps <= step_count
  claim every step in 0..steps { trace(run)[step] == trace(twin)[step] }

  if steps > 0 { agree_down_to(run, twin, steps - 1) }
}
