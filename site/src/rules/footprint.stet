// Where a cover's shape falls on the tent. A cone can be wrapped without stretching, so the shape
// is the same on the unrolled cone as it is on the ground.
import vectors { vec2 }
import ./cone { Point, RunIndex, half_circle, run_count, step_count }
import ./drip { Run, Span }
import ./layout { Laid, Layout, Pose }
import ./shape { Shape }

// Where a point of a cover would be if the tent were turned to bring the cover below the peak.
fn below_peak(pose: Pose, point: Point) -> Point {
  rotated(mirrored_if(pose.is_flipped, point), F64(pose.turn)) + vec2(0.0, F64(pose.depth))
}

fn mirrored_if(is_flipped: Bool, point: Point) -> Point {
  if is_flipped { vec2(-point.x, point.y) } else { point }
}

pub fn rotated(point: Point, degrees: F64) -> Point {
  point.rotate(vec2(degrees.to_radians().cos(), degrees.to_radians().sin()))
}

// Where a point of a cover is on the unrolled cone. It may be beyond an edge of the half disc, and
// then the same place on the tent is also straight across the peak from it.
pub fn unrolled(pose: Pose, point: Point) -> Point {
  in_front = below_peak(pose, point)
  rotated(in_front, F64(half_circle - pose.bearing) / 10.0)
}

// Which point of a cover is at this point of the unrolled cone.
pub fn grip_at(pose: Pose, point: Point) -> Point {
  round = cone.offset(pose.bearing, cone.bearing_of(point))
  arm = cone.heading(F64(round)) * point.length() - vec2(0.0, F64(pose.depth))
  mirrored_if(pose.is_flipped, rotated(arm, -F64(pose.turn)))
}

// Slides a cover, without turning it on the slope, to bring its point `grip` as near to `target` as
// it can go.
pub fn dragged(pose: Pose, grip: Point, target: Point) -> Pose {
  arm = rotated(mirrored_if(pose.is_flipped, grip), F64(pose.turn))
  down = max(target.length_squared() - arm.x * arm.x, 0.0).sqrt()
  aside = cone.tenths_from_straight_down(vec2(arm.x, down)).round().to_int_clamped(-900, 900)
  depth = (down - arm.y).round().to_int_clamped(0, 400)
  Pose { ..pose, bearing: cone.wrap(cone.bearing_of(target) - aside), depth }
}

// The outermost cover at a point of the unrolled cone.
pub fn cover_at(layout: Layout, shapes: [Shape], point: Point) -> Int? {
  layout.layers.last_where(laid => shapes[laid.cover].contains(grip_at(laid.pose, point)))?.cover
}

// Works out which layers lie on which steps of each run. A cover reaches at most halfway round the
// tent each way, and whatever is above the smoke hole or below the hem is folded back.
pub fn runs(layout: Layout, shapes: [Shape]) -> List<Run> {
  require layout.fits(shapes.size)
  claim never panics
  claim result.size == run_count
  claim every index in 0..run_count { is_dressed(result[index], index, layout.layers, shapes) }

  placed = all_hung(layout, shapes)
  var found = List<Run>()
  for index in 0..run_count {
    invariant found.size == index
    invariant every done in 0..index { is_dressed(found[done], done, layout.layers, shapes) }

    found.push(dressed(index, layout, shapes, placed))
  }

  found
}

// Just one of those runs.
pub fn run_at(layout: Layout, shapes: [Shape], index: RunIndex) -> Run {
  require layout.fits(shapes.size)
  claim is_dressed(result, index, layout.layers, shapes)

  dressed(index, layout, shapes, all_hung(layout, shapes))
}

fn dressed(index: RunIndex, layout: Layout, shapes: [Shape], placed: [Shape]) -> Run {
  proved require layout.fits(shapes.size) and identical(placed, all_hung(layout, shapes))
  claim is_dressed(result, index, layout.layers, shapes)

  var run = Run { spans: [] }
  for layer, laid in layout.layers {
    invariant is_dressed(run, index, layout.layers[..layer], shapes)

    round = cone.offset(laid.pose.bearing, cone.run_bearing(index))
    add_spans(edit run, layer, placed[layer].crossings(cone.heading(F64(round))))
  }

  run
}

fn all_hung(layout: Layout, shapes: [Shape]) -> List<Shape> {
  layout.layers.map(laid => hung(shapes[laid.cover], laid.pose))
}

fn hung(shape: Shape, pose: Pose) -> Shape { shape.map(point => below_peak(pose, point)) }

fn add_spans(edit run: Run, layer: Int, crossings: [F64]) {
  proved require crossings.size % 2 == 0
  claim has_gained(old run, run, layer, crossings)

  for pair in 0..crossings.size / 2 {
    from = cone.first_step_from(crossings[2 * pair])
    to = cone.first_step_from(crossings[2 * pair + 1])
    if from < to { run.spans.push(Span { layer, from, to }) }
  }
}

spec fn has_gained(before: Run, after: Run, added: Int, crossings: [F64]) -> Bool {
  every layer: Int {
    every step in 0..step_count {
      after.has(layer, step)
        == (before.has(layer, step) or (layer == added and is_between(crossings, step)))
    }
  }
}

// A run has a layer at a step just when the cover at that place in the layout lies there.
pub spec fn is_dressed(run: Run, index: RunIndex, layers: [Laid], shapes: [Shape]) -> Bool {
  every layer: Int {
    every step in 0..step_count {
      run.has(layer, step)
        == (0 <= layer < layers.size and lies_on(layers[layer], shapes, index, step))
    }
  }
}

// Whether a cover is on a spot goes by its own shape and pose, whatever else is on the tent.
pub spec fn lies_on(laid: Laid, shapes: [Shape], index: RunIndex, step: Int) -> Bool {
  round = cone.offset(laid.pose.bearing, cone.run_bearing(index))
  shape = hung(shapes[laid.cover], laid.pose)
  is_between(shape.crossings(cone.heading(F64(round))), step)
}

spec fn is_between(crossings: [F64], step: Int) -> Bool {
  any pair in 0..crossings.size / 2 {
    cone.first_step_from(crossings[2 * pair])
      <= step
      < cone.first_step_from(crossings[2 * pair + 1])
  }
}
