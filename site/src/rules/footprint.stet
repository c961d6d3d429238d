// Where a cover's shape falls on the tent. A cone can be wrapped without stretching, so the shape
// is the same on the unrolled cone as it is on the ground.
import vectors { vec2 }
import ./cone { Point, half_circle, run_count }
import ./drip { Run, Span }
import ./layout { Layout, Pose }
import ./shape { Shape }

// Where a point of a cover would be if the tent were turned to bring the cover below the peak.
fn below_peak(pose: Pose, point: Point) -> Point {
  rotated(point, F64(pose.turn)) + vec2(0.0, F64(pose.depth))
}

pub fn rotated(point: Point, degrees: F64) -> Point {
  point.rotate(vec2(degrees.to_radians().cos(), degrees.to_radians().sin()))
}

// Where a point of a cover is on the unrolled cone. It may be beyond an edge of the half disc, and
// then the same place on the tent is also straight across the peak from it.
pub fn unrolled(pose: Pose, point: Point) -> Point {
  rotated(below_peak(pose, point), F64(half_circle - pose.bearing) / 10.0)
}

// Which point of a cover is at this point of the unrolled cone.
pub fn grip_at(pose: Pose, point: Point) -> Point {
  round = cone.offset(pose.bearing, cone.bearing_of(point))
  rotated(cone.heading(F64(round)) * point.length() - vec2(0.0, F64(pose.depth)), -F64(pose.turn))
}

// Slides a cover, without turning it on the slope, to bring its point `grip` as near to `target` as
// it can go.
pub fn dragged(pose: Pose, grip: Point, target: Point) -> Pose {
  arm = rotated(grip, F64(pose.turn))
  down = max(target.length_squared() - arm.x * arm.x, 0.0).sqrt()
  aside = cone.tenths_from_straight_down(vec2(arm.x, down)).round().to_int_clamped(-900, 900)
  depth = (down - arm.y).round().to_int_clamped(0, 400)
  Pose { ..pose, bearing: cone.wrap(cone.bearing_of(target) - aside), depth }
}

// The outermost cover at a point of the unrolled cone.
pub fn cover_at(layout: Layout, shapes: [Shape], point: Point) -> Int? {
  layout.layers.last_where(laid => shapes[laid.cover].contains(grip_at(laid.pose, point)))?.cover
}

// Works out which layers lie on which steps of each run. A cover reaches at most halfway round the
// tent each way, and whatever is above the smoke hole or below the hem is folded back.
pub fn runs(layout: Layout, shapes: [Shape]) -> List<Run> {
  claim result.size == run_count

  placed = layout.layers.map(laid => shapes[laid.cover].map(point => below_peak(laid.pose, point)))
  List.filled_by(run_count, index => {
    var spans = List<Span>()
    for layer, laid in layout.layers {
      round = cone.offset(laid.pose.bearing, cone.run_bearing(index))
      for pair in placed[layer].crossings(cone.heading(F64(round))).chunks(2) {
        span = Span {
          layer,
          from: cone.first_step_from(pair[0]),
          to: cone.first_step_from(pair[1]),
        }

        if span.from < span.to { spans.push(span) }
      }
    }

    Run { spans }
  })
}
