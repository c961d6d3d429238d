// Where a place on the cone is drawn: unrolled on the board, or on the standing tent.
import math { tau }
import vectors { vec2 }
import ../rules/cone { Point, full_circle }

// Both have the peak at the origin. `facing` is the bearing that's nearest to the viewer.
pub type Viewpoint = unrolled | standing(facing: F64)

// A half disc rolls up into a cone whose radius is half its slope. The standing tent is seen from a
// little above, with no perspective, so these say how far across and down one unit of depth goes.
const scale = 0.62
pub const spread = 0.5 * scale
pub const drop = 0.853 * scale
pub const bulge = 0.087 * scale

pub fn Viewpoint.place(self, bearing: F64, depth: F64) -> Point {
  :standing(facing) = self else return cone.unrolled(bearing, depth)
  angle = angle_from(facing, bearing)
  vec2(spread * angle.sin(), drop + bulge * angle.cos()) * depth
}

// From above, a little more than half of the tent shows.
pub fn Viewpoint.sees(self, bearing: F64) -> Bool {
  :standing(facing) = self else return true
  angle_from(facing, bearing).cos() > -bulge / drop
}

fn angle_from(facing: F64, bearing: F64) -> F64 { (bearing - facing) * tau / F64(full_circle) }

test "the standing tent has the same left and right as the board, and no join" {
  front = Viewpoint.standing(900.0)
  expect front.place(800.0, 300.0).x < 0.0 < front.place(1000.0, 300.0).x
  expect front.sees(1300.0) and not front.sees(1450.0)

  back = Viewpoint.standing(0.0)
  expect (back.place(0.0, 300.0) - back.place(1800.0, 300.0)).length() < 0.001
  expect back.sees(1700.0) and back.sees(100.0)
}
