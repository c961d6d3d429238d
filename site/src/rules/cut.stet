// The patterns that covers are cut to. No two come out alike, but a seed always gives the same one.
import math { tau }
import random { Rng }
import vectors { vec2 }
import ./cone { Point }
import ./shape { Shape }

// A sweep is sewn to follow the tent's curve between two depths, for so many degrees of the half
// disc. A sheet has four straight sides.
pub type Cut =
  | hide(width: F64, length: F64)
  | sweep(top: F64, bottom: F64, degrees: F64)
  | sheet(top_width: F64, bottom_width: F64, height: F64)

pub data Hole { x: F64, y: F64, radius: F64 }

pub fn Cut.shape(self, holes: [Hole], seed: Int) -> Shape {
  var rng = random.new(seed)
  outline = match self {
    :hide(width, length) => hide(width, length, edit rng)
    :sweep(top, bottom, degrees) => frayed(sweep(top, bottom, degrees), edit rng)
    :sheet(top_width, bottom_width, height) =>
      frayed(sheet(top_width, bottom_width, height), edit rng)
  }

  var rings: List<List<Point>> = [outline]
  for hole in holes { rings.push(tear(hole, edit rng)) }
  Shape { rings }
}

// The right side of a hide, from the neck past the two legs to the tail.
const flank = [
  (0.2, -1.0), (0.33, -0.8), (0.55, -0.76), (0.9, -0.93), (1.02, -0.74), (0.8, -0.48), (0.78, -0.1),
  (0.82, 0.32), (1.03, 0.7), (0.93, 0.98), (0.6, 0.82), (0.32, 0.9), (0.08, 0.9), (0.05, 1.02),
]

fn hide(width: F64, length: F64, edit rng: Rng) -> List<Point> {
  right = flank.map(((x, y)) => vec2(x * width / 2.0, y * length / 2.0))
  left = right.reversed().map(point => vec2(-point.x, point.y))
  rounded((right + left).map(point => point + wobble(width / 45.0, edit rng)))
}

fn sweep(top: F64, bottom: F64, degrees: F64) -> List<Point> {
  middle = vec2(0.0, (top + bottom) / 2.0)
  (arc(top, degrees) + arc(bottom, degrees).reversed()).map(point => point - middle)
}

fn arc(depth: F64, degrees: F64) -> List<Point> {
  pieces = (depth * degrees.to_radians() / 30.0).to_int_clamped(2, 40)
  List.filled_by(pieces + 1, at => {
    cone.heading((F64(at) / F64(pieces) - 0.5) * degrees * 10.0) * depth
  })
}

fn sheet(top_width: F64, bottom_width: F64, height: F64) -> List<Point> {
  [
    vec2(-top_width / 2.0, -height / 2.0),
    vec2(top_width / 2.0, -height / 2.0),
    vec2(bottom_width / 2.0, height / 2.0),
    vec2(-bottom_width / 2.0, height / 2.0),
  ]
}

// Breaks the sides into short lengths, and pulls each a little out of line.
fn frayed(corners: [Point], edit rng: Rng) -> List<Point> {
  var outline = List<Point>()
  for at, from in corners {
    to = corners[(at + 1) % corners.size]
    pieces = ((to - from).length() / 30.0).to_int_clamped(1, 40)
    for piece in 0..pieces {
      outline.push(from.mix(to, F64(piece) / F64(pieces)) + wobble(2.5, edit rng))
    }
  }

  outline
}

// Cuts off every corner.
fn rounded(corners: [Point]) -> List<Point> {
  var outline = List<Point>()
  for at, from in corners {
    to = corners[(at + 1) % corners.size]
    outline.push(from.mix(to, 0.25))
    outline.push(from.mix(to, 0.75))
  }

  outline
}

fn tear(hole: Hole, edit rng: Rng) -> List<Point> {
  List.filled_by(11, at => {
    angle = tau * F64(at) / 11.0
    reach = hole.radius * (0.65 + 0.45 * rng.float())
    vec2(hole.x, hole.y) + vec2(angle.cos(), angle.sin()) * reach
  })
}

fn wobble(reach: F64, edit rng: Rng) -> Point {
  vec2(rng.float() * 2.0 - 1.0, rng.float() * 2.0 - 1.0) * reach
}

test "a cover comes out near the size that it's cut to" (seed: u8) {
  for cut in [Cut.hide(200.0, 300.0), Cut.sheet(120.0, 200.0, 300.0)] {
    (low, high) = cut.shape([], seed).bounds()
    expect (high - low - vec2(200.0, 300.0)).max_abs_component() < 16.0
  }
}

test "a hole goes right through" (seed: u8) {
  torn = Cut.sweep(200.0, 420.0, 70.0).shape([Hole { x: 40.0, y: 10.0, radius: 20.0 }], seed)
  expect torn.contains(vec2(0.0, 0.0)) and not torn.contains(vec2(40.0, 10.0))
}
