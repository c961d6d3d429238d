// The flat shape of a cover, measured from its middle.
import vectors { vec2 }
import ./cone { Point }

// The first ring is the outline, and any others are holes.
pub data Shape { rings: List<List<Point>> }

pub fn Shape.map(self, move: fn(Point) -> Point) -> Shape {
  Shape { rings: @rings.map(ring => ring.map(point => move(point))) }
}

// The distances at which the line through the origin along `direction` goes in and out of the
// shape, in order. They come in pairs, and `direction` has to be one unit long.
pub fn Shape.crossings(self, direction: Point) -> List<F64> {
  claim result.size % 2 == 0

  var found = List<F64>()
  for ring in @rings {
    invariant found.size % 2 == 0

    var from = ring.last() else continue
    var from_side = direction.cross(from)
    spec starts_on_left = from_side > 0.0
    for to in ring {
      // A ring ends on the side where it began, so it crosses back as often as it crosses over.
      invariant found.size % 2 == if (from_side > 0.0) == starts_on_left { 0 } else { 1 }

      to_side = direction.cross(to)

      // A corner that's right on the line counts as being on one side, so it's crossed only once.
      if (from_side > 0.0) != (to_side > 0.0) {
        found.push(direction.dot(from.mix(to, from_side / (from_side - to_side))))
      }

      from = to
      from_side = to_side
    }
  }

  found.sort_with((near, far) => near < far)
  found
}

pub fn Shape.contains(self, point: Point) -> Bool {
  @map(corner => corner - point).crossings(vec2(1.0, 0.0)).count(at => at > 0.0) % 2 == 1
}

// The furthest that any of its corners is from the other shape's edges.
pub fn Shape.distance_from(self, other: Shape) -> F64 {
  var furthest = 0.0
  for ring in @rings {
    for corner in ring { furthest = max(furthest, other.distance_to_edge(corner)) }
  }

  furthest
}

fn Shape.distance_to_edge(self, point: Point) -> F64 {
  var nearest = F64.max_value()
  for ring in @rings {
    for at, from in ring {
      side = ring[(at + 1) % ring.size] - from
      share = ((point - from).dot(side) / side.length_squared()).clamp(0.0, 1.0)
      nearest = min(nearest, (from + side * share - point).length())
    }
  }

  nearest
}

// The top left and bottom right corners of a box round the shape and its middle.
pub fn Shape.bounds(self) -> (Point, Point) {
  var low = vec2(0.0, 0.0), high = vec2(0.0, 0.0)
  for ring in @rings {
    for point in ring {
      low = low.min(point)
      high = high.max(point)
    }
  }

  (low, high)
}
