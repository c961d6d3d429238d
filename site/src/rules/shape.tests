import ./samples { rectangle }

test "a shape is as far from another as its furthest corner is from an edge" {
  (oblong, square) = (rectangle(100.0, 40.0), rectangle(40.0, 40.0))
  expect oblong.distance_from(square) == 30.0 and square.distance_from(oblong) < 0.001
  expect square.map(corner => corner + vec2(3.0, 4.0)).distance_from(square) == 5.0
}
