expect wrap(1800) == 0 and wrap(-1) == 1799
expect offset(1790, 10) == 20 and offset(10, 1790) == -20

test "bearings go from the left edge, under the peak, to the right edge" {
  expect (unrolled(0.0, 100.0) - vec2(-100.0, 0.0)).length() < 0.001
  expect (unrolled(900.0, 100.0) - vec2(0.0, 100.0)).length() < 0.001
  expect (unrolled(1800.0, 100.0) - vec2(100.0, 0.0)).length() < 0.001
}

test "a point's bearing is the one that it was unrolled from" (bearing: Bearing) {
  expect bearing_of(unrolled(F64(bearing), 250.0)) == bearing
}

test "just past the right edge is just inside the left edge" {
  expect bearing_of(unrolled(1830.0, 250.0)) == 30
}

test "a step starts to count where its middle is reached" (step: Step) {
  expect first_step_from(step_depth(step) - 0.1) == step
  expect first_step_from(step_depth(step) + 0.1) == step + 1
}

test "spots touch across the join, but not past the smoke hole" {
  expect Spot { run: 0, step: 0 }.neighbors()
    == [Spot { run: 1, step: 0 }, Spot { run: 359, step: 0 }, Spot { run: 0, step: 1 }]
}

test "a mean bearing takes the short way round" {
  expect mean_bearing([1700, 300]) == 100 and mean_bearing([500, 700]) == 600
  expect mean_bearing([450, 1350]) == 900
}
