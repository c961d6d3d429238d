import ./footprint
import ./layout { Laid, Layout, Pose }
import ./samples { rectangle, run_of }

test "covers that only meet don't overlap, and nor do those that are in a hole" {
  spans = [(0, 0, 61), (1, 0, 60), (2, 60, 80), (2, 90, 120), (3, 80, 90), (4, 119, 120)]
  runs = [run_of(spans)]
  expect next_inside(runs, 2) == 0 and next_outside(runs, 2, 5) == 4
  expect next_inside(runs, 3) is none and next_outside(runs, 3, 5) is none
}

fn runs_of_squares(places: [(cone.Bearing, layout.Depth)]) -> List<Run> {
  laid = List.filled_by(places.size, cover => Laid {
    cover,
    pose: Pose { bearing: places[cover].0, depth: places[cover].1, turn: 0 },
  })

  footprint.runs(Layout.of(laid), List.filled(places.size, rectangle(80.0, 80.0)))
}

test "covers overlap across the join" {
  runs = runs_of_squares([(50, 300), (900, 300), (1750, 300)])
  expect next_outside(runs, 0, 3) == 2 and next_inside(runs, 2) == 0
}
