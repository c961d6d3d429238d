import ./samples { run_of }

test "a trail shows where water slips under, and whether it comes out or gets in" {
  run = run_of([(0, 0, 70), (2, 10, 20), (1, 50, 100)])
  trails = of(Shower(List.filled(run_count, run))).filter(trail => trail.run == 7)
  expect trails.map(trail => (trail.from, trail.to, trail.course)) == [
    (0, 10, :outside), (10, 20, :under_seam), (20, 50, :outside), (50, 71, :leaking),
    (71, 100, :outside), (100, 120, :bare),
  ]
}

fn trails_of(spans: [(Int, Int, Int)]) -> List<(Int, Int, Course)> {
  var runs = List.filled(run_count, run_of([]))
  runs[7] = run_of(spans)
  of(Shower(runs))
    .filter(trail => trail.run == 7)
    .map(trail => (trail.from, trail.to, trail.course))
}

test "two wrong laps that are as close as can be have a trail each" {
  expect trails_of([(0, 0, 40), (1, 30, 42), (2, 42, 120)]) == [
    (0, 30, :outside), (30, 41, :leaking), (41, 42, :outside), (42, 43, :leaking),
    (43, 120, :outside),
  ]
}

test "water that slips under two covers is only leaking from the edge that's blamed" {
  expect trails_of([(0, 0, 70), (1, 40, 120), (2, 55, 120)])
    == [(0, 40, :outside), (40, 55, :under_seam), (55, 71, :leaking), (71, 120, :outside)]
}

test "a trail ends at the hem, though the next run begins with the same course" {
  expect trails_of([]) == [(0, 120, :bare)]
}
