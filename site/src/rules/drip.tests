import ./samples { run_of }

// The steps at which water gets inside, and how.
fn leaks(run: Run) -> List<(Int, Water)> {
  var found = List<(Int, Water)>()
  for step, water in trace(run) {
    if water is not :on(_) { found.push((step, water)) }
  }

  found
}

test "water runs off an upper cover onto the one that's tucked beneath it" {
  track = trace(run_of([(1, 0, 70), (0, 50, 120)]))
  expect track == List.filled(70, Water.on(1)) + List.filled(50, Water.on(0))
  expect is_shed(track)
}

test "the same covers lapped the other way leak where the upper one ends" {
  expect leaks(run_of([(0, 0, 70), (1, 50, 120)]))
    == [(70, :through_lap(Lap { over: 1, under: 0, edge: 50 }))]
}

test "every step of a gap is bare" {
  expect leaks(run_of([(1, 0, 60), (0, 62, 120)]))
    == [(60, :through_bare_spot), (61, :through_bare_spot)]
  expect leaks(run_of([])).size == 120
}

test "covers that only just meet still have to be in the right order" {
  expect leaks(run_of([(1, 0, 60), (0, 60, 120)])) == []
  expect leaks(run_of([(0, 0, 60), (1, 60, 120)]))
    == [(60, :through_lap(Lap { over: 1, under: 0, edge: 60 }))]
}

test "water that slips under a patch comes out again if the cover beneath is whole" {
  expect trace(run_of([(0, 0, 120), (1, 40, 60)])) == List.filled(120, Water.on(0))
}

test "a patch over a hole only works when its upper edge is tucked in" {
  holed = [(0, 20, 50), (0, 56, 120)]
  expect leaks(run_of(holed + [(2, 0, 30), (1, 40, 70)]))
    == [(50, :through_lap(Lap { over: 1, under: 0, edge: 40 }))]
  expect leaks(run_of(holed + [(2, 0, 45), (1, 40, 70)])) == []
}

test "a leak high up doesn't hide one that's lower down" {
  expect leaks(run_of([(0, 0, 40), (1, 30, 80), (2, 70, 120)])) == [
    (40, :through_lap(Lap { over: 1, under: 0, edge: 30 })),
    (80, :through_lap(Lap { over: 2, under: 1, edge: 70 })),
  ]
}

test "of two covers that the water slips under, the outer one is blamed" {
  expect leaks(run_of([(0, 0, 70), (1, 40, 120), (2, 55, 120)]))
    == [(70, :through_lap(Lap { over: 2, under: 0, edge: 55 }))]
}

type Layer = Int where 0 <= it < 4
type Twelfth = Int where 0 <= it <= 12

// Lets a drop land at `start`, and says whether it reaches the ground.
fn reaches_the_ground(run: Run, start: Int) -> Bool {
  var layer = 3
  for step in start..step_count {
    while layer >= 0 and not run.has(layer, step) { layer -= 1 }
  }

  layer >= 0
}

test "a run is dry just when every drop reaches the ground" (
  top: (Layer, Twelfth),
  bottom: (Layer, Twelfth),
  others: List<(Layer, Twelfth, Twelfth)>,
) {
  ends: List<(Int, Int, Int)> = [(top.0, 0, top.1 * 10), (bottom.0, bottom.1 * 10, 120)]
  run = run_of(ends + others.map(((layer, from, to)) => (layer, from * 10, to * 10)))
  starts = List.filled_by(step_count, step => step)
  expect is_shed(trace(run)) == starts.all(start => reaches_the_ground(run, start))
}
