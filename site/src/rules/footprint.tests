import ./samples { rectangle }

// An L with a square hole in its corner. It's off the whole numbers, so that no run goes exactly
// along an edge.
const boot = Shape {
  rings: [
    [
      vec2(-80.0, -120.0), vec2(10.0, -120.0), vec2(10.0, 20.0),
      vec2(130.0, 20.0), vec2(130.0, 110.0), vec2(-80.0, 110.0),
    ],
    [vec2(-50.0, 40.0), vec2(-20.0, 40.0), vec2(-20.0, 70.0), vec2(-50.0, 70.0)],
  ],
}.map(corner => corner + vec2(0.23, 0.37))

fn only(pose: Pose) -> Layout { Layout.of([Laid { cover: 0, pose }]) }

test "a shape has its arms, but not its notch or its hole" {
  expect boot.contains(vec2(0.0, -100.0)) and boot.contains(vec2(100.0, 20.5))
  expect not boot.contains(vec2(60.0, -40.0)) and not boot.contains(vec2(-30.0, 50.0))
}

test "a cloth lies on the steps between its upper and lower edges" {
  // It's from depth 160 to 280, and steps are 3 long from depth 40.
  cloth = [rectangle(100.0, 120.0)]
  found = runs(only(Pose { bearing: 902, depth: 220, turn: 0 }), cloth)
  expect found[180].spans == [Span { layer: 0, from: 40, to: 80 }]
  expect found[0].spans == []

  turned = runs(only(Pose { bearing: 902, depth: 210, turn: 90 }), cloth)
  expect turned[180].spans == [Span { layer: 0, from: 40, to: 73 }]
}

test "a span's layer is its cover's place in the layout, and not its place on the sledge" {
  shapes = [40.0, 100.0, 160.0].map(height => rectangle(100.0, height + 2.0))
  pose = Pose { bearing: 902, depth: 220, turn: 0 }
  found = runs(Layout.of([Laid { cover: 2, pose }, Laid { cover: 0, pose }]), shapes)
  expect found[180].spans
    == [Span { layer: 0, from: 33, to: 87 }, Span { layer: 1, from: 53, to: 67 }]
}

test "a cover on the join lies on both edges" {
  found = runs(only(Pose { bearing: 0, depth: 220, turn: 0 }), [rectangle(100.0, 120.0)])
  expect found[0].spans == [Span { layer: 0, from: 40, to: 80 }]
  expect found[359].spans == found[0].spans
}

test "moving a cover round the tent moves its footprint and nothing else" (pose: Pose, shift: u8) {
  before = runs(only(pose), [boot])
  after = runs(only(pose.shifted(Int(shift) * cone.run_width, 0)), [boot])
  for index, run in before { expect after[(index + shift) % run_count] == run }
}

test "the rain finds a cover just where the pointer does" (pose: Pose, index: cone.RunIndex) {
  run = runs(only(pose), [boot])[index]
  for step in 0..step_count {
    // A step's middle can be exactly on an edge, and then either answer is right.
    answers = [-0.001, 0.001].map(nudge => {
      point = cone.unrolled(F64(cone.run_bearing(index)), cone.step_depth(step) + nudge)
      cover_at(only(pose), [boot], point) is not none
    })

    expect answers.has(run.has(0, step))
  }
}

test "the pointer finds the outermost cover" {
  pose = Pose { bearing: 900, depth: 200, turn: 0 }
  stack = Layout.of([Laid { cover: 1, pose }, Laid { cover: 0, pose }])
  shapes = [rectangle(50.0, 50.0), rectangle(100.0, 100.0)]
  expect cover_at(stack, shapes, vec2(0.0, 200.0)) == 0
  expect cover_at(stack, shapes, vec2(40.0, 200.0)) == 1
  expect cover_at(stack, shapes, vec2(60.0, 200.0)) is none
}

test "the point that's held stays under the pointer" (pose: Pose, bearing: cone.Bearing) {
  grip = vec2(60.0, -35.0)
  target = cone.unrolled(F64(bearing), 250.0)
  moved = dragged(pose, grip, target)
  held = unrolled(moved, grip)
  expect min((held - target).length(), (held + target).length()) < 1.0
  expect (grip_at(moved, target) - grip).length() < 1.0 and moved.turn == pose.turn
}

test "a flip swaps the runs on either side of a cover's middle, and moves nothing up or down" (
  pose: Pose,
  middle: cone.RunIndex,
) {
  on_run = Pose { ..pose, bearing: cone.run_bearing(middle) }
  (before, after) = (runs(only(on_run), [boot]), runs(only(on_run.flipped()), [boot]))
  for aside in -179..=179 {
    expect after[(middle + aside).floor_mod(run_count)]
      == before[(middle - aside).floor_mod(run_count)]
  }
}

test "the pointer finds a flipped cover's arm and its hole on the other side" {
  flipped = only(Pose { bearing: 900, depth: 200, turn: 0 }.flipped())
  expect cover_at(flipped, [boot], vec2(-120.0, 260.0)) == 0
  expect cover_at(flipped, [boot], vec2(120.0, 260.0)) is none
  expect cover_at(flipped, [boot], vec2(-35.0, 255.0)) == 0
  expect cover_at(flipped, [boot], vec2(35.0, 255.0)) is none
}
