import ./camp { Camp }
import ./tent

test "every camp's answer is dry at every place that it can be moved to" {
  set_time_limit(120s)
  kit = each(Camp.all).kit()
  for shift in 0..run_count {
    expect tent.is_dry(moved_round(kit.answer, shift), kit.shapes())
  }
}

test "on an empty tent the answer stays where it is" {
  answer = each(Camp.all).kit().answer
  expect best(answer, Layout()) == answer
}

test "the answer goes to two covers that agree, wherever a third has strayed" (
  shift: RunIndex,
  stray: Pose,
) {
  answer = Camp.polar_night.kit().answer
  wanted = moved_round(answer, shift)
  layout = Layout.of([Laid { ..wanted.layers[0], pose: stray }] + wanted.layers[3..5])
  expect best(answer, layout) == wanted
}

test "the answer comes round to a lone cover, however badly that lies" {
  answer = Camp.calving.kit().answer
  layout = Layout.of([Laid { cover: 1, pose: Pose { bearing: 1795, depth: 0, turn: 180 } }])
  expect best(answer, layout).pose_of(1) == Pose { bearing: 1795, depth: 302, turn: 0 }
}
