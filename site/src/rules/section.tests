import ./camp { Camp }
import ./layout { Pose }
import ./samples { jumble }

test "a cut through the hurried pitch has the covers on its line, and the drip that gets in" {
  kit = Camp.hurried.kit()
  shower = Shower(kit.runs(kit.start))
  spot = shower.leaks[4].marker()
  expect strips(shower, kit.start, spot.run).map(strip => kit.covers[strip.cover].name)
    == ["Olive canvas", "Red blanket", "Tawny hide", "White hide", "Blue blanket"]
  expect covers_over(shower, kit.start, spot).map(cover => kit.covers[cover].name)
    == ["Red blanket", "Tawny hide", "White hide"]

  // The blue blanket is the innermost layer.
  way = stretches(shower, spot.run)
  inside = way.find_where(stretch => stretch.layer is none) else never
  expect way[0].course == :outside and way[..inside].all(stretch => stretch.layer == 0)
  expect way[inside - 1].course == :leaking and way[inside].from == spot.step
}

test "a cut through bare poles has no strips" {
  shower = Shower(Camp.river.kit().runs(Layout()))
  expect strips(shower, Layout(), 0) == []
  expect stretches(shower, 0) == [Stretch { from: 0, to: 120, layer: none, course: :bare }]
}

// The pointer finds covers by other arithmetic than the rain.
test "a strip is just where the pointer would find its cover" (
  covers: List<(u8, Pose)>,
  spot: Spot,
) {
  set_time_limit(120s)
  kit = Camp.polar_night.kit()
  layout = jumble(kit, covers)
  point = cone.unrolled(F64(cone.run_bearing(spot.run)), cone.step_depth(spot.step))
  found = layout.layers.filter(laid => {
    kit.covers[laid.cover].shape.contains(footprint.grip_at(laid.pose, point))
  })

  expect covers_over(Shower(kit.runs(layout)), layout, spot)
    == found.reversed().map(laid => laid.cover)
}
