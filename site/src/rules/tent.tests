import ./camp { Camp, Kit }
import ./layout { Pose }
import ./samples { jumble, moved_round }
import ./shower { Cause }

// The leaks, with their spots moved so many runs round, in an order that doesn't go by the join.
fn leaks_of(kit: Kit, layout: Layout, shift: Int) -> List<(List<(Int, Int)>, Cause)> {
  Shower(kit.runs(layout)).leaks
    .map(leak => {
      spots: List<(Int, Int)> =
        leak.spots.map(spot => ((spot.run + shift) % run_count, Int(spot.step)))
      (spots.sorted(), leak.cause)
    })
    .sorted_by(((spots, _)) => spots[0])
}

fn leaks_move_with_it(kit: Kit, layout: Layout, shift: Int) -> Bool {
  leaks_of(kit, moved_round(layout, shift * cone.run_width), 0) == leaks_of(kit, layout, shift)
}

test "a tent with gaps and wrong laps has the same leaks wherever the join falls" {
  kit = each(Camp.all).kit()
  layout = Layout.of(kit.answer.layers[1..].reversed())
  leaks = Shower(kit.runs(layout)).leaks
  expect leaks.any(leak => leak.cause == :bare_spot) and leaks.any(leak => leak.cause != :bare_spot)

  // Each leak in turn has its middle brought onto the join.
  for leak in leaks {
    expect leaks_move_with_it(kit, layout, run_count - leak.marker().run)
  }
}

test "so has any jumble of real covers" (camp: Camp, covers: List<(u8, Pose)>, shift: RunIndex) {
  set_time_limit(120s)
  kit = camp.kit()
  expect leaks_move_with_it(kit, jumble(kit, covers), shift)
}

// The proof only covers moves by whole runs, and these are all that's left over.
test "an answer stays dry when it's moved round by part of a run" {
  kit = each(Camp.all).kit()
  expect is_dry(moved_round(kit.answer, each(1..cone.run_width)), kit.shapes())
}

// The pointer finds covers by other arithmetic than the rain, so this checks what's under the
// proofs.
test "a leak is where the pointer finds no cover, or the one that's blamed" (
  camp: Camp,
  covers: List<(u8, Pose)>,
) {
  set_time_limit(120s)
  kit = camp.kit()
  layout = jumble(kit, covers)
  for leak in Shower(kit.runs(layout)).leaks {
    blamed = if leak.cause is :wrong_lap(over, _) { some(layout.layers[over].cover) } else { none }
    for spot in [leak.spots[0], leak.marker(), leak.spots[leak.spots.size - 1]] {
      point = cone.unrolled(F64(cone.run_bearing(spot.run)), cone.step_depth(spot.step))
      expect footprint.cover_at(layout, kit.shapes(), point) == blamed
    }
  }
}
