import random
import ./camp { Camp }
import ./layout { Pose }
import ./shower { Shower }

fn ends_dry(kit: Kit, take start: Layout) -> Bool {
  var layout = start
  for _ in 0..3 * kit.covers.size { next(kit, layout).follow(edit layout) }
  Shower(kit.runs(layout)).is_dry()
}

test "following the hints makes every tent dry, even from a jumble" {
  set_time_limit(120s)
  kit = each(Camp.all).kit()
  var rng = random.new(1), covers = List.filled_by(kit.covers.size, at => at)
  rng.shuffle(edit covers)
  jumble = Layout.of(covers.map(cover => Laid {
    cover,
    pose: Pose { bearing: rng.below(1800), depth: rng.below(400), turn: rng.below(360) },
  }))

  expect ends_dry(kit, kit.start) and ends_dry(kit, jumble)
}

test "a cover that's nearly right is left alone, even across the join" {
  kit = Camp.calving.kit()
  var layout = copy kit.start
  layout.lay(0, Pose { bearing: 1790, depth: 300, turn: 0 })
  expect next(kit, layout) is :place(laid) and laid.cover == 4
}
