import random
import ./camp { Camp }
import ./shower { Shower }

fn ends_dry(kit: Kit, take start: Layout) -> Bool {
  var layout = start
  for _ in 0..3 * kit.covers.size {
    hint = next(kit, layout)
    if hint == :none_needed { break }
    hint.follow(edit layout)
  }

  Shower(kit.runs(layout)).is_dry()
}

test "following the hints makes every tent dry, even from a jumble" {
  set_time_limit(120s)
  kit = each(Camp.all).kit()
  var rng = random.new(1), covers = List.filled_by(kit.covers.size, at => at)
  rng.shuffle(edit covers)
  jumble = Layout.of(covers.map(cover => Laid {
    cover,
    pose: Pose { bearing: rng.below(1800), depth: rng.below(400), turn: rng.below(360) },
  }))

  expect ends_dry(kit, kit.start) and ends_dry(kit, jumble)
}

test "a cover that's nearly right is left alone, even across the join" {
  kit = Camp.calving.kit()
  var layout = copy kit.start
  layout.lay(0, Pose { bearing: 1790, depth: 300, turn: 0 })
  expect next(kit, layout) is :place(laid) and laid.cover == 4
}

test "covers that are nearly right are put right at last, with a spare one among them" {
  kit = Camp.polar_night.kit()
  var layout = copy kit.answer
  for layer, laid in kit.answer.layers {
    layout.lay(laid.cover, laid.pose.shifted(0, if layer < 6 { 17 } else { -17 }))
  }

  layout.lay(9, Pose { bearing: 1365, depth: 400, turn: 0 })
  layout.restack(9, each(0..10))
  expect far_out(kit, layout) is none
  expect next(kit, layout) == :place(kit.answer.layers[0])
  expect ends_dry(kit, layout)
}

test "the hints mend any changes to an answer" (camp: Camp, changes: List<(u8, Pose, u8)>) {
  set_time_limit(120s)
  kit = camp.kit()
  var layout = copy kit.answer
  for (number, pose, layer) in changes {
    cover = number % kit.covers.size
    layout.lay(cover, pose)
    layout.restack(cover, layer % kit.covers.size)
  }

  expect ends_dry(kit, layout)
}

test "a patch that fits its line isn't pointed at for being the other way round" {
  kit = Camp.rut.kit()
  bark = kit.answer.layers[3]
  var layout = Layout.of(kit.answer.layers[..4])
  layout.lay(bark.cover, bark.pose.turned(180))
  expect next(kit, layout) == :place(kit.answer.layers[4])
}

test "a cover that's out by a hair isn't pointed at while others let the rain in" {
  kit = Camp.rut.kit()
  var layout = copy kit.answer
  for (layer, round, down) in [(0, 1, 0), (2, 0, 16), (4, 0, -14)] {
    laid = kit.answer.layers[layer]
    layout.lay(laid.cover, laid.pose.shifted(round, down))
  }

  expect next(kit, layout) == :place(kit.answer.layers[2])
}
