import random
import ./camp { Camp }

// Presses every key on every cover, one press at a time, with a whole shower after each.
fn fewest_presses(layout: Layout, shapes: [Shape]) -> Int? {
  var enough = List<Int>()
  for laid in layout.layers {
    for (round, down, turn) in [(15, 0, 0), (0, 6, 0), (0, 0, 3)] {
      for way in [-1, 1] {
        var tried = copy layout, pose = copy laid.pose
        for presses in 1..=5 {
          pose = pose.shifted(way * round, way * down).turned(way * turn)
          tried.lay(laid.cover, pose)
          if tent.is_dry(tried, shapes) { enough.push(presses) }
        }
      }
    }
  }

  enough.min()
}

test "the nudge has as few presses as trying every one finds, and leaves the tent dry" {
  set_time_limit(120s)
  kit = each(Camp.calving, :river).kit()
  var rng = random.new(each(0..6)), layout = copy kit.answer
  laid = kit.answer.layers[rng.below(layout.layers.size)]
  var pose = copy laid.pose
  key = Key.all[rng.below(6)]
  while tent.is_dry(layout, kit.shapes()) {
    pose = key.pressed(pose, 1 + rng.below(5)).shifted(rng.below(9), rng.below(3))
    layout.lay(laid.cover, pose)
  }

  found = find(layout, kit.shapes())
  expect found.map(nudge => Int(nudge.presses)) == fewest_presses(layout, kit.shapes())
  if found is some(nudge) { expect tent.is_dry(nudge.made(layout), kit.shapes()) }
}

test "five presses are a nudge, and six aren't" {
  kit = Camp.river.kit()
  silver = kit.answer.layers[0]
  var layout = copy kit.answer
  layout.lay(silver.cover, silver.pose.shifted(0, -6 * 9))
  expect find(layout, kit.shapes()) == Nudge { cover: silver.cover, key: :down, presses: 5 }
  layout.lay(silver.cover, silver.pose.shifted(0, -6 * 10))
  expect find(layout, kit.shapes()) is none
}
