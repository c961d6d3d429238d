import ./coverage
import ./shower { Shower }

fn is_dry(kit: Kit, layout: Layout) -> Bool { Shower(kit.runs(layout)).is_dry() }

test "every camp starts out leaking, and can be made dry" {
  kit = each(Camp.all).kit()
  expect not is_dry(kit, kit.start)
  expect is_dry(kit, kit.answer)
}

test "no answer needs a steadier hand than a person has" {
  kit = each(Camp.all).kit()
  var layout = copy kit.answer
  direction = each(-1, 1)
  for layer, laid in kit.answer.layers {
    slip = if layer % 2 == 0 { direction } else { -direction }
    layout.lay(laid.cover, laid.pose.shifted(5 * slip, 4 * slip))
  }

  expect is_dry(kit, layout)
}

test "an answer that's lapped from the top down covers everything, but leaks" {
  kit = each(Camp.all).kit()
  upside_down = Layout.of(kit.answer.layers.reversed())
  expect coverage.percent_covered(kit.runs(upside_down)) == 100
  expect not is_dry(kit, upside_down)
}

test "the hurried pitch only needs its layers put in order" {
  kit = Camp.hurried.kit()
  expect kit.answer.layers.all(laid => kit.start.layers.has(laid))
}

test "no camp has two covers of one name" {
  covers = each(Camp.all).kit().covers
  expect Set.of(covers.map(cover => cover.name)).size == covers.size
}

test "every camp's tent and its answer have all their covers right side up" {
  kit = each(Camp.all).kit()
  expect (kit.start.layers + kit.answer.layers).all(laid => not laid.pose.is_flipped)
}
