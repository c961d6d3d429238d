import test_tabs { BrowserTab, css, wait }
import ./playing { Look, lay, look_of, open_camp }

with test_tabs

// What shows on the middle of the standing tent, so far from its peak toward its hem.
fn facing_me(tab: BrowserTab, share: F64, aside: F64 = -3.0) -> Look {
  wait(1s)
  scale = tab.bounding_box(css("#tent")).width / 380.0
  look_of(tab.color_at(css("#tent"), (190.0 + aside) * scale, (68.0 + 233.0 * share) * scale))
}

test "the standing tent has each cover on the side where it was laid" {
  tab = open_camp("Calving Ground")
  expect facing_me(tab, 0.35, aside: -18.0) == :red and facing_me(tab, 0.35, aside: 18.0) != :red
  tab.click("Walk round to the left")
  expect facing_me(tab, 0.35) == :red and facing_me(tab, 0.8) != :olive
  tab.click("Walk round to the left")
  expect facing_me(tab, 0.35) == :red and facing_me(tab, 0.8) == :olive
}

test "the viewer walks round to the cover that's being laid" {
  tab = open_camp("Calving Ground")
  lay(tab, "Ochre canvas", 290.0, 80.0)
  expect facing_me(tab, 0.8) == :ochre
}

test "dragging the standing tent turns it" {
  tab = open_camp("Calving Ground")
  expect facing_me(tab, 0.8) != :olive
  tab.point_at(css("#tent"), 10.0, 100.0)
  tab.pointer_down()
  tab.point_at(css("#tent"), 300.0, 100.0)
  tab.pointer_up()
  tab.point_at(css("#tent"), 100.0, 100.0)
  expect facing_me(tab, 0.8) == :olive
}

test "the sky is light at calving time, and dark in the polar night" {
  tab = open_camp("Calving Ground")
  expect tab.color_at(css("#tent"), 20.0, 4.0).b > 150
  tab.click("Polar Night")
  expect tab.color_at(css("#tent"), 20.0, 4.0).b < 80
}
