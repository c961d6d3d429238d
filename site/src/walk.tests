import test_tabs { BrowserTab, TestColor, css, wait }
import ./playing { Look, lay, look_of, open_by_touch, open_camp }

with test_tabs

// What shows on the middle of the standing tent, so far from its peak toward its hem.
fn facing_me(tab: BrowserTab, share: F64, aside: F64 = -3.0) -> Look {
  wait(1s)
  scale = tab.bounding_box(css("#tent")).width / 380.0
  look_of(tab.color_at(css("#tent"), (190.0 + aside) * scale, (68.0 + 233.0 * share) * scale))
}

test "the standing tent has each cover on the side where it was laid" {
  tab = open_camp("Calving Ground")
  expect facing_me(tab, 0.35, aside: -18.0) == :red and facing_me(tab, 0.35, aside: 18.0) != :red
  tab.click("Walk round to the left")
  expect facing_me(tab, 0.35) == :red and facing_me(tab, 0.8) != :olive
  tab.click("Walk round to the left")
  expect facing_me(tab, 0.35) == :red and facing_me(tab, 0.8) == :olive
}

test "the viewer walks round to the cover that's being laid" {
  tab = open_camp("Calving Ground")
  lay(tab, "Ochre canvas", 290.0, 80.0)
  expect facing_me(tab, 0.8) == :ochre
}

test "dragging the standing tent turns it" {
  tab = open_camp("Calving Ground")
  expect facing_me(tab, 0.8) != :olive
  tab.point_at(css("#tent"), 10.0, 100.0)
  tab.pointer_down()
  tab.point_at(css("#tent"), 300.0, 100.0)
  tab.pointer_up()
  tab.point_at(css("#tent"), 100.0, 100.0)
  expect facing_me(tab, 0.8) == :olive
}

// A line of colors across the standing tent, which changes with every step round it.
fn view_of_tent(tab: BrowserTab) -> List<TestColor> {
  wait(1s)
  List.filled_by(8, at => tab.color_at(css("#tent"), 100.0 + 15.0 * F64(at), 200.0))
}

fn view_after_drag(pixels: F64, moves: Int) -> List<TestColor> {
  tab = open_camp("Calving Ground")
  tab.point_at(css("#tent"), 100.0, 100.0)
  tab.pointer_down()
  for move in 1..=moves {
    tab.point_at(css("#tent"), 100.0 + pixels * F64(move) / F64(moves), 100.0)
  }

  tab.pointer_up()
  view_of_tent(tab)
}

test "a drag turns the standing tent by how far it goes, in however many moves" {
  set_time_limit(120s)
  at_once = view_after_drag(12.0, 1)
  expect view_after_drag(12.0, 24) == at_once and view_after_drag(6.0, 1) != at_once
}

fn begin_spin(tab: BrowserTab) {
  tab.finger_down(css("#tent"), 20.0, 100.0)
  tab.finger_move(css("#tent"), 60.0, 100.0)
}

test "a second finger doesn't spin or stop the standing tent, whether it rests, moves or lifts" {
  set_time_limit(120s)
  alone = open_by_touch("Calving Ground", 1280, 800)
  begin_spin(alone)
  alone.finger_move(css("#tent"), 90.0, 100.0)
  expected = view_of_tent(alone)
  alone.finger_up()

  tab = open_by_touch("Calving Ground", 1280, 800)
  begin_spin(tab)
  tab.finger_down(css("#tent"), 280.0, 100.0, finger: 2)
  if each(false, true) { tab.finger_move(css("#tent"), 200.0, 100.0, finger: 2) }
  if each(false, true) { tab.finger_up(finger: 2) }
  tab.finger_move(css("#tent"), 90.0, 100.0)
  expect view_of_tent(tab) == expected
}

test "a finger only turns the standing tent once it has gone more than ten pixels" {
  set_time_limit(120s)
  tab = open_by_touch("Calving Ground", 1280, 800)
  still = view_of_tent(tab)
  playing.touch(tab, css("#tent"), (100.0, 100.0), slips: [(-6.0, 8.0), (10.0, 0.0)])
  expect view_of_tent(tab) == still
  playing.touch(tab, css("#tent"), (100.0, 100.0), slips: [(30.0, 0.0), (10.0, 0.0)])
  expect view_of_tent(tab) != still
}

test "the sky is light at calving time, and dark in the polar night" {
  tab = open_camp("Calving Ground")
  expect tab.color_at(css("#tent"), 20.0, 4.0).b > 150
  tab.click("Polar Night")
  expect tab.color_at(css("#tent"), 20.0, 4.0).b < 80
}

test "the buttons walk round the standing tent a quarter at a time, and change nothing" {
  set_time_limit(120s)
  tab = open_camp("Calving Ground")
  var sides: List<List<TestColor>> = [view_of_tent(tab)]
  for _ in 0..4 {
    tab.click("Walk round to the right")
    sides.push(view_of_tent(tab))
  }

  expect Set.of(sides[..4]).size == 4 and sides[4] == sides[0]
  tab.click("Walk round to the left")
  expect view_of_tent(tab) == sides[3] and tab.is_disabled("Undo")
}
