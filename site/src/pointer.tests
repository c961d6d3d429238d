import test_tabs { css }
import ./playing {
  choose_leak, coverage, drag, fourth_number, lay, on_board, open_camp, point_at, seen_at, sentence,
  sledge, title,
}

with test_tabs

test "a cover is dragged from the sledge to where it's dropped" {
  tab = open_camp("Calving Ground")
  expect sledge(tab) == ["Fawn hide", "Ochre canvas"] and seen_at(tab, 60.0, 350.0) == :bare
  lay(tab, "Ochre canvas", 150.0, 260.0)
  expect sledge(tab) == ["Fawn hide"] and seen_at(tab, 60.0, 350.0) == :ochre
  lay(tab, "Fawn hide", 70.0, 121.0)
  expect coverage(tab) == "100% covered"
}

test "the knob turns a cover, and coverage is the share of the tent's area" {
  tab = open_camp("River Crossing")
  expect coverage(tab) == "0% covered"

  // The canvas comes on turned by 210 degrees, so its knob is below and left of its middle.
  lay(tab, "Olive canvas", 0.0, 300.0)
  drag(tab, (-25.0, 343.0), (0.0, 100.0))
  drag(tab, (0.0, 300.0), (0.0, 270.0))

  // It's now upright and wholly on the tent. It was cut to 62 of the 180 degrees between depths of
  // 200 and 430, and (430² - 200²) / (400² - 40²) × 62 / 180 is 31.5%.
  expect coverage(tab) == "31% covered"
}

test "a cover that's dragged past one edge comes back at the other" {
  tab = open_camp("Calving Ground")
  lay(tab, "Ochre canvas", 150.0, 260.0)
  expect seen_at(tab, -340.0, 40.0) == :olive
  drag(tab, (150.0, 260.0), (298.0, -30.0))
  expect seen_at(tab, -340.0, 40.0) == :ochre and seen_at(tab, 340.0, 40.0) == :ochre
  expect seen_at(tab, 60.0, 350.0) == :bare
}

test "a cover that's dragged off the tent goes back on the sledge" {
  tab = open_camp("Calving Ground")
  expect seen_at(tab, -82.0, 98.0) == :red
  drag(tab, (-82.0, 98.0), (-400.0, 400.0))
  expect sledge(tab) == ["Red blanket", "Fawn hide", "Ochre canvas"]
  expect seen_at(tab, -82.0, 98.0) == :bare
}

test "a click lays a cover, but a drag that comes back to the sledge doesn't" {
  tab = open_camp("Calving Ground")
  tab.point_at("Lay Ochre canvas", 30.0, 30.0)
  tab.pointer_down()
  point_at(tab, 0.0, 200.0)
  tab.point_at("Lay Ochre canvas", 30.0, 30.0)
  expect tab.count(css(".carried")) == 1
  tab.pointer_up()
  expect sledge(tab) == ["Fawn hide", "Ochre canvas"] and tab.count(css(".carried")) == 0
  tab.click("Lay Ochre canvas")
  tab.press_in("Lay Fawn hide", "enter")
  expect sledge(tab) == []
}

test "a second finger can't take over a drag, and a canceled touch puts the cover back" {
  tab = playing.open_by_touch("Calving Ground", 1280, 800)
  before = coverage(tab)
  (red, gap, olive) =
    (on_board(tab, -82.0, 98.0), on_board(tab, 120.0, 220.0), on_board(tab, -340.0, 40.0))
  tab.finger_down(css("#board"), red.0, red.1)
  tab.finger_move(css("#board"), gap.0, gap.1)
  during = coverage(tab)
  tab.finger_down(css("#board"), olive.0, olive.1, finger: 2)
  tab.finger_move(css("#board"), red.0, red.1, finger: 2)
  tab.finger_up(finger: 2)
  expect coverage(tab) == during and during != before
  tab.cancel_touch()
  expect coverage(tab) == before
}

test "the wheel only turns a cover that's being dragged" {
  tab = open_camp("Calving Ground")
  playing.press_at(tab, -82.0, 98.0)
  tab.scroll_by(css("#board"), 0.0, 120.0)
  expect playing.chosen(tab) == "Red blanket turned 10°"
  tab.pointer_up()
  tab.scroll_by(css("#board"), 0.0, 120.0)
  expect playing.chosen(tab) == "Red blanket turned 10°"
}

test "a turned cover is drawn just where it can be picked up" {
  // It's a wedge whose narrow end points to the right.
  tab = open_camp("River Crossing")
  tab.click("Lay Ochre canvas")
  expect seen_at(tab, -140.0, 117.0) == :ochre and seen_at(tab, 140.0, 117.0) == :bare
  drag(tab, (140.0, 117.0), (140.0, 117.0))
  expect playing.chosen(tab) == "Pick a cover to work on"
  drag(tab, (-140.0, 117.0), (-140.0, 117.0))
  expect playing.chosen(tab) == "Ochre canvas turned 90°"
}

test "a cover that's turned during a drag doesn't jump when the drag goes on" {
  tab = open_camp("River Crossing")
  tab.click("Lay White bark")
  playing.press_at(tab, 30.0, 370.0)
  point_at(tab, 40.0, 370.0)
  for _ in 0..6 { tab.press("e") }
  before = coverage(tab)
  point_at(tab, 42.0, 370.0)
  expect coverage(tab) == before
}

test "a knob that's taken by its rim doesn't jump to the pointer" {
  tab = open_camp("Calving Ground")
  tab.click("Lay Ochre canvas")

  // This goes straight out from the cover's middle, which is at (0, 230).
  drag(tab, (11.0, 180.0), (22.0, 130.0))
  expect playing.chosen(tab) == "Ochre canvas turned 0°"
}

test "a wheel that moves a few pixels at a time turns a cover too" {
  tab = open_camp("Calving Ground")
  playing.press_at(tab, -82.0, 98.0)
  for _ in 0..6 { tab.scroll_by(css("#board"), 0.0, 4.0) }
  expect playing.chosen(tab) == "Red blanket turned 2°"
}

test "the wheel turns a cover by how far it goes, in however many moves" {
  set_time_limit(120s)
  tab = open_camp("Calving Ground")
  playing.press_at(tab, -82.0, 98.0)
  moves = each(3, 5, 20)
  for (pixels, turn) in [(96.0, 8), (-60.0, 3)] {
    for _ in 0..moves { tab.scroll_by(css("#board"), 0.0, pixels / F64(moves)) }
    expect playing.chosen(tab) == "Red blanket turned {turn}°"
  }
}

test "a mouse only chooses a cover within three pixels, and moves it at four" {
  tab = open_camp("Calving Ground")
  pixels = each(3.0, 4.0)
  (across, down) = on_board(tab, -82.0, 98.0)
  playing.press_at(tab, -82.0, 98.0)
  tab.point_at(css("#board"), across + pixels, down)
  tab.pointer_up()
  expect playing.chosen(tab) == "Red blanket turned 0°"
  expect tab.is_enabled("Undo") == (pixels == 4.0)
}

test "one move of the wheel turns a cover by 15° at most, and the rest isn't kept" {
  tab = open_camp("Calving Ground")
  playing.press_at(tab, -82.0, 98.0)
  for (pixels, turn) in [(600.0, 15), (-600.0, 0), (-600.0, 345)] {
    tab.scroll_by(css("#board"), 0.0, pixels)
    expect playing.chosen(tab) == "Red blanket turned {turn}°"
  }
}

test "a drag from a number moves the cover beneath, and only a click on one that shows opens it" {
  tab = open_camp("A Hurried Pitch", in_rain: true)
  drag(tab, fourth_number, (76.0, 359.0))
  expect title(tab) == "" and tab.is_enabled("Undo")
  tab.click("Undo")
  drag(tab, (150.0, 340.0), (150.0, 340.0))
  expect title(tab) == ""
  tab.click("Stop the shower")
  drag(tab, fourth_number, fourth_number)
  tab.click("Test shower")
  expect title(tab) == ""
}

test "a number on bare poles can be clicked, even after a drag" {
  tab = open_camp("Calving Ground", in_rain: true)
  drag(tab, (-82.0, 98.0), (-88.0, 98.0))
  drag(tab, (117.0, 210.0), (117.0, 210.0))
  expect sentence(tab) == "No cover lies over this spot."
}

test "a drag that finds no cover to move opens no leak, though a click there may slip a little" {
  tab = open_camp("Antler Holes", in_rain: true)
  choose_leak(tab, 2)
  drag(tab, (109.0, 190.0), (160.0, 190.0))
  expect title(tab) == "Leak 2, from the side"
  drag(tab, (109.0, 190.0), (119.0, 190.0))
  expect title(tab) == "Leak 1, from the side"
}
