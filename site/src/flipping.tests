import test_tabs { BrowserTab, css, wait }
import ./playing {
  chosen, coverage, drag, layers, leaks, open_camp, point_at, press_at, saved_tent, seen_at,
  verdict,
}
import ./rules/camp { Camp }
import ./rules/cone
import ./rules/layout { Pose }

with test_tabs

// The names of the rows that are marked in the list of layers.
fn marked(tab: BrowserTab) -> List<Text> { tab.texts(css(".layers li:has(.flipped) .name")) }

// Cream canvas has its hole at this depth, about 60 tenths to one side of its handle.
fn shows_hole_at(tab: BrowserTab, bearing: F64) -> Bool {
  point = cone.unrolled(bearing, 282.0)
  seen_at(tab, point.x, point.y) == :bare
}

const dry = "Not a drop inside."

test "a flip puts a hole on the other side of the handle, and is one step of undo" {
  tab = open_camp("Antler Holes")
  tab.press("f")
  expect tab.is_disabled("Flip") and tab.is_disabled("Undo") and marked(tab) == []
  tab.click("Cream canvas")
  expect shows_hole_at(tab, 370.0) and not shows_hole_at(tab, 230.0)
  tab.press("f")
  expect chosen(tab) == "Cream canvas turned 0°, flipped" and marked(tab) == ["Cream canvas"]
  expect coverage(tab) == "32% covered"
  expect shows_hole_at(tab, 230.0) and not shows_hole_at(tab, 370.0)
  tab.click("Undo")
  expect saved_tent(tab, :rut) == Camp.rut.kit().start
    and marked(tab) == []
    and tab.is_disabled("Undo")
}

test "a flip takes a hole across the join" {
  set_time_limit(120s)
  tab = open_camp("Antler Holes")
  tab.click("Cream canvas")
  for _ in 0..20 { tab.press("left") }
  expect shows_hole_at(tab, 70.0) and not shows_hole_at(tab, 1730.0)
  tab.click("Flip")
  expect shows_hole_at(tab, 1730.0) and not shows_hole_at(tab, 70.0)
}

test "the pointer and the standing tent have a flipped cover's hole where the board does" {
  tab = open_camp("Antler Holes")
  tab.set_reduced_motion(true)
  tab.click("Cream canvas")
  expect shows_canvas_beside_handle(tab) == [true, false]
  tab.click("Flip")
  expect shows_canvas_beside_handle(tab) == [false, true]
  for (bearing, line) in [
    (230.0, "Pick a cover to work on"),
    (370.0, "Cream canvas turned 0°, flipped"),
  ] {
    point = cone.unrolled(bearing, 282.0)
    drag(tab, (point.x, point.y), (point.x, point.y))
    expect chosen(tab) == line
  }
}

// Looks at the standing tent, to the left and the right of the handle that the viewer is facing.
fn shows_canvas_beside_handle(tab: BrowserTab) -> List<Bool> {
  wait(1s)
  scale = tab.bounding_box(css("#tent")).width / 380.0
  [-19.0, 19.0].map(
    aside => tab.color_at(css("#tent"), (190.0 + aside) * scale, 232.0 * scale).b > 110
  )
}

test "a hole that's flipped out from under its patch leaks, and the flip outlasts a reload" {
  tab = open_camp("Antler Holes", tent: Camp.rut.kit().answer, in_rain: true)
  expect verdict(tab) == dry
  tab.click("Cream canvas")
  tab.click("Flip")
  expect coverage(tab) == "99% covered" and leaks(tab) == ["A bare spot lets the rain straight in."]
  tab.click("White bark")
  for _ in 0..8 { tab.press("left") }
  expect verdict(tab) == dry
  tab.reload()
  tab.click("Test shower")
  expect marked(tab) == ["Cream canvas"] and verdict(tab) == dry
}

test "a flip can spoil a lap, and a second flip gives back the same tent" {
  tab = open_camp("Polar Night", tent: Camp.polar_night.kit().answer, in_rain: true)
  before = layers(tab)
  tab.click("Gray hide")
  tab.click("Flip")
  expect chosen(tab) == "Gray hide turned 30°, flipped" and coverage(tab) == "100% covered"
  expect leaks(tab)
    == ["Water slips under the upper edge of Silver hide, and gets in where Tawny hide ends."]
  expect layers(tab) == before and marked(tab) == ["Gray hide"]
  tab.click("Flip")
  expect chosen(tab) == "Gray hide turned 330°" and verdict(tab) == dry
  expect saved_tent(tab, :polar_night) == Camp.polar_night.kit().answer
}

test "a flipped cover turns clockwise like any other, and stays flipped whatever is done to it" {
  tab = open_camp("Polar Night", tent: Camp.polar_night.kit().answer, in_rain: true)
  tab.click("Brown hide")
  tab.click("Flip")
  expect chosen(tab) == "Brown hide turned 320°, flipped" and verdict(tab) == dry
  tab.press("e")
  expect chosen(tab) == "Brown hide turned 335°, flipped"
  for key in ["right", "up", "w"] { tab.press(key) }
  expect layers(tab).last() != "Brown hide"
    and saved_tent(tab, :polar_night).pose_of(1)
      == Pose { bearing: 83, depth: 373, turn: 335, is_flipped: true }
}

test "a flipped cover is drawn turning clockwise, by the knob or by the wheel" {
  tab = open_camp("River Crossing")
  tab.click("Lay Ochre canvas")
  tab.click("Flip")

  // It's a wedge, whose narrow end pointed to the right and now points to the left.
  expect seen_at(tab, -140.0, 117.0) == :bare and seen_at(tab, 140.0, 117.0) == :ochre
  if each(true, false) {
    drag(tab, (-50.0, 230.0), (0.0, 130.0))
  } else {
    press_at(tab, 0.0, 230.0)
    for _ in 0..6 { tab.scroll_by(css("#board"), 0.0, 180.0) }
    tab.pointer_up()
  }

  expect chosen(tab) == "Ochre canvas turned 0°, flipped"
  expect seen_at(tab, 140.0, 117.0) == :bare and seen_at(tab, 140.0, 350.0) == :ochre
}

test "undo brings a cover back flipped, but it comes off the sledge right side up" {
  tab = open_camp("River Crossing")
  tab.click("Lay Fawn hide")
  tab.click("Flip")
  expect chosen(tab) == "Fawn hide turned 315°, flipped"
  tab.click("Take off")
  tab.click("Undo")
  expect chosen(tab) == "Fawn hide turned 315°, flipped"
  tab.click("Take off")
  if each(true, false) {
    tab.click("Lay Fawn hide")
  } else {
    playing.lay(tab, "Fawn hide", 0.0, 200.0)
  }

  expect chosen(tab) == "Fawn hide turned 45°" and marked(tab) == []
}

test "a cover can't be flipped while it's held, and a key that's held flips it just once" {
  tab = open_camp("Calving Ground")
  press_at(tab, -82.0, 98.0)
  point_at(tab, 0.0, 200.0)
  tab.press("f")
  expect tab.is_disabled("Flip") and chosen(tab) == "Red blanket turned 0°"
  tab.pointer_up()
  expect tab.is_enabled("Flip") and marked(tab) == []
  tab.key_down("f")
  for _ in 0..3 {
    tab.key_repeat("f")
    expect chosen(tab) == "Red blanket turned 0°, flipped"
  }
}

test "Flip is beside the turn buttons on a phone, and is listed in the help" {
  tab = open_camp("Antler Holes")
  tab.click("Cream canvas")
  for key in ["f", "q"] { tab.press(key) }
  for width in [320, 360, 820] {
    tab.resize(width, 800)
    (turn, flip) = (tab.bounding_box("Turn right"), tab.bounding_box("Flip"))
    expect flip.y == turn.y and turn.x < flip.x and flip.x + flip.width <= F64(width)
    expect not tab.overflows_horizontally(css("html"))
  }

  tab.click("How to play")
  tab.click("Keys")
  expect tab.has_text(css("dialog"), "Flip (F)") and tab.texts(css("dialog dt")).has("Flip")
}
