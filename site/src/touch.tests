// Taps on a touch screen.
import random
import test_tabs { BrowserTab, css }
import vectors { vec2 }
import ./playing {
  chosen, coverage, fourth_number, is_in_sight, layers, open_by_touch, saved_text, tap_at, title,
  touch,
}
import ./rules/camp { Camp }
import ./rules/cone
import ./rules/hand

with test_tabs

// Where an upright phone has the hurried pitch's numbers, and the cover that each leak blames.
const numbers: List<(F64, F64, Text)> = [
  (196.0, 11.0, "Brown hide"),
  (-208.0, 41.0, "Brown hide"),
  (-82.0, 324.0, "Olive canvas"),
  (67.0, 355.0, "Olive canvas"),
  (27.0, 189.0, "Red blanket"),
  (60.0, 219.0, "Tawny hide"),
  (158.0, 112.0, "Brown hide"),
]

fn scroll_to_top(tab: BrowserTab) { tab.scroll_by(css("#board"), 0.0, -5000.0) }

test "a tap on a leak's number opens its side view and does no more, on a short phone" {
  set_time_limit(120s)
  (width, height) = each((320, 568), (360, 640), (375, 667), (390, 664))
  tab = open_by_touch("A Hurried Pitch", width, height)
  tab.tap("Test shower")
  for at, (x, y, blamed) in numbers {
    tab.press("escape")
    scroll_to_top(tab)
    tap_at(tab, x, y)
    expect tab.is_disabled("Undo") and tab.count(css(".flipped")) == 0
    expect layers(tab).map(name => name.cut(' ').0).join(" ")
      == "Brown Olive Red Tawny Ochre White Cream Blue"
    expect title(tab) == "Leak {at + 1}, from the side" and chosen(tab).starts_with(blamed)
    expect is_in_sight(tab, "#side-view", F64(height))
    if at < 6 { tab.tap("Close the side view") }
  }

  expect chosen(tab) == "Brown hide turned 90°"
  tab.tap("Take off")
  expect layers(tab)[0] == "Olive canvas" and coverage(tab) == "95% covered"
}

// What's saved, and every control but those that follow the chosen cover and the chosen leak.
fn all_but_the_choice(tab: BrowserTab) -> (Text?, List<Text>) {
  controls = "header button:enabled, header [aria-pressed=true], .layers li, .report, dialog"
  (saved_text(tab), tab.texts(css(controls)))
}

test "in every layout, a tap on the board changes nothing but what's chosen" {
  set_time_limit(120s)
  (width, height) = each((320, 320), (412, 600), (568, 320), (700, 560), (820, 520), (1180, 560))
  tab = open_by_touch("A Hurried Pitch", width, height)
  tab.tap("Test shower")
  before = all_but_the_choice(tab)
  var rng = random.new(width)
  for (x, y, _) in numbers {
    elsewhere = cone.unrolled(1800.0 * rng.float(), 440.0 * rng.float())
    scroll_to_top(tab)
    tab.scroll_by(css("#board"), 0.0, F64(rng.below(40)))
    for point in [vec2(x, y), elsewhere] {
      tap_at(tab, point.x, point.y)
      expect all_but_the_choice(tab) == before
    }
  }
}

test "after a tap on the board, the next one works, on a layer or in the help" {
  tab = open_by_touch("A Hurried Pitch", 390, 844)
  tap_at(tab, 67.0, 355.0)
  tab.tap("Red blanket")
  expect chosen(tab) == "Red blanket turned 0°"

  tab.resize(820, 1180)
  tap_at(tab, 67.0, 355.0)
  tab.press_in("How to play", "enter")
  tab.tap("Back to the tent")
  expect tab.count(css("dialog")) == 0
}

test "a tap on the sledge that slips lays a cover just as a still one does" {
  set_time_limit(120s)
  tab = open_by_touch("Calving Ground", 390, 844)
  touch(tab, "Lay Fawn hide", (30.0, 30.0))
  still = saved_text(tab)
  for slip in [5.0, 9.0] {
    tab.tap("Undo")
    expect tab.is_disabled("Start over") and tab.is_disabled("Undo")
    touch(tab, "Lay Fawn hide", (30.0, 30.0), slips: [(slip, 0.0)])
    expect saved_text(tab) == still and chosen(tab) == "Fawn hide turned 0°"
    expect playing.sledge(tab) == ["Ochre canvas"]
  }

  tab.tap("Undo")
  expect tab.is_disabled("Start over") and tab.is_disabled("Undo")
}

test "a tap on a number that slips opens its leak, or with no shower only chooses the cover" {
  set_time_limit(120s)
  tab = open_by_touch("A Hurried Pitch", 390, 844)
  slip = each(5.0, 9.0)
  tap_at(tab, 67.0, 355.0, slips: [(slip, 0.0)])
  expect chosen(tab) == "Olive canvas turned 0°" and tab.is_disabled("Undo")
  tab.press("escape")
  tab.tap("Test shower")
  tap_at(tab, 67.0, 355.0, slips: [(slip, 0.0)])
  expect title(tab) == "Leak 4, from the side" and tab.is_disabled("Undo")
}

test "a finger on a phone may miss a number by a little" {
  tab = open_by_touch("A Hurried Pitch", 390, 800)
  tab.tap("Test shower")
  (x, y) = playing.on_board(tab, fourth_number.0, fourth_number.1)
  tab.finger_down(css("#board"), x + 18.0, y)
  tab.finger_up()
  expect title(tab) == "Leak 4, from the side"
}

test "a finger that has gone further can come back to move a cover as little as a mouse can" {
  set_time_limit(120s)
  tab = open_by_touch("A Hurried Pitch", 390, 844)
  tab.tap("Test shower")
  tap_at(tab, 67.0, 355.0, slips: [(30.0, 0.0), (5.0, 0.0)])
  expect title(tab) == "" and tab.is_enabled("Undo") and chosen(tab) == "Olive canvas turned 0°"
  by_finger = saved_text(tab)
  tab.tap("Undo")
  tab.press("escape")

  (across, down) = playing.on_board(tab, 67.0, 355.0)
  playing.press_at(tab, 67.0, 355.0)
  tab.point_at(css("#board"), across + 5.0, down)
  tab.pointer_up()
  expect title(tab) == "" and saved_text(tab) == by_finger
}

// Each is a finger's path, in pixels from where it landed.
const taps: List<List<(F64, F64)>> = [
  [(10.0, 0.0)],
  [(0.0, -10.0)],
  [(-6.0, 8.0)],
  [(7.0, 7.0), (-7.0, -7.0), (0.0, 9.0)],
]

const drags: List<List<(F64, F64)>> = [[(-8.0, 8.0), (0.0, 0.0)], [(0.0, 11.0), (0.0, 0.0)]]

type Place = cover | knob | handle | hole_number | bare_number | off_the_tent | sledge

// Makes one touch at Antler Holes, in a shower, with Cream canvas chosen. It gives what came of it,
// and then puts everything back.
fn outcome(tab: BrowserTab, place: Place, path: [(F64, F64)]) -> (Text?, Text, Text) {
  tab.tap("Cream canvas")
  scroll_to_top(tab)
  pose = Camp.rut.kit().start.layers[0].pose
  point = match place {
    :cover => vec2(-170.0, 300.0)
    :knob => hand.knob(pose)
    :handle => hand.middle(pose)
    :hole_number => vec2(-244.0, 179.0)
    :bare_number => vec2(108.0, 188.0)
    :off_the_tent => vec2(400.0, 400.0)
    :sledge => vec2(0.0, 0.0)
  }

  if place == :sledge {
    touch(tab, "Lay White bark", (30.0, 30.0), slips: path)
  } else {
    tap_at(tab, point.x, point.y, slips: path)
  }

  found = (if tab.is_enabled("Undo") { saved_text(tab) } else { none }, chosen(tab), title(tab))
  for key in ["ctrl+z", "r", "r"] { tab.press(key) }
  found
}

test "wherever it lands, a finger is a still one up to ten pixels, and a drag beyond that" {
  set_time_limit(120s)
  place = each(Place.all)
  tab = open_by_touch("Antler Holes", 390, 844)
  tab.press("r")
  still = outcome(tab, place, [])
  expect (still.0 is not none) == (place == :sledge)

  // The move handle is within a fingertip's reach of the hole's number.
  expect (still.2 != "") == (place is :handle | :hole_number | :bare_number)
  for path in taps { expect outcome(tab, place, path) == still }

  // These end where they began, so they neither change the tent nor open a leak.
  for path in drags { expect outcome(tab, place, path) is (none, _, "") }
}

test "a second finger that rests on the sledge or a number does nothing when it lifts last" {
  set_time_limit(120s)
  tab = open_by_touch("Antler Holes", 390, 844)
  tab.press("r")
  (canvas, number) = (playing.on_board(tab, -170.0, 300.0), playing.on_board(tab, 108.0, 188.0))
  (target, at) = each(("Lay White bark", (30.0, 30.0)), (css("#board"), number))
  tab.finger_down(css("#board"), canvas.0, canvas.1)
  tab.finger_down(target, at.0, at.1, finger: 2)
  tab.finger_up()
  tab.finger_up(finger: 2)
  expect chosen(tab) == "Cream canvas turned 0°" and title(tab) == "" and tab.is_disabled("Undo")
}

test "a tap on the sledge outlasts Escape and another finger's tap on the board" {
  tab = open_by_touch("Calving Ground", 390, 844)
  tab.finger_down("Lay Fawn hide", 30.0, 30.0)
  tab.press("escape")
  (across, down) = playing.on_board(tab, -82.0, 98.0)
  tab.finger_down(css("#board"), across, down, finger: 2)
  tab.finger_up(finger: 2)
  expect chosen(tab) == "Red blanket turned 0°"
  tab.finger_up()
  expect playing.sledge(tab) == ["Ochre canvas"]
}

test "a tap on the sledge lays nothing if a second finger lands there too, but the next tap does" {
  set_time_limit(120s)
  tab = open_by_touch("Calving Ground", 390, 844)
  tab.finger_down("Lay Fawn hide", 30.0, 30.0)
  tab.finger_down(each("Lay Fawn hide", "Lay Ochre canvas"), 50.0, 50.0, finger: 2)
  for finger in each([1, 2], [2, 1]) { tab.finger_up(finger: finger) }
  expect playing.sledge(tab) == ["Fawn hide", "Ochre canvas"]
  touch(tab, "Lay Fawn hide", (30.0, 30.0))
  expect playing.sledge(tab) == ["Ochre canvas"]
}
