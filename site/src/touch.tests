// Taps on a touch screen.
import random
import test_tabs { BrowserTab, css }
import vectors { vec2 }
import ./playing { chosen, coverage, is_in_sight, layers, open_by_touch, tap_at, title }
import ./rules/cone

with test_tabs

// Where an upright phone has the hurried pitch's numbers, and the cover that each leak blames.
const numbers: List<(F64, F64, Text)> = [
  (196.0, 11.0, "Brown hide"),
  (-208.0, 41.0, "Brown hide"),
  (-82.0, 324.0, "Olive canvas"),
  (67.0, 355.0, "Olive canvas"),
  (27.0, 189.0, "Red blanket"),
  (60.0, 219.0, "Tawny hide"),
  (158.0, 112.0, "Brown hide"),
]

fn scroll_to_top(tab: BrowserTab) { tab.scroll_by(css("#board"), 0.0, -5000.0) }

test "a tap on a leak's number opens its side view and does no more, on a short phone" {
  set_time_limit(120s)
  (width, height) = each((320, 568), (360, 640), (375, 667), (390, 664))
  tab = open_by_touch("A Hurried Pitch", width, height)
  tab.tap("Test shower")
  for at, (x, y, blamed) in numbers {
    tab.press("escape")
    scroll_to_top(tab)
    tap_at(tab, x, y)
    expect tab.is_disabled("Undo") and tab.count(css(".flipped")) == 0
    expect layers(tab).map(name => name.cut(' ').0).join(" ")
      == "Brown Olive Red Tawny Ochre White Cream Blue"
    expect title(tab) == "Leak {at + 1}, from the side" and chosen(tab).starts_with(blamed)
    expect is_in_sight(tab, "#side-view", F64(height))
    if at < 6 { tab.tap("Close the side view") }
  }

  expect chosen(tab) == "Brown hide turned 90°"
  tab.tap("Take off")
  expect layers(tab)[0] == "Olive canvas" and coverage(tab) == "95% covered"
}

// What's saved, and every control but those that follow the chosen cover and the chosen leak.
fn all_but_the_choice(tab: BrowserTab) -> (Text?, List<Text>) {
  controls = "header button:enabled, header [aria-pressed=true], .layers li, .report, dialog"
  (tab.stored(:local, "herders-tent"), tab.texts(css(controls)))
}

test "in every layout, a tap on the board changes nothing but what's chosen" {
  set_time_limit(120s)
  (width, height) = each((320, 320), (412, 600), (568, 320), (700, 560), (820, 520), (1180, 560))
  tab = open_by_touch("A Hurried Pitch", width, height)
  tab.tap("Test shower")
  before = all_but_the_choice(tab)
  var rng = random.new(width)
  for (x, y, _) in numbers {
    elsewhere = cone.unrolled(1800.0 * rng.float(), 440.0 * rng.float())
    scroll_to_top(tab)
    tab.scroll_by(css("#board"), 0.0, F64(rng.below(40)))
    for point in [vec2(x, y), elsewhere] {
      tap_at(tab, point.x, point.y)
      expect all_but_the_choice(tab) == before
    }
  }
}

test "after a tap on the board, the next one works, on a layer or in the help" {
  tab = open_by_touch("A Hurried Pitch", 390, 844)
  tap_at(tab, 67.0, 355.0)
  tab.tap("Red blanket")
  expect chosen(tab) == "Red blanket turned 0°"

  tab.resize(820, 1180)
  tap_at(tab, 67.0, 355.0)
  tab.press_in("How to play", "enter")
  tab.tap("Back to the tent")
  expect tab.count(css("dialog")) == 0
}
