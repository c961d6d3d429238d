import test_tabs { BrowserTab, css, open_tab }
import ./playing {
  choose_leak, chosen, drag, fourth_number, lay, leaks, open_camp, point_at, sentence, title,
}
import ./rules/cone

with test_tabs

fn strips(tab: BrowserTab) -> List<Text> { tab.texts(css("#side-view li")) }

test "a leak's side view has the covers on its line, the drip, and those that it gets in under" {
  tab = open_camp("A Hurried Pitch", in_rain: true)
  expect title(tab) == ""
  choose_leak(tab, 5)
  expect title(tab) == "Leak 5, from the side" and chosen(tab) == "Red blanket turned 0°"
  expect strips(tab) == ["Olive canvas", "Red blanket", "Tawny hide", "White hide", "Blue blanket"]
  expect sentence(tab) == "The water gets in beneath Red blanket, Tawny hide and White hide."
  expect tab.attribute(css("#side-view g:nth-of-type(2)"), "fill") == "hsl(356 54% 44%)"

  red = tab.bounding_box(css("#side-view g:nth-of-type(2) rect"))
  blue = tab.bounding_box(css("#side-view g:nth-of-type(5) rect"))
  name = tab.bounding_box(css("#side-view li", text: "Blue blanket"))
  expect name.y < blue.y and blue.y + blue.height < name.y + name.height

  // The drip starts on the blue blanket, slips under the red one, and falls off the blue one's end.
  [outside, beneath, inside] = [(1, "outside"), (2, "leaking"), (3, "inside")].map(((at, kind)) => {
    tab.bounding_box(css("#side-view polyline.{kind}:nth-of-type({at})"))
  }) else never

  expect is_near(outside.x, blue.x) and is_near(outside.y, blue.y) and is_near(beneath.y, blue.y)
  expect is_near(beneath.x, red.x) and is_near(inside.x, blue.x + blue.width)
  number = tab.bounding_box(css("#side-view .number"))
  expect is_near(number.x + number.width / 2.0, inside.x) and inside.y + inside.height > number.y
}

// Lines are a few pixels thick.
fn is_near(pixel: F64, other: F64) -> Bool { (pixel - other).abs() < 5.0 }

test "the side view stays with its pair of covers as the layers and the numbers change" {
  tab = open_camp("A Hurried Pitch", in_rain: true)
  choose_leak(tab, 5)
  tab.click("Olive canvas")
  tab.click("Tuck under")
  expect strips(tab) == ["Red blanket", "Tawny hide", "Olive canvas", "White hide", "Blue blanket"]

  // That mended the fourth leak.
  expect title(tab) == "Leak 4, from the side"
  expect tab.texts(css(".leaks [aria-pressed=true] b")) == ["Red blanket", "Blue blanket"]
}

test "the side view stays closed once its leak has gone, the shower has stopped or it's closed" {
  set_time_limit(120s)
  tab = open_camp("A Hurried Pitch", in_rain: true)
  choose_leak(tab, 5)
  (close, take_back) = each(
    ("Take off", ["Undo"]),
    ("Stop the shower", ["Test shower"]),
    ("Calving Ground", ["A Hurried Pitch", "Test shower"]),
    ("Close the side view", List<Text>()),
  )

  tab.click(close)
  expect title(tab) == ""
  for button in take_back { tab.click(button) }
  expect title(tab) == "" and leaks(tab).size == 7
}

test "a change in another tab closes the side view" {
  tab = open_camp("A Hurried Pitch", in_rain: true)
  choose_leak(tab, 5)
  open_tab("/").click("Calving Ground")
  expect title(tab) == ""
}

test "the side view follows a bare patch as it shrinks, until it's covered for good" {
  tab = open_camp("Calving Ground", in_rain: true)
  choose_leak(tab, 1)
  expect strips(tab) == [] and sentence(tab) == "No cover lies over this spot."
  lay(tab, "Fawn hide", 70.0, 121.0)
  expect strips(tab) == ["Fawn hide"] and tab.count(css("#side-view rect.bare")) == 1

  tab.point_at("Lay Ochre canvas", 30.0, 30.0)
  tab.pointer_down()
  point_at(tab, 150.0, 260.0)
  expect title(tab) == ""
  tab.press("escape")
  tab.pointer_up()
  expect strips(tab) == ["Fawn hide"]

  lay(tab, "Ochre canvas", 150.0, 260.0)
  expect title(tab) == "" and leaks(tab).size == 2
}

// Antler Holes, with the side view on the hole in Cream canvas, which the pointer has just taken.
fn hold_holed_canvas() -> BrowserTab {
  tab = open_camp("Antler Holes", in_rain: true)
  choose_leak(tab, 2)
  point_round(tab, 0)
  tab.pointer_down()
  tab
}

// Points so many degrees to the right of a place on that canvas.
fn point_round(tab: BrowserTab, degrees: Int) {
  point = cone.unrolled(F64(500 + 10 * degrees), 340.0)
  point_at(tab, point.x, point.y)
}

// Each move leaves the hole over some of where it was.
fn drag_slowly_right(tab: BrowserTab) {
  for degrees in 2..=20 by 2 { point_round(tab, degrees) }
}

test "a drag that changes nothing leaves the side view on its bare patch" {
  set_time_limit(120s)
  tab = hold_holed_canvas()
  point_at(tab, -400.0, 400.0)
  expect leaks(tab).size == 1
  point_round(tab, 0)
  tab.pointer_up()
  expect leaks(tab).size == 2 and title(tab) == "Leak 2, from the side" and tab.is_disabled("Undo")

  tab.pointer_down()
  drag_slowly_right(tab)
  tab.press("escape")
  tab.pointer_up()
  expect leaks(tab).size == 2 and title(tab) == "Leak 2, from the side" and tab.is_disabled("Undo")
}

test "the side view goes with a hole that's dragged slowly, and stays with it when it's let go" {
  set_time_limit(120s)
  tab = hold_holed_canvas()
  drag_slowly_right(tab)
  expect title(tab) == "Leak 2, from the side"
  tab.pointer_up()
  expect title(tab) == "Leak 2, from the side" and tab.is_enabled("Undo")

  // The next drag starts from there.
  tab.pointer_down()
  point_at(tab, -400.0, 400.0)
  tab.press("escape")
  expect title(tab) == "Leak 2, from the side"
}

test "a side view stays closed if the shower is stopped, or the view closed, during a drag" {
  set_time_limit(120s)
  tab = hold_holed_canvas()
  drag_slowly_right(tab)
  stops_shower = each(true, false)
  if stops_shower { tab.press("r") } else { tab.press_in("Close the side view", "enter") }
  tab.press("escape")
  tab.pointer_up()
  expect title(tab) == ""
  if stops_shower { tab.click("Test shower") }
  expect title(tab) == "" and leaks(tab).size == 2
}

test "a leak is chosen by its number on the board, and closes when its cover goes innermost" {
  tab = open_camp("A Hurried Pitch", in_rain: true)
  drag(tab, fourth_number, fourth_number)
  expect title(tab) == "Leak 4, from the side"
  expect strips(tab) == ["Olive canvas", "Tawny hide", "White hide", "Blue blanket"]
  expect [1, 2, 3, 4].map(row => tab.count(css("#side-view g:nth-of-type({row}) rect")))
    == [1, 1, 2, 1]
  expect sentence(tab) == "The water gets in beneath Olive canvas."

  tab.point_at(css(".layers .name", text: "Olive canvas"), 20.0, 5.0)
  tab.pointer_down()
  tab.point_at(css(".layers .name", text: "Red blanket"), 20.0, 5.0)
  tab.point_at(css(".layers .side", text: "Inside, on the poles"), 60.0, -12.0)
  test_tabs.wait(500ms)
  tab.pointer_up()
  expect playing.layers(tab)[7] == "Olive canvas" and title(tab) == "" and leaks(tab).size == 5
}
