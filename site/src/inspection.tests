import test_tabs { BrowserTab, css, open_tab }
import ./playing { chosen, lay, leaks, open_camp, point_at }

with test_tabs

fn open_in_rain(title: Str) -> BrowserTab {
  tab = open_camp(title)
  tab.set_reduced_motion(true)
  tab.click("Test shower")
  tab
}

fn choose_leak(tab: BrowserTab, number: Int) {
  tab.click(css(".leaks li:nth-child({number}) button"))
}

// It's empty while the side view is closed.
fn title(tab: BrowserTab) -> Text { tab.texts(css("#side-title")).join("") }

fn strips(tab: BrowserTab) -> List<Text> { tab.texts(css("#side-view li")) }
fn sentence(tab: BrowserTab) -> Text { tab.texts(css("#over-leak")).join("") }

test "a leak's side view has the covers on its line, the drip, and those that it gets in under" {
  tab = open_in_rain("A Hurried Pitch")
  expect title(tab) == ""
  choose_leak(tab, 5)
  expect title(tab) == "Leak 5, from the side" and chosen(tab) == "Red blanket turned 0°"
  expect strips(tab) == ["Olive canvas", "Red blanket", "Tawny hide", "White hide", "Blue blanket"]
  expect sentence(tab) == "The water gets in beneath Red blanket, Tawny hide and White hide."
  expect tab.attribute(css("#side-view g:nth-of-type(2)"), "fill") == "hsl(356 54% 44%)"

  red = tab.bounding_box(css("#side-view g:nth-of-type(2) rect"))
  blue = tab.bounding_box(css("#side-view g:nth-of-type(5) rect"))
  name = tab.bounding_box(css("#side-view li", text: "Blue blanket"))
  expect name.y < blue.y and blue.y + blue.height < name.y + name.height

  // The drip starts on the blue blanket, slips under the red one, and falls off the blue one's end.
  [outside, beneath, inside] = [(1, "outside"), (2, "leaking"), (3, "inside")].map(((at, kind)) => {
    tab.bounding_box(css("#side-view polyline.{kind}:nth-of-type({at})"))
  }) else never

  expect is_near(outside.x, blue.x) and is_near(outside.y, blue.y) and is_near(beneath.y, blue.y)
  expect is_near(beneath.x, red.x) and is_near(inside.x, blue.x + blue.width)
  number = tab.bounding_box(css("#side-view .number"))
  expect is_near(number.x + number.width / 2.0, inside.x) and inside.y + inside.height > number.y
}

// Lines are a few pixels thick.
fn is_near(pixel: F64, other: F64) -> Bool { (pixel - other).abs() < 5.0 }

test "the side view stays with its pair of covers as the layers and the numbers change" {
  tab = open_in_rain("A Hurried Pitch")
  choose_leak(tab, 5)
  tab.click("Olive canvas")
  tab.click("Tuck under")
  expect strips(tab) == ["Red blanket", "Tawny hide", "Olive canvas", "White hide", "Blue blanket"]

  // That mended the fourth leak.
  expect title(tab) == "Leak 4, from the side"
  expect tab.texts(css(".leaks [aria-pressed=true] b")) == ["Red blanket", "Blue blanket"]
}

test "the side view stays closed once its leak has gone, the shower has stopped or it's closed" {
  set_time_limit(120s)
  tab = open_in_rain("A Hurried Pitch")
  choose_leak(tab, 5)
  (close, take_back) = each(
    ("Take off", ["Undo"]),
    ("Stop the shower", ["Test shower"]),
    ("Calving Ground", ["A Hurried Pitch", "Test shower"]),
    ("Close the side view", List<Text>()),
  )

  tab.click(close)
  expect title(tab) == ""
  for button in take_back { tab.click(button) }
  expect title(tab) == "" and leaks(tab).size == 7
}

test "a change in another tab closes the side view" {
  tab = open_in_rain("A Hurried Pitch")
  choose_leak(tab, 5)
  open_tab("/").click("Calving Ground")
  expect title(tab) == ""
}

test "the side view follows a bare patch as it shrinks, until it's covered for good" {
  tab = open_in_rain("Calving Ground")
  choose_leak(tab, 1)
  expect strips(tab) == [] and sentence(tab) == "No cover lies over this spot."
  lay(tab, "Fawn hide", 70.0, 121.0)
  expect strips(tab) == ["Fawn hide"] and tab.count(css("#side-view rect.bare")) == 1

  tab.point_at("Lay Ochre canvas", 30.0, 30.0)
  tab.pointer_down()
  point_at(tab, 150.0, 260.0)
  expect title(tab) == ""
  tab.press("escape")
  tab.pointer_up()
  expect strips(tab) == ["Fawn hide"]

  lay(tab, "Ochre canvas", 150.0, 260.0)
  expect title(tab) == "" and leaks(tab).size == 2
}
