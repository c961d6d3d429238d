import test_tabs { BrowserTab, css }
import ../playing { chosen, open_by_touch }

with test_tabs

// Each of the line's rows is 16 pixels high.
fn expect_line_to_fit(tab: BrowserTab, width: Int) {
  line = tab.bounding_box(css("#chosen"))
  expect line.height <= 32.0 and line.x >= 0.0 and line.x + line.width <= F64(width)
  expect not tab.overflows_horizontally(css("#chosen"))
}

// Where Flip is, from the page's heading, since pressing a control may scroll the page.
fn flip_button(tab: BrowserTab) -> (F64, F64) {
  (button, corner) = (tab.bounding_box("Flip"), tab.bounding_box(css("h1")))
  (button.x - corner.x, button.y - corner.y)
}

test "on an upright tablet, the line under the board fits, and the buttons stay put" {
  set_time_limit(120s)
  width = each(801, 810, 820, 834)
  tab = open_by_touch("A Hurried Pitch", width, 1180)
  expect chosen(tab) == "Pick a cover to work on"
  expect_line_to_fit(tab, width)
  before = flip_button(tab)
  tab.tap("Cream canvas")
  tab.tap("Flip")
  expect chosen(tab) == "Cream canvas turned 0°, flipped"
  expect_line_to_fit(tab, width)
  expect flip_button(tab) == before and not tab.overflows_horizontally(css("html"))
}

// Widths in steps, and on both sides of each place where the page's layout changes.
fn windows() -> List<(Int, Int)> {
  widths = List.filled_by(28, step => 320 + 40 * step) + [801, 1100, 1101, 1920]
  widths.map(width => (width, 1180))
    + widths.filter(width => width <= 1101).map(width => (width, 300))
}

test "at any width the line fits, and the buttons stay put from its shortest words to its longest" {
  set_time_limit(120s)
  tab = if each(true, false) {
    open_by_touch("A Hurried Pitch", 1280, 800)
  } else {
    playing.open_camp("A Hurried Pitch")
  }

  var places = List<(F64, F64)>()
  for (width, height) in windows() {
    tab.resize(width, height)
    expect_line_to_fit(tab, width)
    places.push(flip_button(tab))
  }

  tab.click("Cream canvas")
  for key in ["f", "q"] { tab.press(key) }
  expect chosen(tab) == "Cream canvas turned 345°, flipped"
  for at, (width, height) in windows() {
    tab.resize(width, height)
    expect_line_to_fit(tab, width)
    expect flip_button(tab) == places[at]
  }
}
