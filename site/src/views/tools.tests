import test_tabs { BrowserTab, css }
import ../playing { chosen, open_by_touch }

with test_tabs

// Each of the line's rows is 16 pixels high.
fn expect_line_to_fit(tab: BrowserTab, width: Int) {
  line = tab.bounding_box(css("#chosen"))
  expect line.height <= 32.0 and line.x >= 0.0 and line.x + line.width <= F64(width)
  expect not tab.overflows_horizontally(css("#chosen"))
}

// Where Flip is, from the page's heading, since pressing a control may scroll the page.
fn flip_button(tab: BrowserTab) -> (F64, F64) {
  (button, corner) = (tab.bounding_box("Flip"), tab.bounding_box(css("h1")))
  (button.x - corner.x, button.y - corner.y)
}

test "on an upright tablet, the line under the board fits, and the buttons stay put" {
  set_time_limit(120s)
  width = each(801, 810, 820, 834)
  tab = open_by_touch("A Hurried Pitch", width, 1180)
  expect chosen(tab) == "Pick a cover to work on"
  expect_line_to_fit(tab, width)
  before = flip_button(tab)
  tab.tap("Cream canvas")
  tab.tap("Flip")
  expect chosen(tab) == "Cream canvas turned 0°, flipped"
  expect_line_to_fit(tab, width)
  expect flip_button(tab) == before and not tab.overflows_horizontally(css("html"))
}
