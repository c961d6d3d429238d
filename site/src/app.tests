import test_tabs { css, open_tab }
import ./playing { layers, open_camp }

with test_tabs

test "each camp has its own tent" {
  tab = open_tab("/")
  expect tab.texts(css("#camp")) == ["Calving Ground"]
  tab.click("A Hurried Pitch")
  expect tab.texts(css("#camp")) == ["A Hurried Pitch"] and layers(tab).size == 8
}

test "keys don't reach the tent while the help is open" {
  tab = open_camp("Calving Ground")
  tab.click("Red blanket")
  tab.click("How to play")
  expect tab.is_visible("Lower over upper: it gets in.")
  tab.press("delete")
  tab.click("Back to the tent")
  expect layers(tab).size == 3 and tab.count(css("dialog")) == 0
}

test "the page fits a phone and a tablet, with the fullest sledge" {
  tab = open_camp("Polar Night")
  for width in [360, 820] {
    tab.resize(width, 800)
    expect not tab.overflows_horizontally(css("html"))
  }
}

test "the darkest hide's thumbnail stands out from its panel" {
  tab = open_camp("Polar Night")
  thumbnail = css(`[aria-label="Lay Dark hide"] canvas`)
  middle = tab.bounding_box(thumbnail).width / 2.0
  expect List
    .filled_by(32, x => tab.color_at(thumbnail, F64(x), middle))
    .any(color => { color.a > 200 and color.g > 160 })
}

test "random clicks and keys break nothing" {
  set_time_limit(120s)
  tab = open_camp("Antler Holes")
  tab.run_random_steps(60)
}
