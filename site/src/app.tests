import test_tabs { css, open_tab }
import ./playing {
  choose_leak, coverage, is_in_sight, layers, leaks, open_camp, point_at, title, verdict,
}

with test_tabs

test "the first game in README.md goes as it says" {
  set_time_limit(120s)
  tab = open_camp("Calving Ground")
  expect coverage(tab) == "77% covered"
  playing.shower(tab)
  expect leaks(tab) == ["A bare spot lets the rain straight in."]

  for (cover, key, presses, covered) in [
    ("Fawn hide", "up", 15, "88% covered"),
    ("Ochre canvas", "down", 10, "100% covered"),
  ] {
    tab.click("Lay {cover}")
    for _ in 0..20 { tab.press("right") }
    for _ in 0..presses { tab.press(key) }
    expect coverage(tab) == covered
  }

  words = "Water slips under the upper edge of Ochre canvas, and gets in where Fawn hide ends."
  expect leaks(tab).size == 2 and leaks(tab)[0] == words
  choose_leak(tab, 1)
  expect tab.texts(css("#side-view li")) == ["Ochre canvas", "Fawn hide"]
  tab.click("Tuck under")
  expect verdict(tab) == "Not a drop inside." and layers(tab)[..2] == ["Fawn hide", "Ochre canvas"]
  tab.click("On to A Hurried Pitch")
  expect tab.is_visible("Calving Ground, dry with 5 covers")
}

test "each camp has its own tent" {
  tab = open_tab("/")
  expect tab.texts(css("#camp")) == ["Calving Ground"]
  tab.click("A Hurried Pitch")
  expect tab.texts(css("#camp")) == ["A Hurried Pitch"] and layers(tab).size == 8
}

test "keys don't reach the tent while the help is open" {
  tab = open_camp("Calving Ground")
  tab.click("Red blanket")
  tab.click("How to play")
  expect tab.is_visible("Lower over upper: it gets in.")
  tab.press("delete")
  tab.click("Back to the tent")
  expect layers(tab).size == 3 and tab.count(css("dialog")) == 0
}

test "the page fits a phone and a tablet, with the fullest sledge" {
  tab = open_camp("Polar Night")
  for width in [360, 820] {
    tab.resize(width, 800)
    expect not tab.overflows_horizontally(css("html"))
  }
}

test "all seven of the hurried pitch's leaks show on a laptop, and so does the side view" {
  tab = open_camp("A Hurried Pitch", in_rain: true)
  (list, last) = (tab.bounding_box(css(".leaks")), tab.bounding_box(css(".leaks li:nth-child(7)")))
  expect is_in_sight(tab, ".leaks", 800.0) and last.y + last.height <= list.y + list.height
  choose_leak(tab, 5)
  expect is_in_sight(tab, "#side-view", 800.0) and is_in_sight(tab, "#board", 800.0)
}

test "on a phone the board stays in sight, with the side view and with any of the layers" {
  set_time_limit(120s)
  tab = open_camp("A Hurried Pitch", in_rain: true)
  (width, height) = each((390, 800), (320, 568), (844, 390))
  tab.resize(width, height)
  choose_leak(tab, 7)
  expect is_in_sight(tab, "#side-view", F64(height)) and is_in_sight(tab, "#board", F64(height))
  expect not tab.overflows_horizontally(css("html"))
  for row in [8, 1] {
    tab.focus(css(".layers li:nth-child({row}) .plain"))
    expect is_in_sight(tab, ".layers li:nth-child({row}) .plain", F64(height))
    expect is_in_sight(tab, "#board", F64(height))
  }
}

test "the board doesn't scroll away under a drag that closes the side view" {
  tab = open_camp("A Hurried Pitch", in_rain: true)
  tab.resize(1280, 620)
  choose_leak(tab, 5)
  tab.focus(css(".sledge"))
  playing.press_at(tab, -60.0, 110.0)
  before = tab.bounding_box(css("#board")).y
  point_at(tab, -330.0, 320.0)
  test_tabs.wait(300ms)
  expect title(tab) == "" and tab.bounding_box(css("#board")).y == before
}

test "the darkest hide's thumbnail stands out from its panel" {
  tab = open_camp("Polar Night")
  thumbnail = css(`[aria-label="Lay Dark hide"] canvas`)
  middle = tab.bounding_box(thumbnail).width / 2.0
  expect List
    .filled_by(32, x => tab.color_at(thumbnail, F64(x), middle))
    .any(color => { color.a > 200 and color.g > 160 })
}

test "random clicks and keys break nothing" {
  set_time_limit(120s)
  tab = open_camp("Antler Holes")
  tab.run_random_steps(60)
}
