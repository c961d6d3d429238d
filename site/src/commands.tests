import test_tabs { css }
import ./playing {
  chosen, coverage, drag, lay, layers, open_camp, point_at, press_at, seen_at, sledge,
}

with test_tabs

test "tucking a cover under another changes which one shows" {
  tab = open_camp("Calving Ground")
  expect layers(tab) == ["Red blanket", "Cream canvas", "Olive canvas"]
  expect seen_at(tab, -205.0, 25.0) != :olive and tab.is_disabled("Tuck under")
  tab.click("Olive canvas")
  expect tab.is_disabled("Tuck under")
  tab.click("Lift over")
  tab.press("w")
  expect layers(tab) == ["Olive canvas", "Red blanket", "Cream canvas"]
  expect seen_at(tab, -205.0, 25.0) == :olive and tab.is_disabled("Lift over")
  tab.click("Tuck under")
  expect layers(tab) == ["Red blanket", "Olive canvas", "Cream canvas"]
}

test "a lift or a tuck passes the nearest cover that's overlapped, and those between, in one step" {
  tab = open_camp("A Hurried Pitch")
  as_found = layers(tab)
  tab.click("Cream canvas")
  expect tab.is_disabled("Tuck under") and tab.is_enabled("Lift over")
  tab.click("Olive canvas")
  expect tab.is_disabled("Lift over")
  tab.press("w")
  tab.click("Tuck under")
  expect layers(tab) == [
    "Brown hide", "Red blanket", "Tawny hide", "Olive canvas", "Ochre canvas", "White hide",
    "Cream canvas", "Blue blanket",
  ]

  tab.click("Undo")
  expect layers(tab) == as_found and tab.is_disabled("Undo")
  tab.click("Blue blanket")
  tab.click("Lift over")
  expect layers(tab)[5..] == ["Blue blanket", "White hide", "Cream canvas"]
}

test "a row of the list is dragged to another layer" {
  tab = open_camp("Calving Ground")
  tab.point_at("Red blanket", 60.0, 20.0)
  tab.pointer_down()
  tab.point_at("Red blanket", 60.0, 30.0)
  tab.point_at(css(".layers .side", text: "Inside, on the poles"), 60.0, -12.0)
  test_tabs.wait(500ms)
  tab.pointer_up()
  expect layers(tab) == ["Cream canvas", "Olive canvas", "Red blanket"]
}

test "the keys that move a row of the list don't move its cover too" {
  tab = open_camp("Calving Ground")
  tab.click("Red blanket")
  tab.focus(css(".layers li:first-child button:not(.plain)"))
  for key in ["space", "down", "space"] { tab.press(key) }
  expect layers(tab) == ["Cream canvas", "Red blanket", "Olive canvas"]
  tab.click("Undo")
  expect tab.is_disabled("Undo")
}

test "keys and buttons turn, move and take off the chosen cover" {
  tab = open_camp("Calving Ground")
  tab.click("Lay Ochre canvas")
  tab.click("Turn right")
  tab.press("shift+e")
  expect chosen(tab) == "Ochre canvas turned 18°"
  for key in ["q", "q", "shift+q", "e"] { tab.press(key) }
  expect chosen(tab) == "Ochre canvas turned 0°" and seen_at(tab, 300.0, 190.0) == :olive
  for _ in 0..10 { tab.press("right") }
  expect seen_at(tab, 300.0, 190.0) == :ochre and seen_at(tab, 130.0, 365.0) == :bare
  for _ in 0..8 { tab.press("down") }
  expect seen_at(tab, 130.0, 365.0) == :ochre
  tab.press(each("delete", "backspace"))
  expect sledge(tab) == ["Fawn hide", "Ochre canvas"] and chosen(tab) == "Pick a cover to work on"
}

test "a whole drag is one step to undo, and merely picking a cover is none" {
  tab = open_camp("Calving Ground")
  drag(tab, (-82.0, 98.0), (-81.0, 99.0))
  expect chosen(tab) == "Red blanket turned 0°" and tab.is_disabled("Undo")
  before = coverage(tab)
  press_at(tab, -82.0, 98.0)
  point_at(tab, 0.0, 200.0)
  tab.press("e")
  point_at(tab, 120.0, 220.0)
  tab.pointer_up()
  after = coverage(tab)
  tab.press("ctrl+z")
  expect coverage(tab) == before and after != before and tab.is_disabled("Undo")
  tab.click("Redo")
  expect coverage(tab) == after and chosen(tab) == "Red blanket turned 15°"
}

test "Escape gives up a drag, and other keys wait for it to end" {
  tab = open_camp("Calving Ground")
  lay(tab, "Fawn hide", 70.0, 121.0)
  before = coverage(tab)
  press_at(tab, 120.0, 150.0)
  point_at(tab, 150.0, 280.0)
  for key in ["ctrl+z", "delete", "s", "escape"] { tab.press(key) }
  point_at(tab, 0.0, 300.0)
  tab.pointer_up()
  expect coverage(tab) == before and layers(tab)[0] == "Fawn hide"
}

test "starting over can be undone, but not from another camp" {
  tab = open_camp("Calving Ground")
  expect tab.is_disabled("Start over")
  tab.click("Lay Fawn hide")
  tab.click("Start over")
  expect sledge(tab) == ["Fawn hide", "Ochre canvas"]
  tab.click("Undo")
  expect sledge(tab) == ["Ochre canvas"]
  tab.click("River Crossing")
  expect tab.is_disabled("Undo") and tab.is_disabled("Redo") and layers(tab) == []
}

test "a key that's held goes on turning a cover, but starts or stops the shower just once" {
  tab = open_camp("Calving Ground")
  tab.click("Red blanket")
  for (key, button) in [("r", "Stop the shower"), ("e", "Stop the shower"), ("r", "Test shower")] {
    tab.key_down(key)
    for _ in 0..3 {
      tab.key_repeat(key)
      expect tab.is_visible(button)
    }

    tab.key_up(key)
  }

  expect chosen(tab) == "Red blanket turned 60°"
}

test "the keys undo and redo a step at a time, and a new move leaves nothing to redo" {
  tab = open_camp("Calving Ground")
  tab.click("Red blanket")
  for key in ["e", "e", "ctrl+z"] { tab.press(key) }
  expect chosen(tab) == "Red blanket turned 15°" and tab.is_enabled("Redo")
  tab.press("ctrl+shift+z")
  expect chosen(tab) == "Red blanket turned 30°"
  for key in ["ctrl+z", "f"] { tab.press(key) }
  expect chosen(tab) == "Red blanket turned 345°, flipped" and tab.is_disabled("Redo")
}

test "the help lists every key, with the small turns after the large and the arrows after Flip" {
  tab = open_camp("Calving Ground")
  tab.click("How to play")
  tab.click("Keys")
  expect tab.texts(css("dialog dt")) == [
    "Turn left", "Turn right", "Turn left a little", "Turn right a little", "Flip",
    "Move round to the left", "Move round to the right", "Move toward the peak",
    "Move toward the hem", "Lift over", "Tuck under", "Take off", "Let go of the cover",
    "Start or stop the shower", "Undo", "Redo",
  ]
}

test "in a drag the small turns work and the arrows wait, and with no cover neither does anything" {
  tab = open_camp("Calving Ground")
  nudges = ["left", "up", "shift+e", "shift+e", "shift+q"]
  for key in nudges { tab.press(key) }
  expect tab.is_disabled("Undo")

  press_at(tab, -82.0, 98.0)
  for key in nudges { tab.press(key) }
  expect chosen(tab) == "Red blanket turned 3°" and tab.is_disabled("Undo")
  tab.pointer_up()
  tab.press("shift+q")
  expect tab.is_enabled("Undo") and tab.is_disabled("Start over")
}
