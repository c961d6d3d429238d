import test_tabs { BrowserTab, css }
import ./playing { advice, color_at, nod, open_camp, saved_tent, shower, verdict }
import ./rules/camp { Camp }
import ./rules/samples { moved_answer }

with test_tabs

test "the hints lead to a dry tent, and stop at the next camp" {
  tab = open_camp("Calving Ground")
  tab.click("Hint")
  for words in [
    "Grandmother points. “Ochre canvas goes on the green line.”",
    "Grandmother points. “Fawn hide goes on the green line.”",
  ] {
    expect advice(tab) == words
    tab.click("Do it for me")
  }

  // The known answer has the canvas under the blanket too, but the tent is already dry.
  expect advice(tab) == nod
  shower(tab)
  expect verdict(tab) == "Not a drop inside."
  tab.click("On to A Hurried Pitch")
  expect not tab.is_visible("Do it for me")
}

test "at the hurried pitch only the order is wrong, and each restack is one step of undo" {
  tab = open_camp("A Hurried Pitch")
  as_found = playing.layers(tab)
  tab.click("Hint")
  var said = List<Text>()
  while tab.is_visible("Do it for me") and said.size < 7 {
    said.push(advice(tab))
    tab.click("Do it for me")
  }

  expect said == [
    "Grandmother says, “Only the order is wrong. Red blanket goes just over Brown hide.”",
    "Grandmother says, “Only the order is wrong. Blue blanket goes just over Brown hide.”",
    "Grandmother says, “One move will do it. Olive canvas goes just under White hide.”",
  ]

  expect advice(tab) == nod
  expect saved_tent(tab, :hurried).layers.all(laid => Camp.hurried.kit().start.layers.has(laid))
  for _ in said { tab.click("Undo") }
  expect playing.layers(tab) == as_found and tab.is_disabled("Undo")
}

// Looks below the hem, along the arc where the ochre canvas should have its lower left corner.
fn shows_green_line(tab: BrowserTab) -> Bool {
  List.filled_by(35, at => (-60.0 + 4.0 * F64(at / 5), 429.0 + 1.5 * F64(at % 5))).any(((x, y)) => {
    color = color_at(tab, x, y)
    color.g > color.r + 60
  })
}

test "the green line is drawn where the cover should go, until the hint is put away" {
  tab = open_camp("Calving Ground")
  tab.click("Hint")
  expect shows_green_line(tab)
  tab.click("Hint")
  expect not shows_green_line(tab)
}

test "a faint likeness of the cover is inside the green line, on both sides of the join" {
  tab = open_camp("Polar Night")
  (x, y) = each((-330.0, 60.0), (385.0, 12.0))
  expect playing.seen_at(tab, x, y) == :bare
  tab.click("Hint")
  expect advice(tab) == "Grandmother points. “Brown hide goes on the green line.”"
  likeness = color_at(tab, x, y)
  expect likeness.r > likeness.b + 10 and playing.seen_at(tab, 0.0, 300.0) == :bare
  tab.click("Do it for me")
  expect color_at(tab, x, y).r > likeness.r + 20
}

// The browser has its own sines and cosines, which the rules' tests don't use.
test "the hints win every camp in the browser too" {
  set_time_limit(120s)
  tab = open_camp(each(Camp.all).title)
  tab.set_reduced_motion(true)
  tab.click("Hint")
  for _ in 0..30 {
    if tab.is_visible("Do it for me") { tab.click("Do it for me") }
  }

  tab.click("Test shower")
  expect verdict(tab) == "Not a drop inside." and tab.count(css(".tick")) == 1
}

test "a cover that's a few presses out is nudged back, by the keys or in one step of undo" {
  tab = open_camp("River Crossing", tent: moved_answer(Camp.river.kit()))
  tab.click("Silver bark")
  for _ in 0..7 { tab.press("up") }
  tab.press("escape")

  // This is past the hem, where only the likeness inside the green line is drawn.
  expect color_at(tab, 340.0, 280.0).a == 0
  tab.click("Hint")
  expect color_at(tab, 340.0, 280.0).a > 0
  words = "Grandmother points. “Move Silver bark toward the hem:"
  expect advice(tab) == "{words} 3 presses of Down.”"
  tab.click("Do it for me")
  expect advice(tab) == nod
  tab.click("Undo")
  for presses in ["3 presses", "2 presses", "1 press"] {
    expect advice(tab) == "{words} {presses} of Down.”"
    tab.press("down")
  }

  expect advice(tab) == nod
}

test "the key that she names is the one that goes the way that she says" {
  set_time_limit(120s)
  tab = open_camp("Calving Ground", tent: moved_answer(Camp.calving.kit()))
  (mistake, times, way, key) = each(
    ("left", 12, "round to the right", "Right"),
    ("right", 14, "round to the left", "Left"),
    ("down", 11, "toward the peak", "Up"),
  )

  tab.click("Olive canvas")
  for _ in 0..times { tab.press(mistake) }
  tab.click("Hint")
  expect advice(tab) == "Grandmother points. “Move Olive canvas {way}: 1 press of {key}.”"
  tab.press(key.lower_ascii())
  expect advice(tab) == nod
}

test "so is the key that she names for a small turn" {
  set_time_limit(120s)
  tab = open_camp("A Hurried Pitch", tent: moved_answer(Camp.hurried.kit()))
  (cover, mistake, way, key) = each(
    ("Olive canvas", "shift+q", "right", "Shift+E"),
    ("Cream canvas", "shift+e", "left", "Shift+Q"),
  )

  tab.click(cover)
  for _ in 0..6 { tab.press(mistake) }
  tab.click("Hint")
  words = "Turn {cover} a little to the {way}: 2 presses of {key}."
  expect advice(tab) == "Grandmother points. “{words}”"
  for _ in 0..2 { tab.press(key.lower_ascii()) }
  expect advice(tab) == nod
}

test "she says to flip a cover back when it can't lie on its green line otherwise" {
  tab = open_camp("Antler Holes")
  tab.click("Cream canvas")
  tab.click("Flip")
  tab.click("Hint")
  words = "Grandmother points. “Flip Cream canvas back. It goes on the green line.”"
  expect advice(tab) == words
  tab.click(each("Flip", "Do it for me"))
  expect playing.chosen(tab) == "Cream canvas turned 0°"
  expect advice(tab) == "Grandmother points. “Green canvas goes on the green line.”"
  tab.click("Undo")
  expect advice(tab) == words
}
