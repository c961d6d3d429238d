import test_tabs { BrowserTab, TestColor, css, wait }
import ./playing {
  chosen, color_at, coverage, drag, lap_wrongly, leaks, open_camp, shower, verdict,
}

with test_tabs

test "a gap is reported once the drips reach the ground, and is hatched in red" {
  tab = open_camp("Calving Ground")
  tab.click("Test shower")
  wait(1s)
  expect verdict(tab) == "Here it comes…" and leaks(tab) == []
  expect color_at(tab, 130.0, 357.0).r < 30
  wait(2s)
  expect verdict(tab) == "1 leak. You can go on working in the rain."
  expect leaks(tab) == ["A bare spot lets the rain straight in."]
  expect color_at(tab, 130.0, 357.0).r > 60
  tab.click("Stop the shower")
  expect leaks(tab) == [] and color_at(tab, 130.0, 357.0).r < 30
}

test "a tent that's all covered leaks until the upper edge is tucked under" {
  tab = open_camp("Calving Ground")
  lap_wrongly(tab)
  dry_color = color_at(tab, 110.0, 191.0)
  shower(tab)
  expect coverage(tab) == "100% covered"

  // What runs off the red blanket lands on the olive canvas, and spills over its frayed side.
  expect leaks(tab) == [
    "Water slips under the upper edge of Ochre canvas, and gets in where Fawn hide ends.",
    "Water slips under the upper edge of Ochre canvas, and gets in where Olive canvas ends.",
  ]

  // The water beneath the canvas shows as a blue stain.
  expect color_at(tab, 110.0, 191.0).r < dry_color.r - 60

  tab.click("Fawn hide")
  tab.click(css(".leaks li:first-child button"))
  expect chosen(tab) == "Ochre canvas turned 0°"
  tab.click("Tuck under")
  tab.click("Tuck under")
  expect verdict(tab) == "Not a drop inside." and leaks(tab) == []
  tab.click("Undo")
  tab.click("Undo")
  expect leaks(tab).size == 2
}

test "a leak names its covers rightly when their layers aren't in the sledge's order" {
  tab = open_camp("Calving Ground")
  lap_wrongly(tab)
  tab.click("Cream canvas")
  tab.click("Take off")
  shower(tab)
  words = "Water slips under the upper edge of Ochre canvas, and gets in where Fawn hide ends."
  tab.click(css(".leaks .cause", text: words))
  expect chosen(tab) == "Ochre canvas turned 0°"
}

// The depths on the board, 20 degrees to the right of straight down, that have this very color.
fn depths_colored(tab: BrowserTab, r: u8, g: u8, b: u8) -> List<Int> {
  List.filled_by(120, step => 40 + 3 * step).filter(depth => {
    color_at(tab, 0.342 * F64(depth), 0.940 * F64(depth)) == TestColor { r, g, b, a: 255 }
  })
}

test "a wrong lap is yellow at its upper edge and red where it gets in, until it's mended" {
  set_time_limit(120s)
  tab = open_camp("Calving Ground")
  lap_wrongly(tab)
  tab.press("escape")
  shower(tab)

  // The canvas was cut to begin at a depth of 165, and the hide beneath it ends at about 280.
  (yellow, red) = (depths_colored(tab, 255, 210, 63), depths_colored(tab, 255, 77, 67))
  expect not yellow.is_empty() and yellow.all(depth => 160 <= depth <= 170)
  expect not red.is_empty() and red.all(depth => 275 <= depth <= 285)

  tab.click("Ochre canvas")
  for _ in 0..2 { tab.click("Tuck under") }
  tab.press("escape")
  wait(500ms)
  expect depths_colored(tab, 255, 210, 63) == [] and depths_colored(tab, 255, 77, 67) == []
}

test "a gap across the join is one leak" {
  tab = open_camp("Calving Ground")
  lap_wrongly(tab)
  for _ in 0..2 { tab.click("Tuck under") }
  drag(tab, (-340.0, 40.0), (-400.0, 400.0))
  shower(tab)
  expect leaks(tab) == ["A bare spot lets the rain straight in."]
  expect color_at(tab, -340.0, 8.0).r > 60 and color_at(tab, 340.0, 8.0).r > 60
}

test "a second shower starts from the peak, and none follows the herders to another camp" {
  tab = open_camp("Calving Ground")
  shower(tab)
  tab.press("r")
  tab.press("r")
  wait(500ms)
  expect verdict(tab) == "Here it comes…"
  tab.click("River Crossing")
  expect tab.is_visible("Test shower")
}

test "with reduced motion the answer comes at once" {
  tab = open_camp("Calving Ground")
  tab.set_reduced_motion(true)
  tab.click("Test shower")
  expect leaks(tab).size == 1
}

test "a leak's number is drawn on it" {
  tab = open_camp("Calving Ground")
  shower(tab)

  // The middle of the gap is 30 degrees to the right of straight down.
  badge = TestColor { r: 217, g: 45, b: 36, a: 255 }
  depths = List.filled_by(14, at => 230.0 + 6.0 * F64(at))
  expect depths.any(depth => color_at(tab, 0.5 * depth, 0.866 * depth) == badge)
}
