// Helpers for page tests. Points are on the unrolled cone, with the peak at (0, 0).
import json
import test_tabs { BrowserTab, TestColor, css, open_tab, wait }
import ./rules/camp { Camp }
import ./rules/journey { Journey, Pitch }
import ./rules/layout { Layout }

// Opens a camp with a mouse. It's as found, unless it's given a `tent`. With `in_rain`, a shower
// has already reached the ground.
pub fn open_camp(camp: Str, tent: Layout? = none, in_rain: Bool = false) -> BrowserTab {
  tab = open_tab("/")
  tab.resize(1280, 800)
  tab.set_frame_rate(4)
  tab.click(camp)
  if tent is some(layout) {
    here = Camp.all.first_where(stop => stop.title == camp) else panic("there's no such camp")
    write_save(tab, save_of(here, layout))
  }

  if in_rain {
    tab.set_reduced_motion(true)
    tab.click("Test shower")
  }

  tab
}

// It's scrolled to the top, and a shower reaches the ground at once.
pub fn open_by_touch(camp: Str, width: Int, height: Int) -> BrowserTab {
  tab = test_tabs.open_blank_tab()
  tab.add_touch_screen()
  tab.resize(width, height)
  tab.set_reduced_motion(true)
  tab.visit("/")
  tab.tap(camp)
  tab
}

// This isn't shared with game.stet, since a new key there would lose every player's save.
const save_key = "herders-tent"

pub fn saved_text(tab: BrowserTab) -> Text? { tab.stored(:local, save_key) }

pub fn saved_tent(tab: BrowserTab, camp: Camp) -> Layout {
  json.decode<Journey>(saved_text(tab) else panic("nothing has been saved")).layout(camp)
}

// The text of a save that has the herders at this camp, with this tent and nothing won.
pub fn save_of(camp: Camp, tent: Layout) -> Text {
  json.encode(Journey { camp, pitches: [Pitch { camp, layers: tent.layers }] })
}

// Saves as another tab would.
pub fn write_save(tab: BrowserTab, text: Str, is_heard: Bool = true) {
  tab.store(:local, save_key, text, is_heard: is_heard)
}

// Pixels from the board's top left corner.
pub fn on_board(tab: BrowserTab, x: F64, y: F64) -> (F64, F64) {
  scale = tab.bounding_box(css("#board")).width / 900.0
  ((x + 450.0) * scale, (y + 66.0) * scale)
}

pub fn point_at(tab: BrowserTab, x: F64, y: F64) {
  (across, down) = on_board(tab, x, y)
  tab.point_at(css("#board"), across, down)
}

pub fn press_at(tab: BrowserTab, x: F64, y: F64) {
  point_at(tab, x, y)
  tab.pointer_down()
}

pub fn drag(tab: BrowserTab, from: (F64, F64), to: (F64, F64)) {
  press_at(tab, from.0, from.1)
  point_at(tab, to.0, to.1)
  tab.pointer_up()
}

// Lands a finger, moves it to each of these many pixels from there, and lifts it.
pub fn touch(tab: BrowserTab, target: Str, landing: (F64, F64), slips: [(F64, F64)] = []) {
  tab.finger_down(target, landing.0, landing.1)
  for (right, down) in slips { tab.finger_move(target, landing.0 + right, landing.1 + down) }
  tab.finger_up()
}

pub fn tap_at(tab: BrowserTab, x: F64, y: F64, slips: [(F64, F64)] = []) {
  touch(tab, css("#board"), on_board(tab, x, y), slips: slips)
}

pub fn lay(tab: BrowserTab, cover: Str, x: F64, y: F64) {
  tab.point_at("Lay {cover}", 30.0, 30.0)
  tab.pointer_down()
  point_at(tab, x, y)
  tab.pointer_up()
}

pub fn sledge(tab: BrowserTab) -> List<Text> { tab.texts(css(".sledge small")) }

pub fn coverage(tab: BrowserTab) -> Text { tab.texts(css("#coverage")).join("") }

// What the board shows at a point.
pub fn seen_at(tab: BrowserTab, x: F64, y: F64) -> Look {
  wait(300ms)
  look_of(color_at(tab, x, y))
}

pub fn color_at(tab: BrowserTab, x: F64, y: F64) -> TestColor {
  (across, down) = on_board(tab, x, y)
  tab.color_at(css("#board"), across, down)
}

pub type Look = bare | red | ochre | olive | other

pub fn look_of(color: TestColor) -> Look {
  TestColor { r, g, b, a: _ } = color
  if r + g + b < 70 { return :bare }
  if r > 2 * g and r > 2 * b { return :red }
  if r > g + 20 and g > b + 65 { return :ochre }
  if g > r and r > b + 15 { return :olive }
  :other
}

// The covers' names, from the outside in.
pub fn layers(tab: BrowserTab) -> List<Text> { tab.texts(css(".layers .name")) }

pub fn chosen(tab: BrowserTab) -> Text { tab.texts(css("#chosen")).join("") }

pub fn shower(tab: BrowserTab) {
  tab.click("Test shower")
  wait(2.6s)
}

pub fn verdict(tab: BrowserTab) -> Text { tab.texts(css("#verdict")).join("") }

// What Grandmother says, once Hint has been pressed.
pub fn advice(tab: BrowserTab) -> Text { tab.texts(css("#story")).join("") }

pub const nod = "Grandmother nods. “That will keep the rain out.”"

pub fn leaks(tab: BrowserTab) -> List<Text> { tab.texts(css(".leaks .cause")) }

pub fn choose_leak(tab: BrowserTab, number: Int) {
  tab.click(css(".leaks li:nth-child({number}) button"))
}

// Where the hurried pitch has the number of its fourth leak.
pub const fourth_number = (68.0, 359.0)

// It's empty while the side view is closed.
pub fn title(tab: BrowserTab) -> Text { tab.texts(css("#side-title")).join("") }

// What the side view says of the covers over its leak.
pub fn sentence(tab: BrowserTab) -> Text { tab.texts(css("#over-leak")).join("") }

// All of it is in a window of this height, and none of it is behind the board.
pub fn is_in_sight(tab: BrowserTab, selector: Str, height: F64) -> Bool {
  (box, board) = (tab.bounding_box(css(selector)), tab.bounding_box(css("#board")))
  is_clear =
    selector == "#board" or box.y >= board.y + board.height or box.x >= board.x + board.width
  is_clear and box.y > -1.0 and box.y + box.height < height + 1.0
}

// Covers the first camp's tent, but with the lower cover on the outside.
pub fn lap_wrongly(tab: BrowserTab) {
  lay(tab, "Fawn hide", 70.0, 121.0)
  lay(tab, "Ochre canvas", 150.0, 260.0)
}
