// Follows the one pointer that's dragging a cover, whether it began on the board or the sledge.
import browser
import page
import vectors { vec2 }
import ./game
import ./inspection
import ./paint/board
import ./paint/water
import ./rules/cone { Point }
import ./rules/hand { Hand }
import ./weather

// A press only becomes a drag after this many pixels, so that choosing a cover doesn't shift it.
const mouse_slack = 4.0

// A browser rounds a finger's place, so a slip of just ten pixels can come as 10.00001.
pub const finger_slack = 10.001

// The pointer that made the latest press, until it's let go.
var pressing_id: Int? = none
var pressed_at = vec2(0.0, 0.0)
var pressed_on_board: Point? = none
var pressed_on_sledge: Int? = none

// This goes by the place, since a browser sends a broad fingertip's events to any button nearby.
var landed_on_board = false

// The part of a degree that the wheel has turned, and the cover hasn't yet.
var wheel_left_over = 0.0

// Where the pointer is in the window, if the latest press has become a drag.
pub var dragged_to: Point? = none

// The page mustn't get shorter during a drag, as leaks go, or it could scroll under the pointer.
var height_at_press = 0.0
pub live least_page_height = if game.held is none { 0.0 } else { @height_at_press }

pub fn press_board(event: PointerEvent) {
  if not is_free(event) { return }
  point = board.point_at(event.x, event.y, event.width)
  found =
    on_handle(point, reach_of(event)) else Hand.on_cover(game.layout, game.kit.shapes(), point)
  @pressed_on_board = point
  begin(event)
  if found is some(hand) { game.take_hold(hand) } else { game.choose(none) }
}

// A click on a leak's number opens it. A drag that begins there moves the cover beneath.
pub fn release_board(event: PointerEvent, sight: water.Sight) {
  if event.id != @pressing_id { return }
  release(event)
  point = @pressed_on_board.take() else return
  if not weather.is_raining or @dragged_to is not none { return }
  if water.leak_at(point, reach_of(event), weather.markers, sight) is some(at) {
    inspection.open(at)
  }
}

// How far a pointer may miss something on the board by.
fn reach_of(event: PointerEvent) -> F64 {
  (if event.touch { 22.0 } else { 14.0 }) * board.width / event.width
}

fn on_handle(point: Point, reach: F64) -> Hand? {
  Hand.on_handle(game.layout, (try game.chosen).cover, point, reach)
}

pub fn press_sledge(cover: Int, event: PointerEvent) {
  @pressed_on_sledge = none
  if not is_free(event) or @landed_on_board { return }
  @pressed_on_sledge = cover
  begin(event)
  game.take_hold(Hand.from_sledge(cover, game.kit.covers[cover].askew))
}

// A tap doesn't wait for a click, since some browsers send none after less than a finger's slack.
pub fn lift_finger_from_sledge(cover: Int) {
  if @pressed_on_sledge == cover and @dragged_to is none { game.bring_from_sledge(cover) }
}

// A click lays a cover, unless it's only the end of a drag that came back to the sledge.
pub fn click_sledge(cover: Int, event: PointerEvent) {
  is_by_key = event.click_count == 0
  if is_by_key or @dragged_to is none { game.bring_from_sledge(cover) }
}

// On a Mac a press with Control opens a menu, and its release is never reported.
fn is_free(event: PointerEvent) -> Bool {
  event.button == 0 and not event.ctrl and game.held is none
}

fn begin(event: PointerEvent) {
  @pressing_id = event.id
  @pressed_at = vec2(event.client_x, event.client_y)
  @dragged_to = none
  @wheel_left_over = 0.0
  if page.rect("main") is some(box) { @height_at_press = box.height }
}

// A mouse only needs its finer slack when it has a cover to move.
fn is_past_slack(event: PointerEvent) -> Bool {
  distance = (vec2(event.client_x, event.client_y) - @pressed_at).length()
  if event.touch or game.held is none { distance > finger_slack } else { distance >= mouse_slack }
}

pub fn move(event: PointerEvent) {
  at = vec2(event.client_x, event.client_y)
  if event.id != @pressing_id { return }
  if @dragged_to is none and not is_past_slack(event) { return }
  @dragged_to = at
  box = page.rect("#board") else return
  game.move_hand(board.point_at(at.x - box.x, at.y - box.y, box.width))
}

// The wheel turns a cover that's being dragged, and otherwise it scrolls the page.
pub fn wheel(event: PointerEvent) {
  if game.held is none { return }
  event.prevent_default()
  degrees = @wheel_left_over + event.dy / 12.0
  @wheel_left_over = degrees - degrees.round()
  game.turn(degrees.round().to_int_clamped(-15, 15))
}

pub fn release(event: PointerEvent) {
  if event.id != @pressing_id { return }
  @pressing_id = none
  if game.held is not none { game.let_go() }
}

pub fn cancel(event: PointerEvent) {
  if event.id != @pressing_id { return }
  @pressing_id = none
  game.cancel_hold()
}

// A button that's let go in another window may never be reported.
task cancel_on_leaving {
  loop {
    await Window.wait_for(["blur"])
    game.cancel_hold()
  }
}

// A touch that lands on the board mustn't end in a click. That would go to whatever is under the
// finger by then, and opening a leak may have scrolled a button there.
task keep_taps_on_the_board {
  document.on_pointerdown(event => {
    @landed_on_board = document.element_from_point(event.client_x, event.client_y)?.id == "board"
  }, capture: true)

  document.on_touchend(event => if @landed_on_board { event.prevent_default() }, capture: true)
  await until false
}
