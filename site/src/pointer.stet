// Follows the one pointer that's pressing on the board or the sledge, and moves its cover with it.
import page
import vectors { vec2 }
import ./game
import ./paint/board
import ./rules/cone { Point }
import ./rules/hand { Hand }
import ./rules/press { Press }
import ./stray_clicks

// `on_board` is where it landed, unless that was on the sledge, and `page_height` is as it found
// the page. `wheel_left_over` is the part of a degree that the wheel has turned, and the cover
// hasn't yet.
data Gesture { press: Press, on_board: Point?, page_height: F64, wheel_left_over: F64 = 0.0 }

// All that outlasts a gesture is whether it was a drag, since its click or touchend comes later.
type State = pressing(Gesture) | lifted(was_drag: Bool)

var state = State.lifted(was_drag: false)
live ongoing: Gesture? = if @state is :pressing(gesture) { gesture } else { none }

pub live latest_is_drag = match @state {
  :pressing(gesture) => gesture.press.is_drag()
  :lifted(was_drag) => was_drag
}

// Where the pointer is in the window, during a drag.
pub live dragged_to = @ongoing?.press.dragged_to

// The page mustn't get shorter during a drag, as leaks go, or it could scroll under the pointer.
pub live least_page_height = if game.held is not none and @ongoing is some(gesture) {
  gesture.page_height
} else {
  0.0
}

pub fn press_board(event: PointerEvent) {
  if not is_free(event) { return }
  point = board.point_at(event.x, event.y, event.width)
  found =
    on_handle(point, reach_of(event)) else Hand.on_cover(game.layout, game.kit.shapes(), point)
  begin(event, on_board: point)
  if found is some(hand) { game.take_hold(hand) } else { game.choose(none) }
}

// How far a pointer may miss something on the board by.
pub fn reach_of(event: PointerEvent) -> F64 {
  (if event.touch { 22.0 } else { 14.0 }) * board.width / event.width
}

fn on_handle(point: Point, reach: F64) -> Hand? {
  Hand.on_handle(game.layout, (try game.chosen).cover, point, reach)
}

// Returns false if the press is turned away.
pub fn press_sledge(cover: Int, event: PointerEvent) -> Bool {
  if not is_free(event) or stray_clicks.is_on_board(event.client_x, event.client_y) { return false }
  begin(event, on_board: none)
  game.take_hold(Hand.from_sledge(cover, game.kit.covers[cover].askew))
  true
}

// On a Mac a press with Control opens a menu, and its release is never reported.
fn is_free(event: PointerEvent) -> Bool {
  event.button == 0 and not event.ctrl and game.held is none
}

fn begin(event: PointerEvent, on_board: Point?) {
  @state = :pressing(Gesture {
    press: Press(event.id, vec2(event.client_x, event.client_y), is_finger: event.touch),
    on_board,
    page_height: page.rect("main")?.height else 0.0,
  })
}

pub fn move(event: PointerEvent) {
  if edit @state is :pressing(gesture) and gesture.press.pointer_id == event.id {
    at = vec2(event.client_x, event.client_y)
    gesture.press.move_to(at, if game.held is none { :nothing } else { :cover })
    if gesture.press.is_drag() { move_hand(at) }
  }
}

fn move_hand(in_window: Point) {
  box = page.rect("#board") else return
  game.move_hand(board.point_at(in_window.x - box.x, in_window.y - box.y, box.width))
}

// The wheel turns a cover that's being dragged, and otherwise it scrolls the page.
pub fn wheel(event: PointerEvent) {
  if game.held is not none and edit @state is :pressing(gesture) {
    event.prevent_default()
    degrees = gesture.wheel_left_over + event.dy / 12.0
    gesture.wheel_left_over = degrees - degrees.round()
    game.turn(degrees.round().to_int_clamped(-15, 15))
  }
}

// Lets go of any cover. If the press was a tap on the board, this gives its place.
pub fn release(event: PointerEvent) -> Point? {
  gesture = try end(event)
  if game.held is not none { game.let_go() }
  if gesture.press.is_drag() { none } else { gesture.on_board }
}

pub fn cancel(event: PointerEvent) {
  if end(event) is not none { game.cancel_hold() }
}

// Ends the gesture and gives it back, if it's this pointer's.
fn end(event: PointerEvent) -> Gesture? {
  gesture = try copy @ongoing
  if gesture.press.pointer_id != event.id { return none }
  @state = :lifted(was_drag: gesture.press.is_drag())
  gesture
}

// A button that's let go in another window may never be reported.
task cancel_on_leaving {
  loop {
    await Window.wait_for(["blur"])
    game.cancel_hold()
  }
}
