// Keeps a touch that lands on the board from ending in a click. That would go to whatever is under
// the finger by then, and opening a leak may have scrolled a button there.
import browser

// This goes by the place, since a browser sends a broad fingertip's events to any button nearby.
pub fn is_on_board(client_x: F64, client_y: F64) -> Bool {
  document.element_from_point(client_x, client_y)?.id == "board"
}

// Each pointer sets this as it lands, anywhere on the page.
var stops_next_click = false

task stop_clicks {
  document.on_pointerdown(event => {
    @stops_next_click = is_on_board(event.client_x, event.client_y)
  }, capture: true)

  document.on_touchend(event => if @stops_next_click { event.prevent_default() }, capture: true)
  await until false
}
