import browser
import ../advice
import ../game
import ../inspection
import ../paint/board
import ../paint/handles
import ../paint/sheet
import ../paint/surface { Pen }
import ../pointer
import ../weather
import ./picture

pub view Board() {
  live canvas = picture.fitted(board.width, board.height, board.peak)

  task paint {
    restart on @canvas.pixels_across,
      game.camp,
      game.layout,
      game.chosen,
      weather.is_raining,
      weather.seconds,
      advice.hint

    await @canvas.keep_painted(pen => draw(pen, @canvas.boldness))
  }

  // A tap on a leak's number opens it. A drag that begins there moves the cover beneath.
  fn release(event: PointerEvent) {
    if pointer.release(event) is some(point) {
      sight = picture.sight(:unrolled, @canvas.boldness)
      inspection.open_near(point, pointer.reach_of(event), sight)
    }
  }

  <canvas
    id="board"
    width={@canvas.pixels_across}
    height={@canvas.pixels_down}
    role="img"
    aria-label="The tent, unrolled"
    class.holding={game.held is not none}
    on.mount={@canvas.fit(element)}
    on.pointerdown={pointer.press_board(event)}
    on.pointermove={pointer.move(event)}
    on.pointerup={release(event)}
    on.pointercancel={pointer.cancel(event)}
  ></canvas>
}

fn draw(pen: Pen, boldness: F64) {
  covers = game.kit.covers
  sheet.update(covers, game.layout)
  board.draw(pen, boldness)
  if advice.hint is some(hint) and hint.green_line(game.settled) is some(laid) {
    handles.draw_green_line(pen, covers[laid.cover], laid.pose)
  }

  if weather.is_raining { picture.draw_water(pen, :unrolled, boldness) }
  if game.chosen is some(laid) {
    handles.draw_outline(pen, covers[laid.cover].shape, laid.pose)
    handles.draw(pen, laid.pose, boldness)
  }
}
