import browser
import ../game
import ../paint/board
import ../paint/handles
import ../paint/sheet
import ../paint/surface
import ../pointer

pub view Board() {
  var canvas: HTMLCanvasElement? = none
  var pixels = 900

  fn watch(element: HTMLCanvasElement) {
    @canvas = element
    ResizeObserver(_ => @pixels = surface.pixel_width(element)).observe(element)
  }

  task paint {
    restart on @pixels, game.camp, game.layout, game.chosen

    await next_draw()
    pen = surface.wiped(@canvas else return, board.width, board.peak)
    sheet.update(game.kit.covers, game.layout)
    board.draw(pen)
    if game.chosen is some(laid) {
      handles.draw_outline(pen, game.kit.covers[laid.cover].shape, laid.pose)
      handles.draw(pen, laid.pose)
    }
  }

  <canvas
    id="board"
    width={@pixels}
    height={(F64(@pixels) * board.height / board.width).to_int_clamped(1, 2400)}
    role="img"
    aria-label="The tent, unrolled"
    class.holding={game.held is not none}
    on.mount={watch(element)}
    on.pointerdown={pointer.press_board(event)}
    on.pointermove={pointer.move(event)}
    on.pointerup={pointer.release(event)}
    on.pointercancel={pointer.cancel(event)}
  ></canvas>
}
