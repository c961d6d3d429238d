import browser
import ../game
import ../paint/board
import ../paint/sheet
import ../paint/surface

pub view Board() {
  var canvas: HTMLCanvasElement? = none
  var pixels = 900

  fn watch(element: HTMLCanvasElement) {
    @canvas = element
    ResizeObserver(_ => @pixels = surface.pixel_width(element)).observe(element)
  }

  task paint {
    restart on @pixels, game.camp, game.layout

    await next_draw()
    pen = surface.wiped(@canvas else return, board.width, board.peak)
    sheet.update(game.kit.covers, game.layout)
    board.draw(pen)
  }

  <canvas
    id="board"
    width={@pixels}
    height={(F64(@pixels) * board.height / board.width).to_int_clamped(1, 2400)}
    role="img"
    aria-label="The tent, unrolled"
    on.mount={watch(element)}
  ></canvas>
}
