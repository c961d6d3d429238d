import browser
import vectors { vec2 }
import ../paint/cover_art
import ../paint/keeping { keep_painted }
import ../paint/surface
import ../rules/cover { Cover }
import ../rules/footprint

// A small picture of a cover as it lies on the sledge. It keeps its first cover, so give it a key.
pub view Thumbnail(cover: Cover) {
  <canvas
    class="thumbnail"
    width="176"
    height="176"
    aria-hidden="true"
    on.mount={await keep_painted(() => paint(element, cover))}
  ></canvas>
}

fn paint(canvas: HTMLCanvasElement, cover: Cover) {
  (low, high) = cover.shape.map(point => footprint.rotated(point, F64(cover.askew))).bounds()

  // A small cover isn't enlarged to fill the picture, so that a patch looks like one.
  width = max((high - low).max_abs_component() + 24.0, 340.0)
  pen = surface.wiped(canvas, width, (vec2(width, width) - low - high) / 2.0)
  pen.image_smoothing_quality = :high
  pen.rotate(F64(cover.askew).to_radians())
  cover_art.draw(pen, cover)
  cover_art.draw_rim(pen, cover, width / 45.0)
}
