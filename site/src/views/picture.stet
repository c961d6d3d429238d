// What the board and the standing tent have in common.
import browser
import ../paint/keeping
import ../paint/surface { Pen }
import ../paint/viewpoint { Viewpoint }
import ../paint/water
import ../rules/cone { Point }
import ../weather

// Keeps a canvas as sharp as the screen. Its drawings see it as `width` by `height` units.
pub helper fitted(width: F64, height: F64, origin: Point) {
  var element: HTMLCanvasElement? = none
  pub var pixels_across = 1
  pub live pixels_down = (F64(@pixels_across) * height / width).to_int_clamped(1, 2400)

  // Marks are drawn bolder on a narrow screen, or they'd be too small to read.
  pub var boldness = 1.0

  fn measure(canvas: HTMLCanvasElement) {
    @pixels_across = surface.pixel_width(canvas)
    @boldness = (0.8 * width / F64(max(canvas.client_width, 1))).clamp(1.0, 1.8)
  }

  // Fits the canvas now, and whenever its size on the page changes.
  pub fn fit(canvas: HTMLCanvasElement) {
    @element = canvas
    measure(canvas)
    ResizeObserver(_ => measure(canvas)).observe(canvas)
  }

  // Waits for the canvas to take its size, and then keeps it painted until the caller is stopped.
  pub fn keep_painted(paint: fn(Pen)) {
    await next_draw()
    canvas = @element else return
    await keeping.keep_painted(() => paint(surface.wiped(canvas, width, origin)))
  }
}

pub fn draw_water(pen: Pen, seen_from: Viewpoint, boldness: F64) {
  water.draw(pen, weather.trails, sight(seen_from, boldness))
  water.draw_markers(pen, weather.markers, sight(seen_from, boldness))
}

pub fn sight(seen_from: Viewpoint, boldness: F64) -> water.Sight {
  water.Sight { seen_from, reach: weather.reach, seconds: weather.seconds, boldness }
}
