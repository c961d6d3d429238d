// Keeps pictures painted. A browser wipes its canvases when its graphics restart, and only this
// file has to know that. Paint a canvas that's on the page through `keep_painted`, and make one
// that's off it a `Kept`.
import browser
import ../rules/cone { Point }
import ./surface { Pen }

// This goes up once the canvases can be drawn on again.
var restarts = 0

// The canvases come back one by one, and this saves painting everything for each of them.
action count_restart() {
  restart if running

  _ = await Window.next_frame()
  @restarts += 1
}

task listen_to_the_page {
  document.on_contextrestored(_ => count_restart(), capture: true)
  await until false
}

// The page doesn't hear of a canvas that isn't on it.
action listen_to(canvas: HTMLCanvasElement) {
  overlap if running

  loop {
    _ = await canvas.next_contextrestored()
    count_restart()
  }
}

// Paints now, and again after each restart, until its caller is stopped.
pub fn keep_painted(paint: fn()) {
  loop {
    painted_after = @restarts
    paint()
    await until @restarts != painted_after
  }
}

// The part of the pen's plane that a picture takes up, in the pen's units.
pub data Frame { corner: Point, size: Point }

data Painting<T> { subject: T, restarts: Int, frame: Frame, canvas: HTMLCanvasElement }

// A picture that would be slow to draw each time it's needed. Its subject, a T, has to include
// everything that it depends on.
pub type Kept<T: Copy + Equal + Owned> { last: Painting<T>? = none }

pub fn Kept.new() -> Kept<T> { Kept {} }

// Paints the picture, unless it still shows this subject.
pub fn Kept.update(edit self, subject: T, frame_of: fn(T) -> Frame, paint: fn(Pen)) {
  if @last is some(last) and last.restarts == keeping.restarts and last.subject == subject {
    return
  }

  frame = frame_of(subject)
  canvas = @last?.canvas else new_canvas()
  if @last?.frame != frame { resize(canvas, frame.size) }
  paint(surface.wiped(canvas, frame.size.x, -frame.corner))
  @last = Painting { subject, restarts: keeping.restarts, frame, canvas }
}

fn new_canvas() -> HTMLCanvasElement {
  canvas = document.create_element("canvas")
  listen_to(canvas)
  canvas
}

// Gives a canvas as many pixels for each unit as this screen is likely to show.
fn resize(canvas: HTMLCanvasElement, size: Point) {
  pixels_per_unit = window.device_pixel_ratio.clamp(1.25, 2.0)
  canvas.width = (size.x * pixels_per_unit).round()
  canvas.height = (size.y * pixels_per_unit).round()
}

// Draws the picture in its frame.
pub fn Kept.draw(self, pen: Pen) {
  last = @last else panic("a picture is updated before it's drawn")
  Frame { corner, size } = last.frame
  pen.draw_image(last.canvas, corner.x, corner.y, size.x, size.y)
}

// The picture in its frame, as something to fill a shape with.
pub fn Kept.pattern(self, pen: Pen) -> CanvasPattern {
  last = @last else panic("a picture is updated before it's drawn")
  Frame { corner, size } = last.frame
  pattern = pen.create_pattern(last.canvas, "no-repeat") else panic("the picture has a size")
  unit = size.x / F64(last.canvas.width)
  pattern.set_transform(a: unit, d: unit, e: corner.x, f: corner.y)
  pattern
}
