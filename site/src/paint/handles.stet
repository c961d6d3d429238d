// The outline and the handles of the cover that the player has chosen, and Grandmother's green
// line.
import browser
import vectors { vec2 }
import ../rules/cone { Point, hem_depth }
import ../rules/cover { Cover }
import ../rules/hand
import ../rules/layout { Pose }
import ../rules/shape { Shape }
import ./cover_art
import ./sheet
import ./surface { Pen, disc, stroke }

const chalk = "#fff8e6"
const ink = "#1a1410"

pub fn draw_outline(pen: Pen, shape: Shape, pose: Pose, color: Str = chalk) {
  over_everything(pen, pose, () => {
    pen.begin_path()
    for ring in shape.rings { surface.add_ring(pen, ring) }
    stroke(pen, "rgb(0 0 0 / 0.45)", 4.0)
    stroke(pen, color, 2.0, dashes: [7.0, 6.0])
  })
}

// Shows where a hint would put a cover, with a faint likeness of it inside the line.
pub fn draw_green_line(pen: Pen, cover: Cover, pose: Pose) {
  over_everything(pen, pose, () => {
    pen.global_alpha = 0.42
    cover_art.draw(pen, cover)
  })

  draw_outline(pen, cover.shape, pose, color: "#7dff9a")
}

// Draws in a cover's place, even where it's buried or hangs past the hem.
fn over_everything(pen: Pen, pose: Pose, draw_cover: fn()) {
  pen.save()
  pen.begin_path()
  pen.rect(-2.0 * hem_depth, -sheet.margin, 4.0 * hem_depth, 2.0 * hem_depth)
  pen.clip()
  sheet.in_place(pen, pose, draw_cover)
  pen.restore()
}

pub fn draw(pen: Pen, pose: Pose, boldness: F64) {
  (middle, knob) = (hand.middle(pose), hand.knob(pose))
  surface.line(pen, middle, knob, "rgb(0 0 0 / 0.45)", 4.0)
  stroke(pen, chalk, 2.0)
  draw_handle(pen, middle, boldness, sliding_sign)
  draw_handle(pen, knob, boldness, turning_sign)
}

const sliding_sign = "M-8 0H8M0-8V8M-6-2L-8 0L-6 2M6-2L8 0L6 2M-2-6L0-8L2-6M-2 6L0 8L2 6"
const turning_sign = "M5.3 2.7A6 6 0 1 1 5.6-2.2M6-6.5V-2H1.5"

fn draw_handle(pen: Pen, place: Point, boldness: F64, sign: Str) {
  pen.save()
  pen.translate(place.x, place.y)
  pen.scale(boldness, boldness)
  disc(pen, vec2(0.0, 0.0), 12.0, chalk)
  stroke(pen, ink, 1.0)
  pen.line_width = 1.6
  pen.stroke(Path2D(sign))
  pen.restore()
}
