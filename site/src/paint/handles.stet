// The outline and the handles of the cover that the player has chosen.
import browser
import math { pi }
import vectors { vec2 }
import ../rules/cone { Point, hem_depth }
import ../rules/footprint
import ../rules/hand
import ../rules/layout { Pose }
import ../rules/shape { Shape }
import ./sheet
import ./surface { Pen, add_line, disc, stroke }

const chalk = "#fff8e6"
const ink = "#1a1410"

// Outlines the whole of a cover, even where it's buried or hangs past the hem.
pub fn draw_outline(pen: Pen, shape: Shape, pose: Pose, color: Str = chalk) {
  pen.save()
  pen.begin_path()
  pen.rect(-2.0 * hem_depth, -sheet.overlap, 4.0 * hem_depth, 2.0 * hem_depth)
  pen.clip()
  pen.begin_path()
  for ring in shape.map(point => footprint.unrolled(pose, point)).rings {
    surface.add_ring(pen, ring)
    surface.add_ring(pen, ring.map(point => -point))
  }

  stroke(pen, "rgb(0 0 0 / 0.45)", 4.0)
  stroke(pen, color, 2.0, dashes: [7.0, 6.0])
  pen.restore()
}

pub fn draw(pen: Pen, pose: Pose) {
  (middle, knob) = (hand.middle(pose), hand.knob(pose))
  surface.line(pen, middle, knob, "rgb(0 0 0 / 0.45)", 4.0)
  stroke(pen, chalk, 2.0)
  for place in [middle, knob] {
    disc(pen, place, 12.0, chalk)
    stroke(pen, ink, 1.0)
  }

  pen.begin_path()
  add_line(pen, middle - vec2(6.5, 0.0), middle + vec2(6.5, 0.0))
  add_line(pen, middle - vec2(0.0, 6.5), middle + vec2(0.0, 6.5))
  stroke(pen, ink, 2.0)
  draw_turning_arrow(pen, knob)
}

fn draw_turning_arrow(pen: Pen, middle: Point) {
  pen.begin_path()
  pen.arc(middle.x, middle.y, 6, 0.15 * pi, 1.75 * pi)
  tip = middle + vec2(6.0, -2.0)
  add_line(pen, tip, tip + vec2(0.0, -4.5))
  add_line(pen, tip, tip + vec2(-4.5, 0.0))
  stroke(pen, ink, 1.8)
}
