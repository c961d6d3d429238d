// The unrolled cone, on which the player works.
import browser
import math { pi }
import vectors { vec2 }
import ../rules/cone { Point, full_circle, hem_depth, smoke_hole_depth }
import ./sheet
import ./surface { Pen, add_line, label, line, stroke }

pub const width = 900.0
pub const height = 520.0
pub const peak = vec2(450.0, 66.0)
pub const pole_count = 18

const lacing = "#7fd6c2"

// The point of the unrolled cone that's at (x, y) on a board that's shown `shown_width` wide.
pub fn point_at(x: F64, y: F64, shown_width: F64) -> Point {
  vec2(x, y) * (width / shown_width) - peak
}

pub fn pole_bearing(pole: Int) -> F64 { (F64(pole) + 0.5) * F64(full_circle / pole_count) }

pub fn draw(pen: Pen, boldness: F64) {
  draw_frame(pen)
  draw_band(pen, 0.0, hem_depth, 1.0)
  for band in 0..4 {
    thickness = sheet.margin / 4.0
    draw_band(pen, -F64(band + 1) * thickness, thickness, 0.3 - 0.08 * F64(band))
  }

  draw_join(pen)
  draw_labels(pen, 15.0 * boldness)
}

fn draw_frame(pen: Pen) {
  pen.begin_path()
  pen.arc(0, 0, hem_depth, 0, pi)
  surface.fill(pen, "#0c0f13")
  stroke(pen, "#4c5a60", 2.0)
  for pole in 0..pole_count {
    from = cone.unrolled(pole_bearing(pole), -16.0 - F64(pole * 7 % 5) * 3.0)
    to = cone.unrolled(pole_bearing(pole), hem_depth + 12.0 + F64(pole * 5 % 4) * 3.0)
    line(pen, from, to, "#4a3523", 5.5)
    stroke(pen, "#8d6a43", 2.5)
  }

  pen.begin_path()
  pen.arc(0, 0, smoke_hole_depth, 0, pi)
  stroke(pen, "rgb(240 228 200 / 0.6)", 1.5, dashes: [2.0, 5.0])
}

// Draws a level band of the covers. Those above the edges fade, to show how the covers carry on.
fn draw_band(pen: Pen, top: F64, thickness: F64, opacity: F64) {
  pen.save()
  pen.begin_path()
  pen.rect(-hem_depth, top, 2.0 * hem_depth, thickness)
  pen.clip()
  pen.global_alpha = opacity
  sheet.draw(pen)
  pen.restore()
}

// The two edges have matching stitches, since they're one line on the tent.
fn draw_join(pen: Pen) {
  pen.begin_path()
  for side in [-1.0, 1.0] {
    add_line(pen, vec2(side * smoke_hole_depth, 0.0), vec2(side * hem_depth, 0.0))
    for stitch in 1..=8 {
      x = side * (smoke_hole_depth + 40.0 * F64(stitch))
      add_line(pen, vec2(x - 4.0, -4.0), vec2(x + 4.0, 4.0))
      add_line(pen, vec2(x - 4.0, 4.0), vec2(x + 4.0, -4.0))
    }
  }

  stroke(pen, lacing, 1.5)
}

fn draw_labels(pen: Pen, size: F64) {
  label(pen, "this edge…", vec2(-230.0, -42.0), lacing, size)
  label(pen, "…joins this one", vec2(230.0, -42.0), lacing, size)
  label(pen, "peak", vec2(0.0, -46.0), "#b9c4c4", size)
}
