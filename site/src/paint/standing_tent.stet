// The tent as it stands. It's the board's picture of the covers, cut into slices and rolled up.
import browser
import math { tau }
import vectors { vec2 }
import ../rules/cone { Point, full_circle, hem_depth }
import ./board { pole_bearing, pole_count }
import ./keeping { Frame, Kept }
import ./sheet
import ./surface { Pen, glow, line, stroke }
import ./viewpoint { Viewpoint, bulge, drop, spread }

pub const width = 380.0
pub const height = 330.0
pub const peak = vec2(190.0, 68.0)

const frame = Frame { corner: -peak, size: vec2(width, height) }
const slice_width = 30

// Rolling the tent up is slow, so it's only done when the covers or the viewer have moved.
var picture = Kept<Subject>()

data Subject { sheet_edition: Int, facing: F64 }

pub fn draw(pen: Pen, facing: F64) {
  subject = Subject { sheet_edition: sheet.edition, facing }
  @picture.update(subject, _ => frame, blank => paint(blank, :standing(facing)))

  pen.begin_path()
  pen.ellipse(
    14,
    drop * hem_depth + 3.0,
    spread * hem_depth + 20.0,
    bulge * hem_depth + 6.0,
    0,
    0,
    tau,
  )
  surface.fill(pen, "rgb(10 14 20 / 0.3)")
  @picture.draw(pen)
}

// Goes from the back to the front, so that a gap shows the inside of the tent.
fn paint(pen: Pen, seen_from: Viewpoint) {
  paint_covers(pen, seen_from, is_near_side: false)
  pen.fill_style = "rgb(20 10 6 / 0.78)"
  wash(pen)
  paint_poles(pen, seen_from, is_near_side: false)
  paint_hearth(pen)
  paint_poles(pen, seen_from, is_near_side: true)
  paint_covers(pen, seen_from, is_near_side: true)
  paint_daylight(pen)
}

fn paint_covers(pen: Pen, seen_from: Viewpoint, is_near_side: Bool) {
  pen.fill_style = sheet.pattern(pen)
  for start in 0..full_circle by slice_width {
    (left, right) = (F64(start), F64(start + slice_width))
    if seen_from.sees((left + right) / 2.0) == is_near_side {
      paint_slice(pen, seen_from, left, right)
    }
  }
}

// A thin slice is nearly flat, so one linear map takes it from the half disc to the tent.
fn paint_slice(pen: Pen, seen_from: Viewpoint, left: F64, right: F64) {
  (flat_left, flat_right) = (cone.unrolled(left, 1.0), cone.unrolled(right, 1.0))
  (tent_left, tent_right) = (seen_from.place(left, 1.0), seen_from.place(right, 1.0))
  area = flat_left.cross(flat_right)
  across = (tent_left * flat_right.y - tent_right * flat_left.y) / area
  down = (tent_right * flat_left.x - tent_left * flat_right.x) / area

  pen.save()
  pen.transform(across.x, across.y, down.x, down.y, 0, 0)

  // Slices overlap a little, or there'd be a hairline between each two.
  pen.begin_path()
  surface.add_ring(pen, [
    cone.unrolled((left + right) / 2.0, -20.0),
    cone.unrolled(left - 3.0, hem_depth + 4.0),
    cone.unrolled(right + 3.0, hem_depth + 4.0),
  ])

  pen.fill()
  pen.restore()
}

fn paint_poles(pen: Pen, seen_from: Viewpoint, is_near_side: Bool) {
  for pole in 0..pole_count {
    bearing = pole_bearing(pole)
    if seen_from.sees(bearing) != is_near_side { continue }
    tip = seen_from.place(bearing, -48.0 - F64(pole * 7 % 5) * 9.0)
    line(pen, tip, seen_from.place(bearing, hem_depth - 3.0), "#38281a", 2.6)
    stroke(pen, if is_near_side { "#a07c50" } else { "#5f4730" }, 1.3)
  }
}

fn paint_hearth(pen: Pen) {
  hearth: Point = vec2(0.0, drop * hem_depth)
  pen.begin_path()
  pen.ellipse(0, hearth.y, spread * hem_depth - 1.0, bulge * hem_depth, 0, 0, tau)
  surface.fill(pen, "#33241a")
  on_painted(pen, () => glow(pen, hearth - vec2(0.0, 24.0), 110.0, "255 150 50", 0.55))
  for (size, color) in [(13.0, "#f0742a"), (7.5, "#ffd971")] {
    pen.begin_path()
    pen.move_to(0, hearth.y - 2.4 * size)
    pen.bezier_curve_to(
      size * 1.7,
      hearth.y + 5.0,
      -size * 1.9,
      hearth.y + 5.0,
      0,
      hearth.y - 2.4 * size,
    )
    surface.fill(pen, color)
  }
}

// The light comes from the left, and that's what makes the cone look round.
fn paint_daylight(pen: Pen) {
  light = pen.create_conic_gradient(0, 0, 0)
  light.add_color_stop(0.16, "rgb(8 12 30 / 0.62)")
  light.add_color_stop(0.245, "rgb(8 12 30 / 0.06)")
  light.add_color_stop(0.29, "rgb(255 240 210 / 0.08)")
  light.add_color_stop(0.34, "rgb(8 12 30 / 0.25)")
  pen.fill_style = light
  wash(pen)
}

fn wash(pen: Pen) {
  on_painted(pen, () => pen.fill_rect(-peak.x, 0, width, height))
}

// Draws on what has been painted so far, and leaves the rest of the canvas clear.
fn on_painted(pen: Pen, draw_more: fn()) {
  pen.global_composite_operation = :source_atop
  draw_more()
  pen.global_composite_operation = :source_over
}
