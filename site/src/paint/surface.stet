// Small helpers for drawing on canvases.
import browser
import math { tau }
import ../rules/cone { Point }

pub type Pen = CanvasRenderingContext2D

// Wipes a canvas, and returns a pen that sees it as `width` units wide, with its origin at
// `origin`.
pub fn wiped(canvas: HTMLCanvasElement, width: F64, origin: Point) -> Pen {
  pen = canvas.get_context("2d") else panic("this browser can't draw on a canvas")
  scale = F64(canvas.width) / width
  pen.reset_transform()
  pen.clear_rect(0, 0, canvas.width, canvas.height)
  pen.scale(scale, scale)
  pen.translate(origin.x, origin.y)
  pen.line_cap = :round
  pen.line_join = :round
  pen
}

// How many of the screen's pixels an element is wide.
pub fn pixel_width(element: HTMLElement) -> Int {
  (F64(element.client_width) * window.device_pixel_ratio).to_int_clamped(1, 2400)
}

pub fn add_line(pen: Pen, from: Point, to: Point) {
  pen.move_to(from.x, from.y)
  pen.line_to(to.x, to.y)
}

pub fn add_ring(pen: Pen, ring: [Point]) {
  for at, point in ring {
    if at == 0 { pen.move_to(point.x, point.y) } else { pen.line_to(point.x, point.y) }
  }

  pen.close_path()
}

pub fn add_circle(pen: Pen, middle: Point, radius: F64) {
  pen.move_to(middle.x + radius, middle.y)
  pen.arc(middle.x, middle.y, radius, 0, tau)
}

pub fn fill(pen: Pen, color: Str) {
  pen.fill_style = color
  pen.fill(:evenodd)
}

// `dashes` has the lengths of a dash and a gap.
pub fn stroke(pen: Pen, color: Str, width: F64, dashes: [F64] = []) {
  pen.stroke_style = color
  pen.line_width = width
  pen.set_line_dash(dashes.map(length => length))
  pen.stroke()
}

pub fn line(pen: Pen, from: Point, to: Point, color: Str, width: F64) {
  pen.begin_path()
  add_line(pen, from, to)
  stroke(pen, color, width)
}

pub fn disc(pen: Pen, middle: Point, radius: F64, color: Str) {
  pen.begin_path()
  add_circle(pen, middle, radius)
  fill(pen, color)
}

// A soft round patch of light or shade. `rgb` is three numbers, such as "255 160 60".
pub fn glow(pen: Pen, middle: Point, radius: F64, rgb: Str, strength: F64) {
  fade = pen.create_radial_gradient(middle.x, middle.y, 0, middle.x, middle.y, radius)
  fade.add_color_stop(0, "rgb({rgb} / {strength})")
  fade.add_color_stop(1, "rgb({rgb} / 0)")
  pen.fill_style = fade
  pen.fill_rect(middle.x - radius, middle.y - radius, radius * 2.0, radius * 2.0)
}

pub fn label(pen: Pen, text: Str, middle: Point, color: Str, size: F64) {
  pen.font = "600 {size}px system-ui, sans-serif"
  pen.text_align = :center
  pen.text_baseline = :middle
  pen.fill_style = color
  pen.fill_text(text, middle.x, middle.y)
}
