// Paints what each cover is made of. That takes thousands of strokes, so it's done once and kept.
import browser
import random { Rng }
import vectors { vec2 }
import ../rules/cone { Point }
import ../rules/cover { Cover, Tint }
import ../rules/shape { Shape }
import ./keeping { Frame, Kept }
import ./surface { Pen, add_line, add_ring, fill, glow, line, stroke }

const shadow_room = 14.0

// There's one for each color, and it's painted over when another camp has a cover of that color.
var pictures = Map<Tint, Kept<Cover>>()

// Draws a cover with its middle at the pen's origin.
pub fn draw(pen: Pen, cover: Cover) {
  edit picture = @pictures.get_or_insert(cover.tint, Kept())
  picture.update(cover, frame_of, blank => paint(blank, cover))
  picture.draw(pen)
}

// Draws a pale line round a cover, which sets even the darkest one off from a dark panel.
pub fn draw_rim(pen: Pen, cover: Cover, width: F64) {
  trace(pen, cover.shape)
  stroke(pen, "#d9cdb4", width)
}

// A cover's color, made lighter or darker.
fn shade(tint: Tint, lighter: Int, opacity: F64 = 1.0) -> Text {
  "hsl({tint.hue} {tint.saturation}% {(tint.lightness + lighter).clamp(4, 98)}% / {opacity})"
}

fn frame_of(cover: Cover) -> Frame {
  (low, high) = cover.shape.bounds()
  room = vec2(shadow_room, shadow_room)
  Frame { corner: low - room, size: high + room - (low - room) }
}

fn paint(pen: Pen, cover: Cover) {
  (low, high) = cover.shape.bounds()

  // The shadow is what shows which cover lies over which.
  pen.save()
  pen.shadow_color = "rgb(10 5 0 / 0.85)"
  pen.shadow_blur = 9.0 * F64(pen.canvas.width) / frame_of(cover).size.x
  trace(pen, cover.shape)
  fill(pen, shade(cover.tint, 0))
  pen.restore()

  pen.save()
  pen.clip(:evenodd)
  paint_material(pen, cover, low, high)
  pen.restore()

  trace(pen, cover.shape)
  stroke(pen, shade(cover.tint, -26), 1.3)
}

fn trace(pen: Pen, shape: Shape) {
  pen.begin_path()
  for ring in shape.rings { add_ring(pen, ring) }
}

fn paint_material(pen: Pen, cover: Cover, low: Point, high: Point) {
  var rng = random.new(Int(cover.tint))
  for _ in 0..16 {
    rgb = if rng.chance(0.5) { "255 245 225" } else { "40 22 10" }
    glow(pen, anywhere(low, high, edit rng), 35.0 + 60.0 * rng.float(), rgb, 0.11)
  }

  match cover.material {
    :fur => paint_fur(pen, cover, low, high, edit rng)
    :canvas => paint_canvas(pen, cover, low, high)
    :wool => paint_wool(pen, cover, low, high)
    :bark => paint_bark(pen, cover, low, high, edit rng)
  }
}

fn anywhere(low: Point, high: Point, edit rng: Rng) -> Point {
  low + (high - low).times(vec2(rng.float(), rng.float()))
}

// A reindeer is dark along its spine and pale at its belly, and its hair lies toward its tail.
fn paint_fur(pen: Pen, cover: Cover, low: Point, high: Point, edit rng: Rng) {
  coat = pen.create_linear_gradient(low.x, 0, high.x, 0)
  for (at, lighter) in [(0.05, 20), (0.3, 0), (0.5, -15), (0.7, 0), (0.95, 20)] {
    coat.add_color_stop(at, shade(cover.tint, lighter, opacity: 0.75))
  }

  pen.fill_style = coat
  pen.fill_rect(low.x, low.y, high.x - low.x, high.y - low.y)
  for lighter in [-18, 10, -9, 22] {
    pen.begin_path()
    for _ in 0..((high - low).x * (high - low).y / 130.0).to_int_clamped(0, 900) {
      root = anywhere(low, high, edit rng)
      lie = vec2(root.x / high.x * 0.8 + rng.float() * 0.5 - 0.25, 1.0)
      add_line(pen, root, root + lie * (4.0 + 7.0 * rng.float()))
    }

    stroke(pen, shade(cover.tint, lighter, opacity: 0.36), 0.9)
  }

  trace(pen, cover.shape)
  stroke(pen, shade(cover.tint, 22, opacity: 0.5), 7.0)
}

fn paint_canvas(pen: Pen, cover: Cover, low: Point, high: Point) {
  paint_weave(pen, cover.tint, low, high)
  for panel in -2..=2 {
    x = 95.0 * F64(panel) + 28.0
    line(
      pen,
      vec2(x * 0.7, low.y),
      vec2(x * 1.2, high.y),
      shade(cover.tint, -10, opacity: 0.4),
      5.0,
    )
    stroke(pen, shade(cover.tint, 16, opacity: 0.8), 0.9, dashes: [3.0, 4.0])
  }

  trace(pen, cover.shape)
  stroke(pen, shade(cover.tint, -28), 15.0, dashes: [0.1, 17.0])
  stroke(pen, shade(cover.tint, -7), 12.0)
}

// A blanket has bands of bright cloth sewn round its edge.
fn paint_wool(pen: Pen, cover: Cover, low: Point, high: Point) {
  trace(pen, cover.shape)
  stroke(pen, "#f0e4c8", 46.0)
  stroke(pen, shade(cover.tint, -14), 42.0)
  pen.line_cap = :butt
  stroke(pen, "#f0e4c8", 34.0, dashes: [5.0, 7.0])
  stroke(pen, "#e3b04b", 24.0)
  stroke(pen, shade(cover.tint, -8), 15.0)
  paint_weave(pen, cover.tint, low, high)
}

fn paint_weave(pen: Pen, tint: Tint, low: Point, high: Point) {
  pen.begin_path()
  for thread in -80..80 {
    at = 3.5 * F64(thread)
    add_line(pen, vec2(at, low.y), vec2(at, high.y))
    add_line(pen, vec2(low.x, at), vec2(high.x, at))
  }

  stroke(pen, shade(tint, -22, opacity: 0.13), 0.8)
}

fn paint_bark(pen: Pen, cover: Cover, low: Point, high: Point, edit rng: Rng) {
  for (width, length, count) in [(0.9, 14.0, 260), (2.4, 26.0, 45)] {
    pen.begin_path()
    for _ in 0..count {
      start = anywhere(low, high, edit rng)
      add_line(pen, start, start + vec2(length * (0.3 + rng.float()), rng.float() - 0.5))
    }

    stroke(pen, "rgb(48 36 28 / 0.55)", width)
  }

  // The strips are sewn together with spruce root.
  for strip in -2..=2 {
    x = 88.0 * F64(strip)
    line(pen, vec2(x, low.y), vec2(x + 4.0, high.y), "rgb(90 56 28 / 0.35)", 1.5)
    stroke(pen, "#9a6532", 3.5, dashes: [1.5, 8.0])
  }

  trace(pen, cover.shape)
  stroke(pen, "#b47f48", 8.0)
}
