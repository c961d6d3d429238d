// The tundra behind the standing tent, in the season of each camp. Its origin is the tent's peak.
import browser
import math { tau }
import random
import vectors { vec2 }
import ../rules/camp { Camp }
import ../rules/cone { Point, full_circle }
import ./standing_tent { height, peak, width }
import ./surface { Pen, add_line, disc, glow, stroke }

const horizon = 158.0

// A walk right round the tent passes this much scenery.
const panorama = 1100.0

data Season { sky: Text, haze: Text, far: Text, near: Text, ground: Text, plants: Text }

fn season(camp: Camp) -> Season {
  (sky, haze, far, near, ground, plants) = match camp {
    :calving => ("#6c9cc4", "#f2e4cf", "#dde6ee", "#8496a3", "#8b9366", "#e9eef0")
    :hurried => ("#585f9b", "#f7c08f", "#a684a0", "#66608a", "#66754a", "#f4e9d2")
    :river => ("#4f92b5", "#d5ebe6", "#8bb0b7", "#568783", "#628c4e", "#e08ab8")
    :rut => ("#6f8799", "#f3d7a4", "#a39aa0", "#8a6657", "#a35a2d", "#e8b63f")
    :first_snow => ("#75839a", "#e8d9dc", "#e6eaf1", "#a4afc0", "#cfd6de", "#7b6553")
    :polar_night => ("#070d26", "#1f4664", "#4b6890", "#314a70", "#6380a8", "#b5cbe6")
  }

  Season { sky, haze, far, near, ground, plants }
}

pub fn draw(pen: Pen, camp: Camp, facing: F64) {
  colors = season(camp)
  walked = facing / F64(full_circle) * panorama
  fill_between(pen, -peak.y, horizon, colors.sky, colors.haze)
  if camp == :polar_night { draw_night(pen, walked) } else { draw_sun(pen, walked) }
  draw_fells(pen, walked, 62.0, 3.0, colors.far)
  draw_fells(pen, walked, 26.0, 5.0, colors.near)
  fill_between(pen, horizon, height - peak.y, colors.near, colors.ground)
  draw_plants(pen, walked, colors.plants)
  draw_herd(pen, walked)
}

fn fill_between(pen: Pen, top: F64, bottom: F64, top_color: Str, bottom_color: Str) {
  blend = pen.create_linear_gradient(0, top, 0, bottom)
  blend.add_color_stop(0, top_color)
  blend.add_color_stop(if top < horizon { 0.85 } else { 0.3 }, bottom_color)
  pen.fill_style = blend
  pen.fill_rect(-peak.x, top, width, bottom - top)
}

// Where something in the distance is on the screen. It drifts the opposite way to the tent's front.
fn across(place: F64, walked: F64) -> F64 { (place + walked).floor_mod(panorama) - panorama / 2.0 }

// A gentle wave that comes back to where it began after a whole walk.
fn wave(x: F64, walked: F64, crests: F64) -> F64 { ((x - walked) / panorama * tau * crests).sin() }

fn draw_sun(pen: Pen, walked: F64) {
  sun = vec2(across(-125.0, walked), 52.0)
  glow(pen, sun, 110.0, "255 240 200", 0.6)
  disc(pen, sun, 12.0, "#fff8e0")
}

fn draw_night(pen: Pen, walked: F64) {
  var rng = random.new(6)
  for _ in 0..150 {
    star = vec2(across(rng.float() * panorama, walked), rng.float() * 190.0 - peak.y)
    disc(pen, star, 0.3 + 0.7 * rng.float(), "#dfe9ff")
  }

  for ray in -64..=64 {
    x = 3.0 * F64(ray)
    foot = 42.0 + 22.0 * wave(x, walked, 3.0) + 7.0 * wave(x, walked, 11.0)
    top = foot - 70.0 - 14.0 * wave(x, walked, 47.0)
    curtain = pen.create_linear_gradient(0, top, 0, foot)
    curtain.add_color_stop(0, "rgb(150 110 255 / 0)")
    curtain.add_color_stop(0.85, "rgb(90 255 175 / {0.36 + 0.12 * wave(x, walked, 19.0)})")
    curtain.add_color_stop(1, "rgb(90 255 175 / 0)")
    pen.fill_style = curtain
    pen.fill_rect(x, top, 3, foot - top)
  }
}

fn draw_fells(pen: Pen, walked: F64, rise: F64, crests: F64, color: Str) {
  pen.begin_path()
  pen.move_to(-peak.x, horizon + 1.0)
  for at in -38..=38 {
    x = 5.0 * F64(at)
    shape = 0.4 * wave(x, walked, crests) + 0.2 * wave(x, walked, 2.0 * crests + 1.0)
    pen.line_to(x, horizon - rise * (0.75 + shape) - 1.5 * wave(x, walked, 31.0))
  }

  pen.line_to(peak.x, horizon + 1.0)
  surface.fill(pen, color)
}

// Tufts grow in rings round the tent, so that they turn with it.
fn draw_plants(pen: Pen, walked: F64, color: Str) {
  var rng = random.new(3)
  pen.begin_path()
  for _ in 0..170 {
    (angle, distance) = ((rng.float() - walked / panorama) * tau, 140.0 + 150.0 * rng.float())
    root = vec2(angle.sin() * distance, 211.0 + angle.cos() * distance * 0.174)
    size = (root.y - horizon + 12.0) / 22.0
    for lean in [-0.7, 0.0, 0.7] { add_line(pen, root, root + vec2(lean, -1.0) * size) }
  }

  pen.global_alpha = 0.6
  stroke(pen, color, 0.9)
  pen.global_alpha = 1
}

fn draw_herd(pen: Pen, walked: F64) {
  var rng = random.new(11)
  for at in 0..15 {
    hooves: Point = vec2(
      across(panorama * (F64(at) + rng.float()) / 15.0, walked),
      horizon + 4.0 + 16.0 * rng.float(),
    )
    size = 0.4 + (hooves.y - horizon) / 50.0
    pen.save()
    pen.translate(hooves.x, hooves.y)
    pen.scale(if rng.chance(0.5) { size } else { -size }, size)
    draw_reindeer(pen)
    pen.restore()
  }
}

const reindeer_body =
  "M-13-19Q-4-22 6-21L12-27L16-28L22-24L21-22L16-22Q13-14 9-12L-9-11Q-14-13-13-19Z"

const reindeer_limbs = "M-10-13L-12-6L-11 0M-7-12L-7-6L-5 0M5-13L4 0M8-13L10-6L9 0M-13-19L-15-18"
const reindeer_antlers = "M14-28Q7-35 12-43M10-33L14-35M10-38L6-41M15-28Q19-31 20-34M17-30L21-30"

fn draw_reindeer(pen: Pen) {
  pen.fill_style = "#2f2a2c"
  pen.stroke_style = "#2f2a2c"
  pen.fill(Path2D(reindeer_body))
  pen.line_width = 2
  pen.stroke(Path2D(reindeer_limbs))
  pen.line_width = 1.2
  pen.stroke(Path2D(reindeer_antlers))
}
