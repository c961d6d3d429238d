// The weather round the standing tent. Its origin is the tent's peak.
import browser
import random
import vectors { vec2 }
import ./standing_tent { height, peak, width }
import ./surface { Pen, glow }

pub fn draw_gloom(pen: Pen, seconds: F64) {
  pen.fill_style = "rgb(22 32 50 / {min(seconds, 1.0) * 0.42})"
  pen.fill_rect(-peak.x, -peak.y, width, height)
}

pub fn draw_rain(pen: Pen, seconds: F64) {
  var rng = random.new(1)
  pen.begin_path()
  for _ in 0..90 {
    speed = 330.0 + 200.0 * rng.float()
    fallen = (rng.float() * height + seconds * speed).floor_mod(height + 20.0)
    drop = vec2(rng.float() * (width + 50.0) - 0.15 * fallen, fallen) - peak
    surface.add_line(pen, drop, drop + vec2(0.15, -1.0) * (speed / 34.0))
  }

  surface.stroke(pen, "rgb(210 232 255 / {min(seconds * 2.0, 1.0) * 0.4})", 0.8)
}

// Once the tent is dry the fire is built up, and it lights the smoke from below.
pub fn draw_smoke(pen: Pen, seconds: F64) {
  glow(pen, vec2(0.0, 10.0), 46.0 + 3.0 * (seconds * 7.0).sin(), "255 176 70", 0.75)
  for puff in 0..14 {
    age = (seconds * 0.22 + F64(puff) / 14.0).floor_mod(1.0)
    drift = vec2(95.0 * age * age + 5.0 * (F64(puff) * 2.4).sin() * age, 4.0 - 78.0 * age)
    glow(pen, drift, 7.0 + 26.0 * age, "244 236 226", 0.6 * (1.0 - age))
  }
}

pub fn draw_firelight(pen: Pen) { glow(pen, vec2(0.0, 170.0), 230.0, "255 186 96", 0.5) }
