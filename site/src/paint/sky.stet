// The weather round the standing tent. Its origin is the tent's peak.
import browser
import random
import vectors { vec2 }
import ./standing_tent { height, peak, width }
import ./surface { Pen }

pub fn draw_gloom(pen: Pen, seconds: F64) {
  pen.fill_style = "rgb(22 32 50 / {min(seconds, 1.0) * 0.42})"
  pen.fill_rect(-peak.x, -peak.y, width, height)
}

pub fn draw_rain(pen: Pen, seconds: F64) {
  var rng = random.new(1)
  pen.begin_path()
  for _ in 0..90 {
    speed = 330.0 + 200.0 * rng.float()
    fallen = (rng.float() * height + seconds * speed).floor_mod(height + 20.0)
    drop = vec2(rng.float() * (width + 50.0) - 0.15 * fallen, fallen) - peak
    surface.add_line(pen, drop, drop + vec2(0.15, -1.0) * (speed / 34.0))
  }

  surface.stroke(pen, "rgb(210 232 255 / {min(seconds * 2.0, 1.0) * 0.4})", 0.8)
}
