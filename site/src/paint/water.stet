// The water of a shower, drawn over the board or over the standing tent.
import browser
import vectors { vec2 }
import ../rules/cone {
  Point, Spot, hem_depth, run_width, smoke_hole_depth, step_count, step_length,
}
import ../rules/trails { Course, Trail }
import ./surface { Pen, add_circle, add_line, fill, stroke }
import ./viewpoint { Viewpoint }

const rain = "#a9e0ff"
const seam = "#ffd23f"
const leak = "#ff4d43"

// Every run is tested and every leak is shaded, but drips on all of them would hide the covers.
const runs_between_drips = 6
const steps_per_second = 42.0

// `reach` is how many steps the first drips have come, and `boldness` scales the lines.
pub data Sight { seen_from: Viewpoint, reach: Int, seconds: F64, boldness: F64 }

fn Sight.place(self, run: Int, aside: F64, step: F64) -> Point {
  @seen_from.place((F64(run) + 0.5 + aside) * F64(run_width), smoke_hole_depth + step * step_length)
}

fn Sight.sees(self, run: cone.RunIndex) -> Bool { @seen_from.sees(F64(cone.run_bearing(run))) }

pub fn draw(pen: Pen, trails: [Trail], sight: Sight) {
  reached = trails
    .filter(trail => trail.from < sight.reach and sight.sees(trail.run))
    .map(trail => Trail { ..trail, to: min(trail.to, sight.reach) })
  shade(pen, reached, :bare, sight, "rgb(255 77 67 / 0.25)")
  hatch(pen, sight)
  shade(pen, reached, :leaking, sight, "rgb(16 52 130 / 0.55)")

  dripping = reached.filter(trail => trail.run % runs_between_drips == runs_between_drips / 2)
  draw_streaks(pen, dripping, sight)
  draw_drops(pen, dripping, sight)
  draw_wrong_laps(pen, reached.filter(trail => trail.course == :leaking), sight)
}

fn shade(pen: Pen, trails: [Trail], course: Course, sight: Sight, color: Str) {
  pen.begin_path()
  for trail in trails {
    if trail.course != course { continue }
    corners = [(-0.5, trail.from), (0.5, trail.from), (0.5, trail.to), (-0.5, trail.to)]
    surface.add_ring(pen, corners.map(((aside, step)) => sight.place(trail.run, aside, F64(step))))
  }

  fill(pen, color)
}

// Rules lines across what has just been shaded, so that a bare spot isn't taken for a red cover.
fn hatch(pen: Pen, sight: Sight) {
  pen.save()
  pen.clip()
  pen.begin_path()
  for at in -70..=35 {
    add_line(pen, vec2(12.0 * F64(at), 0.0), vec2(12.0 * F64(at) + hem_depth, hem_depth))
  }

  stroke(pen, "rgb(255 77 67 / 0.65)", 1.3 * sight.boldness.sqrt())
  pen.restore()
}

// A streak is solid where the water is outside, and dotted where it's beneath a cover.
fn draw_streaks(pen: Pen, trails: [Trail], sight: Sight) {
  trace(pen, trails.filter(trail => trail.course == :outside), sight)
  stroke(pen, "rgb(40 110 190 / 0.3)", 1.8 * sight.boldness)
  trace(pen, trails.filter(trail => trail.course is :under_seam | :leaking), sight)
  pen.line_dash_offset = -sight.seconds * 22.0
  stroke(pen, "rgb(20 20 30 / 0.4)", 3.4 * sight.boldness, dashes: [0.1, 7.0 * sight.boldness])
  stroke(pen, seam, 2.0 * sight.boldness, dashes: [0.1, 7.0 * sight.boldness])
  pen.line_dash_offset = 0
}

fn trace(pen: Pen, trails: [Trail], sight: Sight) {
  pen.begin_path()
  for trail in trails {
    add_line(
      pen,
      sight.place(trail.run, 0.0, F64(trail.from)),
      sight.place(trail.run, 0.0, F64(trail.to)),
    )
  }
}

// Two drops chase each other down each streak, and are out of sight when they aren't outside.
fn draw_drops(pen: Pen, trails: [Trail], sight: Sight) {
  pen.begin_path()
  for trail in trails {
    if trail.course != :outside { continue }
    for lead in [0, step_count / 2] {
      head_start = F64(trail.run * trail.run * 7 % 113 + lead)
      step = (head_start + sight.seconds * steps_per_second).floor_mod(F64(step_count))
      if F64(trail.from) <= step < F64(trail.to) {
        tail = max(step - 3.0, F64(trail.from))
        add_line(pen, sight.place(trail.run, 0.0, tail), sight.place(trail.run, 0.0, step))
      }
    }
  }

  stroke(pen, "rgb(20 70 140 / 0.7)", 4.4 * sight.boldness)
  stroke(pen, rain, 2.6 * sight.boldness)
}

// Marks the edge where the water slips under, and the place where it falls inside.
fn draw_wrong_laps(pen: Pen, trails: [Trail], sight: Sight) {
  pen.begin_path()
  for trail in trails {
    add_circle(pen, sight.place(trail.run, 0.0, F64(trail.from)), 0.1)
  }

  stroke(pen, seam, 4.5 * sight.boldness)

  pen.begin_path()
  for trail in trails {
    if trail.to < sight.reach or sight.reach == step_count {
      add_circle(pen, sight.place(trail.run, 0.0, F64(trail.to) - 0.5), 0.1)
    }
  }

  stroke(pen, leak, 5.5 * sight.boldness)
}

// `leak` is a position in the report, `spot` is where it gets in, and `middle` is where its number
// is.
data Badge { leak: Int, spot: Point, middle: Point }

fn Sight.badge_size(self) -> F64 { 13.0 * @boldness.sqrt() }

// A number stands off from its spot, so as not to hide it.
fn badges(markers: [Spot], sight: Sight) -> List<Badge> {
  var placed = List<Badge>()
  for at, spot in markers {
    if spot.step >= sight.reach or not sight.sees(spot.run) { continue }
    below = sight.place(spot.run, 0.0, F64(spot.step) + 5.0 + 4.0 / sight.boldness)
    middle = clear_of(placed.map(badge => badge.middle), below, 2.0 * sight.badge_size())
    placed.push(Badge { leak: at, spot: sight.place(spot.run, 0.0, F64(spot.step) + 0.5), middle })
  }

  placed
}

// Numbers the leaks as the report does.
pub fn draw_markers(pen: Pen, markers: [Spot], sight: Sight) {
  size = sight.badge_size()
  for badge in badges(markers, sight) {
    ripple = (sight.seconds * 0.9 + 0.37 * F64(badge.leak)).floor_mod(1.0)
    pen.begin_path()
    add_circle(pen, badge.spot, size * (0.3 + 1.2 * ripple))
    stroke(pen, "rgb(255 255 255 / {1.0 - ripple})", 1.5)

    surface.line(pen, badge.spot, badge.middle, "white", 1.5)
    surface.disc(pen, badge.middle, size, "#d92d24")
    stroke(pen, "white", 1.5)
    surface.label(pen, "{badge.leak + 1}", badge.middle, "white", size * 1.15)
  }
}

// The leak whose number is nearest to a point, if that's on it or within `reach` of its middle. Of
// two in one place, it's the one that's drawn on top.
pub fn leak_at(point: Point, reach: F64, markers: [Spot], sight: Sight) -> Int? {
  nearest =
    try badges(markers, sight).min_by(badge => ((badge.middle - point).length(), -badge.leak))
  if (nearest.middle - point).length() <= max(reach, sight.badge_size()) {
    nearest.leak
  } else {
    none
  }
}

// The first place at or round `wanted` that's at least `room` from all the others. In a crowd there
// may be none, and then it's `wanted`.
fn clear_of(others: [Point], wanted: Point, room: F64) -> Point {
  shifts = [(0.0, 0.0), (0.0, 1.1), (0.0, -1.1), (1.1, 0.0), (-1.1, 0.0), (0.0, -2.2)]
  shifts
      .map(((x, y)) => wanted + vec2(x, y) * room)
      .first_where(place => others.all(other => (other - place).length() >= room))
    else wanted
}

test "a number steps aside for one that's already there" {
  expect clear_of([vec2(50.0, 0.0)], vec2(0.0, 0.0), 10.0) == vec2(0.0, 0.0)
  expect clear_of([vec2(0.0, 4.0)], vec2(0.0, 0.0), 10.0) == vec2(0.0, -11.0)
}
