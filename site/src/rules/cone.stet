// The tent is a cone that unrolls into a half disc. This file says how places on it are measured.
//
// On the unrolled cone the peak is the origin and y points down the screen. A depth is a distance
// from the peak, and a bearing says how far round the tent something is.
import math { pi }
import vectors { Vec2, vec2 }

pub type Point = Vec2<F64>

pub const smoke_hole_depth = 40.0
pub const hem_depth = 400.0

// Bearings count tenths of a degree from the half disc's left edge. Its right edge is the same
// line on the standing tent, so it has no bearing of its own.
pub const full_circle = 1800
pub const half_circle = 900
pub type Bearing = Int where 0 <= it < full_circle

// Rain is traced down this many straight runs from the peak, and each run is cut into steps.
pub const run_count = 360
pub const step_count = 120
pub const run_width = full_circle / run_count
pub const step_length = (hem_depth - smoke_hole_depth) / F64(step_count)

pub type RunIndex = Int where 0 <= it < run_count
pub type Step = Int where 0 <= it < step_count

// One step of one run.
pub data Spot { run: RunIndex, step: Step }

// Whatever goes off one edge of the half disc comes back on at the other.
pub fn wrap(tenths: Int) -> Bearing {
  claim (tenths - result) % full_circle == 0

  tenths.floor_mod(full_circle)
}

// The shortest way round from one bearing to another, which may be across the join.
pub fn offset(from: Bearing, to: Bearing) -> Int {
  claim -half_circle <= result < half_circle
  claim (from + result - to) % full_circle == 0

  wrap(to - from + half_circle) - half_circle
}

// The join is like any other line down the tent: two things are as far apart wherever it falls.
pub proof fn the_join_changes_nothing(from: Bearing, to: Bearing, shift: Bearing) {
  claim offset(wrap(from + shift), wrap(to + shift)) == offset(from, to)
}

pub fn run_bearing(run: RunIndex) -> Bearing { run * run_width + run_width / 2 }

// The depth of a step's middle, which is where the step is tested for cover.
pub fn step_depth(step: Int) -> F64 { smoke_hole_depth + (F64(step) + 0.5) * step_length }

// The first step whose middle is at this depth or below it, or `step_count` if there's none.
pub fn first_step_from(depth: F64) -> Int {
  ((depth - smoke_hole_depth) / step_length - 0.5).ceil().to_int_clamped(0, step_count)
}

// Two spots touch if they share a side. The first and last runs are side by side.
pub spec fn Spot.touches(self, other: Spot) -> Bool {
  (round, down) = ((other.run - @run).abs(), (other.step - @step).abs())
  (round == 0 and down == 1) or (down == 0 and (round == 1 or round == run_count - 1))
}

pub fn Spot.neighbors(self) -> List<Spot> {
  claim every other: Spot { result.has(other) == @touches(other) }

  var found: List<Spot> = [
    Spot { run: (@run + 1) % run_count, step: @step },
    Spot { run: (@run + run_count - 1) % run_count, step: @step },
  ]

  if @step > 0 { found.push(Spot { run: @run, step: @step - 1 }) }
  if @step < step_count - 1 { found.push(Spot { run: @run, step: @step + 1 }) }
  found
}

// Where a spot would be if it went so many runs round the tent.
pub spec fn Spot.moved(self, shift: RunIndex) -> Spot {
  Spot { ..self, run: (@run + shift) % run_count }
}

// Spots that touch still do when both are moved round the tent, wherever the join then falls.
pub proof fn touching_ignores_the_join(spot: Spot, other: Spot, shift: RunIndex) {
  claim spot.moved(shift).touches(other.moved(shift)) == spot.touches(other)
}

pub fn radians(tenths: F64) -> F64 { tenths * pi / F64(full_circle) }

// The direction that's this many tenths of a degree to the right of straight down.
pub fn heading(tenths: F64) -> Point { vec2(radians(tenths).sin(), radians(tenths).cos()) }

// The reverse of `heading`.
pub fn tenths_from_straight_down(point: Point) -> F64 {
  point.x.atan2(point.y) * F64(full_circle) / pi
}

// Where a place on the tent is on the half disc.
pub fn unrolled(bearing: F64, depth: F64) -> Point { heading(bearing - F64(half_circle)) * depth }

// The bearing of a point on the half disc. Beyond either edge, it carries on round the tent.
pub fn bearing_of(point: Point) -> Bearing {
  wrap(
    tenths_from_straight_down(point).round().to_int_clamped(-full_circle, full_circle) + half_circle
  )
}

// Averages directions on the standing tent, so the middle of what's on the join is there too. If
// they balance out, it's the front.
pub fn mean_bearing(bearings: [Bearing]) -> Bearing {
  var pull = vec2(0.0, 0.001)
  for bearing in bearings { pull += heading(2.0 * F64(bearing - half_circle)) }
  bearing_of(heading(tenths_from_straight_down(pull) / 2.0))
}

pub fn is_on_tent(point: Point) -> Bool {
  point.y >= 0.0 and smoke_hole_depth <= point.length() <= hem_depth
}
