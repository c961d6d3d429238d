// A cut through the tent down one run, from the smoke hole to the hem.
import ./cone { RunIndex, Spot, step_count }
import ./drip { Span }
import ./footprint { lies_on }
import ./layout { Layout }
import ./shape { Shape }
import ./shower { Shower }
import ./trails { Course }

// One cover, where the cut goes through it. A hole or a notch leaves it in several pieces.
pub data Strip { layer: Int, cover: Int, pieces: List<Span> }

pub fn Strip.has(self, step: Int) -> Bool { @pieces.any(piece => piece.from <= step < piece.to) }

fn Strip.is_on_tent(self) -> Bool {
  claim result == any step in 0..step_count { @has(step) }

  @pieces.any(piece => max(piece.from, 0) < step_count and @has(max(piece.from, 0)))
}

// The covers on a run, outermost first.
pub fn strips(shower: Shower, layout: Layout, run: RunIndex) -> List<Strip> {
  claim every strip in result {
    0 <= strip.layer < layout.layers.size and strip.cover == layout.layers[strip.layer].cover
  }

  claim every strip in result {
    (any step in 0..step_count { strip.has(step) })
      and every step in 0..step_count { strip.has(step) == shower.runs[run].has(strip.layer, step) }
  }

  claim every layer in 0..layout.layers.size {
    every step in 0..step_count {
      if shower.runs[run].has(layer, step) {
        any strip in result { strip.layer == layer }
      }
    }
  }

  claim every inner in 0..result.size {
    every outer in 0..inner { result[outer].layer > result[inner].layer }
  }

  var found = List<Strip>()
  for layer, laid in reverse layout.layers {
    pieces = shower.runs[run].spans.filter(span => span.layer == layer)
    strip = Strip { layer, cover: laid.cover, pieces }
    if strip.is_on_tent() { found.push(strip) }
  }

  found
}

// A cover is shown at just those steps of the line where it lies.
pub proof fn the_strips_are_the_covers(
  layout: Layout,
  shapes: [Shape],
  shower: Shower,
  spot: Spot,
) {
  require layout.fits(shapes.size) and shower.runs == footprint.runs(layout, shapes)
  claim every laid in layout.layers {
    lies_on(laid, shapes, spot.run, spot.step) == any strip in strips(shower, layout, spot.run) {
      strip.cover == laid.cover and strip.has(spot.step)
    }
  }
}

// The covers that lie over a spot, outermost first.
pub fn covers_over(shower: Shower, layout: Layout, spot: Spot) -> List<Int> {
  claim every layer, laid in layout.layers {
    result.has(laid.cover) == shower.runs[spot.run].has(layer, spot.step)
  }

  claim every cover in result { layout.has(cover) }
  claim every inner in 0..result.size {
    every outer in 0..inner { layout.is_under(result[inner], result[outer]) }
  }

  strips(shower, layout, spot.run).filter(strip => strip.has(spot.step)).map(strip => strip.cover)
}

// The water keeps to one layer and one course on the steps from `from` up to `to`. It has no layer
// where it gets inside.
pub data Stretch { from: Int, to: Int, layer: Int?, course: Course }

// The way that the water takes down a run.
pub fn stretches(shower: Shower, run: RunIndex) -> List<Stretch> {
  claim every stretch in result { is_true_to(shower, run, stretch) }
  claim follow_on(result, step_count)

  var found = List<Stretch>()
  for step, course in trails.courses(shower, run) {
    layer = shower.tracks[run][step].layer()
    if found.last() is some(last) and last.layer == layer and last.course == course {
      found[found.size - 1].to = step + 1
    } else {
      found.push(Stretch { from: step, to: step + 1, layer, course })
    }
  }

  found
}

spec fn is_true_to(shower: Shower, run: RunIndex, stretch: Stretch) -> Bool {
  0 <= stretch.from < stretch.to <= step_count and every step in stretch.from..stretch.to {
    stretch.layer == shower.tracks[run][step].layer()
      and stretch.course == trails.course_at(shower, run, step)
  }
}

// They go from the smoke hole to `end`, and each begins where the one before it stops.
spec fn follow_on(stretches: [Stretch], end: Int) -> Bool {
  (stretches.last()?.to else 0) == end and every at, stretch in stretches {
    stretch.from == if at == 0 { 0 } else { stretches[at - 1].to }
  }
}
