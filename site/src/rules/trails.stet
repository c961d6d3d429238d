// Turns a shower into the lines that are drawn for it.
import ./cone { RunIndex, run_count }
import ./drip { Run, Water }
import ./shower { Shower }

// Water that's `under_seam` has slipped beneath an edge, but isn't on its way inside by that edge.
// Water that's `leaking` is.
pub type Course = outside | under_seam | leaking | bare

// The water on one run keeps to one course on the steps from `from` up to `to`.
pub data Trail { run: RunIndex, from: Int, to: Int, course: Course }

pub fn of(shower: Shower) -> List<Trail> {
  var trails = List<Trail>()
  for run in 0..run_count {
    for step, course in courses(shower.runs[run], shower.tracks[run]) {
      if step > 0 and trails[trails.size - 1].course == course {
        trails[trails.size - 1].to += 1
      } else {
        trails.push(Trail { run, from: step, to: step + 1, course })
      }
    }
  }

  trails
}

fn courses(run: Run, track: [Water]) -> List<Course> {
  var found = List<Course>()
  for step, water in track {
    match water {
      :on(layer) => found.push(if is_buried(run, layer, step) { :under_seam } else { :outside })
      :through_bare_spot => found.push(:bare)
      :through_lap(lap) => {
        found.truncate(lap.edge)
        found.grow_by(step + 1 - lap.edge, :leaking)
      }
    }
  }

  found
}

fn is_buried(run: Run, layer: Int, step: Int) -> Bool {
  run.spans.any(span => span.layer > layer and span.from <= step < span.to)
}

test "a trail shows where water slips under, and whether it comes out or gets in" {
  spans = [(0, 0, 70), (2, 10, 20), (1, 50, 100)].map(((layer, from, to)) => drip.Span {
    layer,
    from,
    to,
  })

  trails = of(Shower(List.filled(run_count, Run { spans }))).filter(trail => trail.run == 7)
  expect trails.map(trail => (trail.from, trail.to, trail.course)) == [
    (0, 10, :outside), (10, 20, :under_seam), (20, 50, :outside), (50, 71, :leaking),
    (71, 100, :outside), (100, 120, :bare),
  ]
}
