// Turns a shower into the lines that are drawn for it.
import ./cone { RunIndex, Spot, Step, run_count, step_count }
import ./drip { Lap, Run, Water }
import ./shower { Shower }

// Water that's `under_seam` has slipped beneath an edge, but isn't on its way inside by that edge.
// Water that's `leaking` is.
pub type Course = outside | under_seam | leaking | bare

// The water on one run keeps to one course on the steps from `from` up to `to`.
pub data Trail { run: RunIndex, from: Int, to: Int, course: Course }

pub fn of(shower: Shower) -> List<Trail> {
  claim every trail in result { is_true_to(shower, trail) }

  // Each spot is on just one trail.
  claim every spot: Spot { is_passed(result, spot.run, spot.step) }
  claim are_in_order(result)

  var trails = List<Trail>()
  for run in 0..run_count {
    invariant every trail in trails { trail.run < run and is_true_to(shower, trail) }
    invariant every spot: Spot { spot.run >= run or is_passed(trails, spot.run, spot.step) }

    more = down_run(shower, run)
    prove every spot: Spot {
      if is_passed(trails, spot.run, spot.step) or is_passed(more, spot.run, spot.step) {
        is_passed(trails + more, spot.run, spot.step)
      }
    }

    trails.append(more)
  }

  trails
}

// The trail has the course of each of its steps, and can't be made longer at either end.
spec fn is_true_to(shower: Shower, trail: Trail) -> Bool {
  0 <= trail.from < trail.to <= step_count
    and (every step in trail.from..trail.to { course_at(shower, trail.run, step) == trail.course })
    and (trail.from == 0 or course_at(shower, trail.run, trail.from - 1) != trail.course)
    and (trail.to == step_count or course_at(shower, trail.run, trail.to) != trail.course)
}

pub spec fn course_at(shower: Shower, run: RunIndex, step: Step) -> Course {
  if gets_in_before(shower.tracks[run], step, step_count) { return :leaking }
  other_course(shower, run, step)
}

// The water at `step` has slipped under an edge, by which it gets inside before the step `end`.
spec fn gets_in_before(track: [Water], step: Step, end: Int) -> Bool {
  any wet in step..min(end, track.size) { track[wet] is :through_lap(lap) and lap.edge <= step }
}

spec fn other_course(shower: Shower, run: RunIndex, step: Step) -> Course {
  :on(layer) = shower.tracks[run][step] else return :bare
  if any over: Int { over > layer and shower.runs[run].has(over, step) } {
    :under_seam
  } else {
    :outside
  }
}

spec fn is_passed(trails: [Trail], run: Int, step: Int) -> Bool {
  any trail in trails { trail.run == run and trail.from <= step < trail.to }
}

spec fn are_in_order(trails: [Trail]) -> Bool {
  every at, later in trails {
    every earlier in trails[..at] {
      earlier.run < later.run or (earlier.run == later.run and earlier.to <= later.from)
    }
  }
}

fn down_run(shower: Shower, run: RunIndex) -> List<Trail> {
  claim every trail in result { trail.run == run and is_true_to(shower, trail) }
  claim every step in 0..step_count { is_passed(result, run, step) }
  claim are_in_order(result)

  found = courses(shower, run)
  var trails = List<Trail>(), from = 0
  for step, course in found {
    invariant 0 <= from <= step and if step == step_count { from == step }
    invariant from == 0 or from == step_count or found[from - 1] != found[from]
    invariant every passed in from..=step { passed == step_count or found[passed] == found[from] }
    invariant every trail in trails {
      trail.run == run and trail.to <= from and is_true_to(shower, trail)
    }

    invariant every passed in 0..from { is_passed(trails, run, passed) }

    if found.get(step + 1) != course {
      trails.push(Trail { run, from, to: step + 1, course })
      from = step + 1
    }
  }

  trails
}

pub fn courses(shower: Shower, index: RunIndex) -> List<Course> {
  claim result.size == step_count
  claim every step in 0..step_count { result[step] == course_at(shower, index, step) }

  run = shower.runs[index]
  track = shower.tracks[index]
  var found = List<Course>()
  for step, water in track {
    invariant found.size == step
    invariant every above in 0..step {
      found[above]
        == if gets_in_before(track, above, step) {
          :leaking
        } else {
          other_course(shower, index, above)
        }
    }

    match water {
      :on(layer) => found.push(if is_buried(run, layer, step) { :under_seam } else { :outside })
      :through_bare_spot => found.push(:bare)
      :through_lap(lap) => {
        found.truncate(lap.edge)
        found.grow_by(step + 1 - lap.edge, :leaking)
      }
    }
  }

  found
}

fn is_buried(run: Run, layer: Int, step: Int) -> Bool {
  claim result == any over: Int { over > layer and run.has(over, step) }

  prove every span in run.spans {
    if span.from <= step < span.to { run.has(span.layer, step) }
  }

  run.spans.any(span => span.layer > layer and span.from <= step < span.to)
}

// A dry tent shows no water getting in, and a wet one shows it at every spot where it does.
pub proof fn leaks_are_drawn(shower: Shower, trail: Trail) {
  require of(shower).has(trail)

  spec track = shower.tracks[trail.run]
  claim if shower.is_dry() { trail.course is :outside | :under_seam }
  claim every step in trail.from..trail.to {
    (trail.course == :bare) == shower.runs[trail.run].is_bare(step)
      and if track[step] is :through_lap(_) { trail.course == :leaking }
  }

  // The picture marks these two ends, as the edge that's at fault and the place where it gets in.
  claim if trail.course == :leaking {
    track[trail.to - 1] is :through_lap(lap) and lap.edge == trail.from
  }

  prove course_at(shower, trail.run, trail.from) == trail.course
  if trail.course == :leaking {
    prove every wet in trail.from..step_count {
      if track[wet] is :through_lap(lap) and lap.edge <= trail.from {
        lap.edge == trail.from and wet == trail.to - 1
      }
    } by {
      if track[wet] is :through_lap(lap) { a_lap_leaks_apart(shower, trail.run, wet, lap) }
    }
  }
}

// There's always a step of other water between two wrong laps, so their trails never merge.
proof fn a_lap_leaks_apart(shower: Shower, run: RunIndex, wet: Step, lap: Lap) {
  require shower.tracks[run][wet] == :through_lap(lap)
  claim 1 <= lap.edge <= wet and course_at(shower, run, lap.edge - 1) != :leaking
  claim every step in lap.edge..=wet { course_at(shower, run, step) == :leaking }
  claim wet + 1 == step_count or course_at(shower, run, wet + 1) != :leaking
}
