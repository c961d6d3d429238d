import ./cone { run_count, step_count }
import ./drip { Run }

// How much of the tent's area is under some cover. It's rounded down, so one bare spot makes it 99.
pub fn percent_covered(runs: [Run]) -> Int {
  require runs.size == run_count
  claim 0 <= result <= 100
  claim (result == 100) == every run in runs {
    every step in 0..step_count { not run.is_bare(step) }
  }

  var covered = 0, bare = 0
  for run in runs {
    for step in 0..step_count {
      if run.is_bare(step) { bare += area(step) } else { covered += area(step) }
    }
  }

  if bare == 0 { 100 } else { covered * 100 / (covered + bare) }
}

// A step's area is in proportion to its depth, which this gives in halves.
fn area(step: cone.Step) -> Int { 83 + 6 * step }

test "a step's area goes by its depth" (step: cone.Step) {
  expect F64(area(step)) == 2.0 * cone.step_depth(step)
}

test "coverage goes by area, and isn't rounded up to 100" {
  whole = Run { spans: [drip.Span { layer: 0, from: 0, to: 120 }] }
  nicked = Run { spans: [drip.Span { layer: 0, from: 1, to: 120 }] }
  upper_half = Run { spans: [drip.Span { layer: 0, from: 0, to: 60 }] }
  expect percent_covered(List.filled(360, Run { spans: [] })) == 0
  expect percent_covered(List.filled(360, whole)) == 100
  expect percent_covered(List.filled(359, whole) + [nicked]) == 99

  // That's (220² - 40²) / (400² - 40²).
  expect percent_covered(List.filled(360, upper_half)) == 29
}
