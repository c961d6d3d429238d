// Moves a known answer round the tent to where it best fits the covers that have been laid.
import ./cone { RunIndex, run_count, run_width }
import ./layout { Laid, Layout, Pose }

// What a cover that's missing adds to a misfit. One that's on the tent never adds more.
const missing = 1_000_000

// A cover that's about 30 pixels out counts as half missing.
const half_missing = 60

// Of equally good places it's the first, so on an empty tent the answer stays where it is.
pub fn best(answer: Layout, layout: Layout) -> Layout {
  var best_shift: RunIndex = 0, least = misfit(answer, 0, layout)
  for shift in 1..run_count {
    found = misfit(answer, shift, layout)
    if found < least {
      best_shift = shift
      least = found
    }
  }

  moved_round(answer, best_shift)
}

// It goes by whole runs, so that a dry tent is still dry.
fn moved_round(answer: Layout, shift: RunIndex) -> Layout {
  Layout.of(answer.layers.map(laid => Laid {
    ..laid,
    pose: laid.pose.shifted(shift * run_width, 0),
  }))
}

fn misfit(answer: Layout, shift: RunIndex, layout: Layout) -> Int {
  answer.layers.sum(laid => {
    strayed(laid.pose.shifted(shift * run_width, 0), layout.pose_of(laid.cover))
  })
}

// This levels off, so that a stray cover can't pull the answer away from those that agree.
fn strayed(wanted: Pose, found: Pose?) -> Int {
  pose = found else return missing
  turn = (pose.turn - wanted.turn).abs()

  // Each of these is roughly in half pixels.
  distance = cone.offset(wanted.bearing, pose.bearing).abs()
    + 2 * (pose.depth - wanted.depth).abs()
    + 5 * min(turn, 360 - turn)
  missing * distance / (distance + half_missing)
}
