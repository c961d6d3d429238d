// Moves a known answer round the tent to where it best fits the covers that have been laid.
import ./cone { RunIndex, run_count, run_width }
import ./layout { Laid, Layout, Pose }

// What a cover that's missing adds to a misfit. One that's on the tent never adds more.
const missing = 1_000_000

// A cover that's about 30 pixels out counts as half missing.
const half_missing = 60

// Every cut is nearly the same on both sides, so a flip alone puts a cover about ten pixels out.
const wrong_side_up = 20

pub fn best(answer: Layout, layout: Layout) -> Layout {
  moved_round(answer, best_shift(answer, layout))
}

// Of equally good shifts it's the first, so on an empty tent the answer stays where it is.
fn best_shift(answer: Layout, layout: Layout) -> RunIndex {
  claim every shift in 0..run_count {
    misfit(answer, result, layout) <= misfit(answer, shift, layout)
  }

  List.filled_by(run_count, shift => shift).min_by(shift => misfit(answer, shift, layout))
    else never
}

// How far a tent is from the answer, where that fits it best.
pub spec fn distance(answer: Layout, layout: Layout) -> Int {
  misfit(answer, best_shift(answer, layout), layout)
}

// Putting a cover in its place may change where the answer fits best, but the tent is always nearer
// to it than before. So that can't go on for ever.
pub proof fn placing_comes_nearer(answer: Layout, before: Layout, after: Layout, laid: Laid) {
  require best(answer, before).layers.has(laid) and before.pose_of(laid.cover) != laid.pose
  require after.pose_of(laid.cover) == laid.pose
  require every other: Int {
    other == laid.cover or after.pose_of(other) == before.pose_of(other)
  }

  claim 0 <= distance(answer, after) < distance(answer, before)

  spec shift = best_shift(answer, before)
  prove misfit(answer, shift, after) < misfit(answer, shift, before)
}

// It goes by whole runs, so that a dry tent is still dry.
fn moved_round(answer: Layout, shift: RunIndex) -> Layout {
  claim result.layers
    == answer.layers.map(laid => Laid { ..laid, pose: laid.pose.shifted(shift * run_width, 0) })

  Layout.of(answer.layers.map(laid => Laid {
    ..laid,
    pose: laid.pose.shifted(shift * run_width, 0),
  }))
}

fn misfit(answer: Layout, shift: RunIndex, layout: Layout) -> Int {
  answer.layers.sum(laid => {
    strayed(laid.pose.shifted(shift * run_width, 0), layout.pose_of(laid.cover))
  })
}

// This levels off, so that a stray cover can't pull the answer away from those that agree.
fn strayed(wanted: Pose, found: Pose?) -> Int {
  claim 0 <= result <= missing and (result == 0) == (found == wanted)

  pose = found else return missing
  turn = (pose.turn - wanted.turn).abs()

  // Each of these is roughly in half pixels.
  apart = cone.offset(wanted.bearing, pose.bearing).abs()
    + 2 * (pose.depth - wanted.depth).abs()
    + 5 * min(turn, 360 - turn)
    + (if pose.is_flipped == wanted.is_flipped { 0 } else { wrong_side_up })
  missing * apart / (apart + half_missing)
}
