// The small moves that the keys make, and the search for a few presses of one that end every leak.
import ./cone { RunIndex }
import ./layout { Layout, Pose }
import ./shape { Shape }
import ./tent

pub table Key | round: Int | depth: Int | turn: Int {
  left        | -15        | 0          | 0
  right       | 15         | 0          | 0
  up          | 0          | -6         | 0
  down        | 0          | 6          | 0
  ease_left   | 0          | 0          | -3
  ease_right  | 0          | 0          | 3
}

pub type Presses = Int where 1 <= it <= 5

pub fn Key.pressed(self, pose: Pose, presses: Presses = 1) -> Pose {
  pose.shifted(@round * presses, @depth * presses).turned(@turn * presses)
}

pub data Nudge { cover: Int, key: Key, presses: Presses }

// Where it takes its cover.
pub fn Nudge.pose(self, layout: Layout) -> Pose? {
  @key.pressed(try layout.pose_of(@cover), @presses)
}

pub fn Nudge.made(self, layout: Layout) -> Layout {
  var after = copy layout
  if @pose(layout) is some(pose) { after.lay(@cover, pose) }
  after
}

// A nudge that makes a tent dry, with the fewest presses.
pub fn find(layout: Layout, shapes: [Shape]) -> Nudge? {
  // Most nudges leave a run wet that was wet after some other, and one run is quick to try.
  var suspects = List<RunIndex>()
  for presses in 1..=5 {
    for laid in layout.layers {
      for key in Key.all {
        nudge = Nudge { cover: laid.cover, key, presses }
        after = nudge.made(layout)
        if suspects.any(index => tent.is_wet_on(after, shapes, index)) { continue }
        suspects.push(tent.first_wet_run(after, shapes) else return nudge)
      }
    }
  }

  none
}
