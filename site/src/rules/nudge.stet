// The small moves that the keys make, and the search for a few presses of one that end every leak.
import ./cone { RunIndex }
import ./layout { Layout, Pose }
import ./shape { Shape }
import ./tent

// The help, the keyboard and Grandmother all go by this table. `cap` is what's written on the key.
pub table Key | cap: Str  | way: Str             | round: Int | depth: Int | turn: Int {
  left        | "Left"    | "round to the left"  | -15        | 0          | 0
  right       | "Right"   | "round to the right" | 15         | 0          | 0
  up          | "Up"      | "toward the peak"    | 0          | -6         | 0
  down        | "Down"    | "toward the hem"     | 0          | 6          | 0
  ease_left   | "Shift+Q" | "left"               | 0          | 0          | -3
  ease_right  | "Shift+E" | "right"              | 0          | 0          | 3
}

pub fn Key.is_turn(self) -> Bool { @turn != 0 }

pub type Presses = Int where 1 <= it <= 5

pub fn Key.pressed(self, pose: Pose, presses: Presses = 1) -> Pose {
  claim result.is_flipped == pose.is_flipped

  pose.shifted(@round * presses, @depth * presses).turned(@turn * presses)
}

pub data Nudge { cover: Int, key: Key, presses: Presses }

// Where it takes its cover.
pub fn Nudge.pose(self, layout: Layout) -> Pose? {
  @key.pressed(try layout.pose_of(@cover), @presses)
}

pub fn Nudge.made(self, layout: Layout) -> Layout {
  var after = copy layout
  if @pose(layout) is some(pose) { after.lay(@cover, pose) }
  after
}

// A nudge that makes a tent dry, with the fewest presses.
pub fn find(layout: Layout, shapes: [Shape]) -> Nudge? {
  require layout.fits(shapes.size)
  claim if result is some(found) { is_enough(found, layout, shapes) }
  claim every nudge: Nudge {
    if is_enough(nudge, layout, shapes) { result is some(found) and found.presses <= nudge.presses }
  }

  // Most nudges leave a run wet that was wet after some other, and one run is quick to try.
  var suspects = List<RunIndex>()
  nudges = fewest_first(layout)
  for at, nudge in nudges {
    invariant every tried in nudges[..at] { not is_enough(tried, layout, shapes) }

    after = nudge.made(layout)
    if suspects.any(index => tent.is_wet_on(after, shapes, index)) { continue }
    suspects.push(tent.first_wet_run(after, shapes) else return nudge)
  }

  none
}

fn fewest_first(layout: Layout) -> List<Nudge> {
  claim every nudge: Nudge { result.has(nudge) == layout.has(nudge.cover) }
  claim every later in 0..result.size {
    every earlier in 0..later { result[earlier].presses <= result[later].presses }
  }

  var nudges = List<Nudge>()
  for at, laid in layout.layers {
    invariant every nudge: Nudge {
      nudges.has(nudge) == any passed in layout.layers[..at] { passed.cover == nudge.cover }
    }

    nudges.append(nudges_of(laid.cover))
  }

  nudges.sorted_by(nudge => nudge.presses)
}

fn nudges_of(cover: Int) -> List<Nudge> {
  claim every nudge: Nudge { result.has(nudge) == (nudge.cover == cover) }

  var nudges = List<Nudge>()
  for key in Key.all {
    for presses in 1..=5 { nudges.push(Nudge { cover, key, presses }) }
  }

  nudges
}

pub spec fn is_enough(nudge: Nudge, layout: Layout, shapes: [Shape]) -> Bool {
  layout.has(nudge.cover) and tent.sheds_rain(nudge.made(layout), shapes)
}
