// A cover that the player has hold of. Nothing changes for good until it's let go.
import vectors { vec2 }
import ./cone { Point, hem_depth }
import ./footprint
import ./layout { Layout, Pose }
import ./shape { Shape }

// A cover that's dragged this far past the hem is on its way back to the sledge.
const letting_go_depth = hem_depth + 48.0
const knob_distance = 50.0

// `grip` is the point of the cover that follows the pointer, and `lead` is how many degrees the
// knob keeps ahead of it.
type Hold = sliding(grip: Point) | turning(lead: Int)

// The pose and the hold have to agree, so only this file changes them.
pub type Hand {
  pub readonly cover: Int,
  pub readonly pose: Pose,
  hold: Hold,
  pub readonly is_over_tent: Bool = true,
}

// The chosen cover has a handle at its middle, so that it can be moved even if it's buried, and a
// knob to turn it by.
pub fn middle(pose: Pose) -> Point { footprint.unrolled(pose, vec2(0.0, 0.0)) }
pub fn knob(pose: Pose) -> Point { footprint.unrolled(pose, vec2(0.0, -knob_distance)) }

// The turn at which a cover's knob would point at this point.
fn turn_toward(pose: Pose, point: Point) -> Int {
  (from, to) = (knob(Pose { ..pose, turn: 0 }) - middle(pose), point - middle(pose))
  from.cross(to).atan2(from.dot(to)).to_degrees().round().to_int_clamped(-180, 180)
}

// Where a cover goes when it first comes off the sledge.
pub fn first_pose(askew: Int) -> Pose {
  claim not result.is_flipped

  Pose { bearing: 900, depth: 230, turn: 0 }.turned(askew)
}

pub fn Hand.from_sledge(cover: Int, askew: Int) -> Hand {
  claim not result.pose.is_flipped

  Hand { cover, pose: first_pose(askew), hold: :sliding(vec2(0.0, 0.0)), is_over_tent: false }
}

// Takes a cover by whichever of its handles is within `reach` of a point.
pub fn Hand.on_handle(layout: Layout, cover: Int, point: Point, reach: F64) -> Hand? {
  claim if result is some(hand) { hand.cover == cover and hand.is_at_rest(layout) }

  pose = try layout.pose_of(cover)
  (to_knob, to_middle) = ((point - knob(pose)).length(), (point - middle(pose)).length())
  if min(to_knob, to_middle) > reach { return none }
  if to_knob < to_middle {
    return Hand { cover, pose, hold: :turning(pose.turn - turn_toward(pose, point)) }
  }

  Hand { cover, pose, hold: :sliding(footprint.grip_at(pose, point)) }
}

// Takes the cover that shows at a point.
pub fn Hand.on_cover(layout: Layout, shapes: [Shape], point: Point) -> Hand? {
  claim if result is some(hand) { hand.is_at_rest(layout) }

  if not cone.is_on_tent(point) { return none }
  cover = try footprint.cover_at(layout, shapes, point)
  pose = try layout.pose_of(cover)
  Hand { cover, pose, hold: :sliding(footprint.grip_at(pose, point)) }
}

// Taking hold of a cover doesn't shift it.
spec fn Hand.is_at_rest(self, layout: Layout) -> Bool { @let_go(layout) == layout }

pub fn Hand.follow(edit self, point: Point) {
  claim @cover == old @cover and @pose.is_flipped == old @pose.is_flipped

  // Sliding a cover doesn't turn it, and turning one doesn't slide it.
  claim match old @hold {
    :sliding(_) => @pose.turn == old @pose.turn
    :turning(_) =>
      @pose == Pose { ..old @pose, turn: @pose.turn } and @is_over_tent == old @is_over_tent
  }

  match copy @hold {
    :sliding(grip) => {
      @pose = footprint.dragged(@pose, grip, point)
      @is_over_tent = point.length() <= letting_go_depth
    }
    :turning(lead) => @pose = @pose.turned(turn_toward(@pose, point) + lead - @pose.turn)
  }
}

// Turns the cover about its middle, and holds it by whatever is then under the pointer.
pub fn Hand.turn(edit self, degrees: Int) {
  claim @cover == old @cover and @is_over_tent == old @is_over_tent
  claim @pose == (old @pose).turned(degrees)

  @pose = @pose.turned(degrees)

  // A grip is a point of the cover's own shape, which a flipped cover shows in a mirror.
  back = if @pose.is_flipped { F64(degrees) } else { -F64(degrees) }
  @hold = match @hold {
    :sliding(grip) => :sliding(footprint.rotated(grip, back))
    :turning(lead) => :turning(lead + degrees)
  }
}

// How the tent would be if the cover were let go now.
pub fn Hand.let_go(self, take layout: Layout) -> Layout {
  claim result.pose_of(@cover) == (if @is_over_tent { some(@pose) } else { none })

  // A cover keeps its layer, and one from the sledge goes on the outside.
  claim if @is_over_tent {
    result.layer_of(@cover) == some(layout.layer_of(@cover) else layout.layers.size)
  }

  // The other covers stay where they were, and in the same order.
  claim result.layers.filter(laid => laid.cover != @cover)
    == layout.layers.filter(laid => laid.cover != @cover)

  var after = layout
  if @is_over_tent { after.lay(@cover, @pose) } else { after.take_off(@cover) }
  after
}
