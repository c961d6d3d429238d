// One press of a finger or a mouse. It's a tap until it has gone past its slack, and from then on
// it's a drag, however near it comes back.
import ./cone { Point }

// A browser rounds a finger's place, so a slip of just ten pixels can come as 10.00001.
const finger_slack = 10.001

// This is enough that choosing a cover with a mouse doesn't shift it.
const mouse_slack = 4.0

// What a drag would move. A finger always has the same slack, but a mouse's goes by this.
pub type Load = cover | standing_tent | nothing

// Its places are in pixels, and `dragged_to` is none while it's a tap.
pub type Press {
  pub readonly pointer_id: Int,
  pub readonly landed_at: Point,
  is_finger: Bool,
  pub readonly dragged_to: Point? = none,
}

pub fn Press.new(pointer_id: Int, landed_at: Point, is_finger: Bool) -> Press {
  Press { pointer_id, landed_at, is_finger }
}

pub fn Press.is_drag(self) -> Bool { @dragged_to is not none }

pub fn Press.move_to(edit self, at: Point, load: Load) {
  if @is_drag() or @is_past_slack(at, load) { @dragged_to = at }
}

fn Press.is_past_slack(self, at: Point, load: Load) -> Bool {
  distance = (at - @landed_at).length()
  match load {
    :cover if not @is_finger => distance >= mouse_slack
    :standing_tent if not @is_finger => true
    else => distance > finger_slack
  }
}
