// Which side of the standing tent the player is looking at.
import ./game
import ./rules/cone { Bearing, full_circle }

pub var facing: Bearing = 900

pub fn face(bearing: Bearing) {
  walk_to.stop()
  @facing = bearing
}

pub action walk_to(bearing: Bearing) {
  restart if running

  if Window.matches_media("(prefers-reduced-motion: reduce)") { @facing = bearing }
  var last_frame = await Window.next_frame()
  while @facing != bearing {
    now = await Window.next_frame()
    left = cone.offset(@facing, bearing)
    share = min((now - last_frame) / 160.0, 1.0)
    stride = (F64(left.abs()) * share).ceil().to_int_clamped(0, full_circle)
    @facing = cone.wrap(@facing + if left < 0 { -stride } else { stride })
    last_frame = now
  }
}

// The cover that's being worked on is kept in sight.
task follow_chosen_cover {
  restart on game.chosen

  if game.chosen is some(laid) and cone.offset(@facing, laid.pose.bearing).abs() > 200 {
    walk_to(laid.pose.bearing)
  }
}
