// The leak that the player is looking into, which is followed as the tent changes.
import ./game
import ./paint/water
import ./rules/cone { Point }
import ./rules/fault { Fault }
import ./rules/tracked_leak { TrackedLeak }
import ./walk
import ./weather

var tracked: TrackedLeak? = none

// Its place in the shower's list of leaks.
pub live leak: Int? = if weather.is_raining and @tracked is some(tracked) {
  tracked.find(weather.shower.leaks, game.layout)
} else {
  none
}

// Opens a leak's side view, chooses the cover whose edge is at fault, and walks round to it.
pub action open(at: Int) {
  restart if running

  @tracked = TrackedLeak(weather.shower.leaks[at], game.layout)
  fault = Fault.of(weather.shower.leaks[at], game.layout)
  game.choose(if fault is :lap(over, _) { over } else { none })
  bearing = cone.run_bearing(weather.markers[at].run)

  // Choosing a cover starts a walk to its middle, which this has to come after.
  await next_draw()
  walk.walk_to(bearing)
  Window.scroll_into_view("side-view")
}

// Opens the leak whose number is within reach of a point on the board, if there is one.
pub fn open_near(point: Point, reach: F64, sight: water.Sight) {
  if weather.is_raining and water.leak_at(point, reach, weather.markers, sight) is some(at) {
    open(at)
  }
}

pub fn close() { @tracked = none }

// A cover that's only held over a leak hasn't mended it yet.
task follow {
  restart on game.layout, game.held is none, weather.is_raining

  if @leak is not none and edit @tracked is some(tracked) {
    tracked.follow(weather.shower.leaks, game.layout, game.held is not none)
  } else if game.held is none or not weather.is_raining {
    close()
  }
}
