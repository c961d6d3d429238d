// The test shower. It goes on until it's stopped, and what it finds is worked out from the tent as
// it is now, so a leak can be mended in the rain and a report is never out of date.
import ./game
import ./rules/cone { step_count }
import ./rules/shower { Shower }
import ./rules/trails

const seconds_to_the_ground = 2.0

// A shower belongs to one sitting, so neither the next camp's tent nor another tab's is in it even
// for an instant.
var raining_in: Int? = none
pub live is_raining = @raining_in == game.sitting
pub var seconds = 0.0

// How many steps down the slope the first drips have got.
pub live reach = (@seconds / seconds_to_the_ground * F64(step_count)).to_int_clamped(0, step_count)
pub live has_reached_ground = @is_raining and @reach == step_count

// These take a while to work out, so they're only read while it's raining.
pub live shower = Shower(game.runs)
pub live trails = trails.of(@shower)
pub live markers = @shower.leaks.map(leak => leak.marker())

// A tent doesn't count as dry while someone is holding a cover in place.
pub live is_won = @has_reached_ground and game.held is none and @shower.is_dry()

pub fn start_or_stop() {
  @seconds = 0.0
  @raining_in = if @is_raining { none } else { game.sitting }
}

task fall {
  run while @is_raining

  if Window.matches_media("(prefers-reduced-motion: reduce)") {
    @seconds = seconds_to_the_ground
    return
  }

  start = await Window.next_frame()
  loop { @seconds = (await Window.next_frame() - start) / 1000.0 }
}

task record_win {
  run while @is_won
  restart on game.settled

  game.record_dry_tent()
}
