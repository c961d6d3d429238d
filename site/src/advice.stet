// Whether the player has asked for hints, and the one that's on offer.
import ./game
import ./rules/hint { Hint }

pub var is_wanted = false
pub live hint: Hint? = if @is_wanted { hint.next(game.kit, game.settled) } else { none }

pub fn ask_or_dismiss() { @is_wanted = not @is_wanted }

task dismiss_at_a_new_camp {
  restart on game.camp

  @is_wanted = false
}
