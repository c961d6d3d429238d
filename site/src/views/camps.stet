import icons { Icon }
import ../game
import ../rules/camp { Camp }

// The year's camps, with a tick on each whose tent has been dry.
pub view Camps() {
  <nav aria-label="Camps">
    for at, stop in Camp.all key at {
      fewest = game.journey.fewest_covers(stop)
      label = if fewest is some(covers) {
        "{stop.title}, dry with {covers} covers"
      } else {
        "{stop.title}"
      }
      <button
        aria-label={label}
        aria-pressed={stop == game.camp}
        data-tip={label}
        on.click={game.go_to(stop)}
      >
        "{at + 1}"
        if fewest is not none { <span class="tick"><Icon name={icons.check}/></span> }
      </button>
    }
  </nav>
}
