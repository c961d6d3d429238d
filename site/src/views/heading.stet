import icons { Icon }
import ../advice
import ../game
import ../rules/camp { story }
import ../rules/hint { Hint }
import ../rules/nudge { Nudge }
import ./tools { HistoryTools }

// The camp's name and its story, which gives way to a hint.
pub view Heading() {
  <header>
    <h2 id="camp">{game.camp.title}</h2>
    <button aria-pressed={advice.is_wanted} on.click={advice.ask_or_dismiss()}>
      <Icon name={icons.lightbulb}/>
      "Hint"
    </button>
    <HistoryTools/>
    <div class="story" class.hint={advice.is_wanted}>
      <p id="story" aria-live="polite">
        if advice.hint is some(hint) { {words(hint)} } else { {story(game.camp)} }
      </p>
      if advice.hint is some(hint) and hint != :none_needed {
        <button class="link" on.click={game.follow(hint)}>"Do it for me"</button>
      }
    </div>
  </header>
}

fn words(hint: Hint) -> Text {
  match hint {
    :none_needed => "Grandmother nods. “That will keep the rain out.”"
    :place(laid) if hint.needs_flip(game.settled) =>
      "Grandmother points. “Flip {name(laid.cover)} back. It goes on the green line.”"
    :place(laid) => "Grandmother points. “{name(laid.cover)} goes on the green line.”"
    :nudge(small) => "Grandmother points. “{nudging(small)}”"
    :restack(cover, past, leaves_dry) => {
      outlook = if leaves_dry { "One move will do it." } else { "Only the order is wrong." }
      "Grandmother says, “{outlook} {passing(cover, past)}”"
    }
  }
}

fn passing(cover: Int, past: Int) -> Text {
  outermost = game.settled.layers.last_where(laid => laid.cover == cover or laid.cover == past)
  "{name(cover)} goes just {if outermost?.cover == cover { "under" } else { "over" }} {name(past)}."
}

fn nudging(small: Nudge) -> Text {
  Nudge { cover, key, presses } = small
  what = if key.is_turn() {
    "Turn {name(cover)} a little to the {key.way}"
  } else {
    "Move {name(cover)} {key.way}"
  }

  "{what}: {Int(presses).with_noun("press", "presses")} of {key.cap}."
}

fn name(cover: Int) -> Text { game.kit.covers[cover].name }
