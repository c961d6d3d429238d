// The button that starts a shower, and what the shower finds.
import icons { Icon }
import ../game
import ../inspection
import ../weather

pub view Report() {
  <div class="report">
    <div class="gauge">
      <p id="coverage">"{game.percent_covered}% covered"</p>
      <progress aria-labelledby="coverage" max="100" value={game.percent_covered}></progress>
    </div>
    <button class.primary={not weather.is_raining} on.click={weather.start_or_stop()}>
      if weather.is_raining {
        <Icon name={icons.sun}/>
        "Stop the shower"
      } else {
        <Icon name={icons.cloud_rain}/>
        "Test shower"
      }
    </button>
    <p id="verdict" class.dry={weather.is_won} role="status">{@verdict}</p>
    if weather.has_reached_ground and not weather.shower.is_dry() { <Leaks/> }
    if weather.is_won { <Welcome/> }
    if weather.is_raining { <Legend/> }
  </div>
}

live verdict = if not weather.is_raining {
  "Rain runs straight down from the peak. Each upper edge belongs under the cover above it."
} else if not weather.has_reached_ground {
  "Here it comes…"
} else if weather.shower.is_dry() {
  "Not a drop inside."
} else {
  "{weather.shower.leaks.size.with_noun("leak", "leaks")}. You can go on working in the rain."
}

view Welcome() {
  live used = game.settled.layers.size

  <div class="welcome">
    <p>
      "The herders put the kettle on. You used {@used} of {game.kit.covers.size} covers."
      if @used > game.kit.answer.layers.size { " It can be done with at least one to spare." }
    </p>
    if game.journey.next_stop() is some(next) {
      <button class="primary" on.click={game.go_to(next)}>
        "On to {next.title}"
        <Icon name={icons.arrow_right}/>
      </button>
    } else {
      <p>"You’ve kept them dry at every camp, the whole year round."</p>
    }
  </div>
}

view Leaks() {
  <ol class="leaks" aria-label="Leaks">
    for at, leak in weather.shower.leaks key at {
      <li>
        <button class="plain" aria-pressed={inspection.leak == at} on.click={inspection.open(at)}>
          <span class="number">"{at + 1}"</span>
          <span class="cause">
            match leak.cause {
              :bare_spot => "A bare spot lets the rain straight in."
              :wrong_lap(over, under) => {
                "Water slips under the upper edge of "
                <b>{name_at(over)}</b>
                ", and gets in where "
                <b>{name_at(under)}</b>
                " ends."
              }
            }
          </span>
        </button>
      </li>
    }
  </ol>
}

view Legend() {
  <ul class="legend">
    <li class="outside">"runs off"</li>
    <li class="under">"slips under"</li>
    <li class="inside">"gets inside"</li>
  </ul>
}

fn name_at(layer: Int) -> Text { game.kit.covers[game.layout.layers[layer].cover].name }
