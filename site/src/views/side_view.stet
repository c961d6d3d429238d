// A cut through the leak that has been chosen. It has a row for each cover on its line, with the
// smoke hole on the left, and is measured in steps across and in rows down.
import icons { Icon }
import ../game
import ../inspection
import ../rules/cone { step_count }
import ../rules/section { Stretch, Strip }
import ../weather

pub view SideView() {
  if inspection.leak is some(at) {
    spot = weather.markers[at]
    strips = section.strips(weather.shower, game.layout, spot.run)
    <section id="side-view" class="panel" aria-labelledby="side-title">
      <h3 id="side-title">"Leak {at + 1}, from the side"</h3>
      <button class="ghost icon" aria-label="Close the side view" on.click={inspection.close()}>
        <Icon name={icons.x}/>
      </button>
      <p id="over-leak" aria-live="polite">
        if weather.shower.leaks[at].cause == :bare_spot {
          "No cover lies over this spot."
        } else {
          over = section.covers_over(weather.shower, game.layout, spot)
          "The water gets in beneath {listed(over.map(cover => game.kit.covers[cover].name))}."
        }
      </p>
      <figure>
        <ol aria-label="Covers on this line, outermost first">
          for strip in strips key strip.cover { <li>{game.kit.covers[strip.cover].name}</li> }
        </ol>
        <Cut strips={strips} way={section.stretches(weather.shower, spot.run)}/>
        <figcaption>
          <span>"smoke hole"</span>
          <span>"hem"</span>
        </figcaption>
        <div class="poles">
          <span class="number" style.left="{100.0 * (F64(spot.step) + 0.5) / F64(step_count)}%">
            "{at + 1}"
          </span>
        </div>
      </figure>
    </section>
  }
}

view Cut(strips: [Strip], way: [Stretch]) {
  floor = F64(strips.size) + 0.5

  <svg viewBox="0 0 {step_count} {floor}" preserveAspectRatio="none" aria-hidden="true">
    for row, strip in strips key strip.cover {
      tint = game.kit.covers[strip.cover].tint
      <g fill="hsl({tint.hue} {tint.saturation}% {tint.lightness}%)">
        for piece in strip.pieces key piece.from {
          <rect x={piece.from} y={F64(row) + 0.35} width={piece.to - piece.from} height="0.45"/>
        }
      </g>
    }
    for at, stretch in way key at {
      // The water comes from the stretch before, unless that got in and this is fresh rain.
      before = if at > 0 { level(strips, way[at - 1]) } else { none }
      if level(strips, stretch) is some(y) {
        <polyline
          class="water {stretch.course.name}"
          points="{stretch.from},{before else y} {stretch.from},{y} {stretch.to},{y}"
        />
      } else {
        if stretch.course == :bare {
          <rect
            class="bare"
            x={stretch.from}
            y="0"
            width={stretch.to - stretch.from}
            height={floor}
          />
        }
        x = F64(stretch.from) + 0.5
        top = before else 0.0
        <polyline class="water inside" points="{stretch.from},{top} {x},{top} {x},{floor}"/>
      }
    }
  </svg>
}

// Water runs just above the strip that carries it.
fn level(strips: [Strip], stretch: Stretch) -> F64? {
  F64(try strips.find_where(strip => strip.layer == stretch.layer)) + 0.2
}

fn listed(names: [Text]) -> Text {
  if names.size < 2 { return names.join("") }
  "{names[..names.size - 1].join(", ")} and {names[names.size - 1]}"
}
