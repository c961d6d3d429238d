// The covers that aren't on the tent yet.
import ../game
import ../pointer
import ./thumbnail { Thumbnail }

pub view Sledge() {
  // The cover whose touchend counts. A finger that's turned away sends one too, and then none does.
  var awaiting_touchend: Int? = none

  fn press(cover: Int, event: PointerEvent) {
    @awaiting_touchend = if pointer.press_sledge(cover, event) { cover } else { none }
  }

  // A tap doesn't wait for a click, since some browsers send none after less than a finger's slack.
  fn lift_finger(cover: Int) {
    if @awaiting_touchend == cover and not pointer.latest_is_drag { game.bring_from_sledge(cover) }
  }

  // A click lays a cover, unless it's only the end of a drag that came back to the sledge.
  fn click(cover: Int, event: PointerEvent) {
    is_by_key = event.click_count == 0
    if is_by_key or not pointer.latest_is_drag { game.bring_from_sledge(cover) }
  }

  <section class="sledge panel" aria-label="On the sledge" tabindex="-1">
    if game.on_sledge.is_empty() {
      <p>"The sledge is empty. To put a cover back, drag it off the tent."</p>
    }
    for at in game.on_sledge {
      cover = game.kit.covers[at]
      <button
        class="plain"
        class.lifted={game.held?.cover == at}
        aria-label="Lay {cover.name}"
        on.pointerdown={press(at, event)}
        on.pointermove={pointer.move(event)}
        on.pointerup={_ = pointer.release(event)}
        on.pointercancel={pointer.cancel(event)}
        on.touchend.prevent={lift_finger(at)}
        on.click={click(at, event)}
      >
        <Thumbnail key={game.camp} cover={cover}/>
        <small>{cover.name}</small>
      </button>
    }
  </section>
  <Carried/>
}

// A cover that's between the sledge and the tent hangs from the pointer.
view Carried() {
  if game.held is some(held) and not held.is_over_tent and pointer.dragged_to is some(at) {
    <div class="carried" style.left="{at.x}px" style.top="{at.y}px">
      <Thumbnail cover={game.kit.covers[held.cover]}/>
    </div>
  }
}
