// The covers that aren't on the tent yet.
import ../game
import ../pointer
import ./thumbnail { Thumbnail }

pub view Sledge() {
  <section class="sledge panel" aria-label="On the sledge" tabindex="-1">
    if game.on_sledge.is_empty() {
      <p>"The sledge is empty. To put a cover back, drag it off the tent."</p>
    }
    for at in game.on_sledge {
      cover = game.kit.covers[at]
      <button
        class="plain"
        class.lifted={game.held?.cover == at}
        aria-label="Lay {cover.name}"
        on.pointerdown={pointer.press_sledge(at, event)}
        on.pointermove={pointer.move(event)}
        on.pointerup={_ = pointer.release(event)}
        on.pointercancel={pointer.cancel(event)}
        on.touchend.prevent={pointer.lift_finger_from_sledge(at)}
        on.click={pointer.click_sledge(at, event)}
      >
        <Thumbnail key={game.camp} cover={cover}/>
        <small>{cover.name}</small>
      </button>
    }
  </section>
  <Carried/>
}

// A cover that's between the sledge and the tent hangs from the pointer.
view Carried() {
  if game.held is some(held) and not held.is_over_tent and pointer.dragged_to is some(at) {
    <div class="carried" style.left="{at.x}px" style.top="{at.y}px">
      <Thumbnail cover={game.kit.covers[held.cover]}/>
    </div>
  }
}
