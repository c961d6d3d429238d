// The layer order, with the outermost cover at the top.
import extra/sortable { Sortable }
import ../game
import ./thumbnail { Thumbnail }

pub view Layers() {
  live covers = game.settled.layers.reversed().map(laid => laid.cover)

  <section class="layers panel">
    <h2>"Layers"</h2>
    if @covers.is_empty() {
      <p>"The poles are bare. Each cover that you lay goes on the outside."</p>
    } else {
      <p class="side">"Outside, in the rain"</p>
      <Sortable
        key={game.camp}
        items={@covers}
        id={cover => cover}
        name={cover => game.kit.covers[cover].name}
        label="Layers"
        on.move={game.restack(value.id, @covers.size - 1 - value.to.index)}
      >
        view row(cover) {
          <button
            class="plain"
            aria-pressed={game.chosen?.cover == cover}
            on.click={game.choose(cover)}
          >
            <Thumbnail cover={game.kit.covers[cover]}/>
            <span>
              <span class="name">{game.kit.covers[cover].name}</span>
              if game.settled.pose_of(cover)?.is_flipped == true {
                <small class="flipped">" flipped"</small>
              }
            </span>
          </button>
        }
      </Sortable>
      <p class="side">"Inside, on the poles"</p>
    }
  </section>
}
