import browser
import icons { Icon }
import ../game
import ../paint/landscape
import ../paint/sheet
import ../paint/sky
import ../paint/standing_tent { height, peak, width }
import ../paint/surface { Pen }
import ../rules/cone
import ../walk
import ../weather
import ./picture

// The standing tent, which the player can walk round by dragging it.
pub view Tent() {
  live canvas = picture.fitted(width, height, peak)
  var dragged_from: F64? = none

  task paint {
    restart on @canvas.pixels_across,
      game.camp,
      game.layout,
      walk.facing,
      weather.is_raining,
      weather.seconds,
      weather.is_won

    await next_draw()
    if @canvas.wiped() is some(pen) { draw(pen) }
  }

  fn drag(event: PointerEvent) {
    from = @dragged_from else return
    walk.step_round(((from - event.x) * 900.0 / event.width).round().to_int_clamped(-900, 900))
    @dragged_from = event.x
  }

  <div class="scene">
    <canvas
      id="tent"
      width={@canvas.pixels_across}
      height={@canvas.pixels_down}
      role="img"
      aria-label="The standing tent"
      on.mount={@canvas.watch(element)}
      on.pointerdown={if event.button == 0 { @dragged_from = event.x }}
      on.pointermove={drag(event)}
      on.pointerup={@dragged_from = none}
      on.pointercancel={@dragged_from = none}
    ></canvas>
    <button
      class="icon"
      aria-label="Walk round to the left"
      on.click={walk.walk_to(cone.wrap(walk.facing - 450))}
    >
      <Icon name={icons.chevron_left}/>
    </button>
    <button
      class="icon"
      aria-label="Walk round to the right"
      on.click={walk.walk_to(cone.wrap(walk.facing + 450))}
    >
      <Icon name={icons.chevron_right}/>
    </button>
  </div>
}

fn draw(pen: Pen) {
  facing = F64(walk.facing)
  sheet.update(game.kit.covers, game.layout)
  landscape.draw(pen, game.camp, facing)
  if weather.is_raining { sky.draw_gloom(pen, weather.seconds) }
  if weather.is_won { sky.draw_firelight(pen) }
  standing_tent.draw(pen, facing)
  if weather.is_won { sky.draw_smoke(pen, weather.seconds) }
  if weather.is_raining {
    picture.draw_water(pen, :standing(facing), boldness: 0.45)
    sky.draw_rain(pen, weather.seconds)
  }
}
