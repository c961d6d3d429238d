import browser
import icons { Icon }
import vectors { vec2 }
import ../game
import ../paint/landscape
import ../paint/sheet
import ../paint/sky
import ../paint/standing_tent { height, peak, width }
import ../paint/surface { Pen }
import ../rules/cone { Bearing }
import ../rules/press { Press }
import ../walk
import ../weather
import ./picture

// A press on the standing tent, and which side of the tent showed when it landed.
data Spin { press: Press, facing: Bearing }

// The standing tent, which the player can walk round by dragging it.
pub view Tent() {
  live canvas = picture.fitted(width, height, peak)
  var spin: Spin? = none

  task paint {
    restart on @canvas.pixels_across,
      game.camp,
      game.layout,
      walk.facing,
      weather.is_raining,
      weather.seconds,
      weather.is_won

    await @canvas.keep_painted(draw)
  }

  fn begin_drag(event: PointerEvent) {
    if event.button != 0 or @spin is not none { return }
    walk.walk_to.stop()
    press = Press(event.id, vec2(event.x, event.y), is_finger: event.touch)
    @spin = Spin { press, facing: walk.facing }
  }

  fn drag(event: PointerEvent) {
    if edit @spin is some(spin) and spin.press.pointer_id == event.id {
      spin.press.move_to(vec2(event.x, event.y), :standing_tent)
      if not spin.press.is_drag() { return }
      tenths = (spin.press.landed_at.x - event.x) * 900.0 / event.width
      walk.face(cone.wrap(spin.facing + tenths.round().to_int_clamped(-90_000, 90_000)))
    }
  }

  fn end_drag(event: PointerEvent) {
    if @spin?.press.pointer_id == event.id { @spin = none }
  }

  <div class="scene">
    <canvas
      id="tent"
      width={@canvas.pixels_across}
      height={@canvas.pixels_down}
      role="img"
      aria-label="The standing tent"
      on.mount={@canvas.fit(element)}
      on.pointerdown={begin_drag(event)}
      on.pointermove={drag(event)}
      on.pointerup={end_drag(event)}
      on.pointercancel={end_drag(event)}
    ></canvas>
    <button
      class="icon"
      aria-label="Walk round to the left"
      on.click={walk.walk_to(cone.wrap(walk.facing - 450))}
    >
      <Icon name={icons.chevron_left}/>
    </button>
    <button
      class="icon"
      aria-label="Walk round to the right"
      on.click={walk.walk_to(cone.wrap(walk.facing + 450))}
    >
      <Icon name={icons.chevron_right}/>
    </button>
  </div>
}

fn draw(pen: Pen) {
  facing = F64(walk.facing)
  sheet.update(game.kit.covers, game.layout)
  landscape.draw(pen, game.camp, facing)
  if weather.is_raining { sky.draw_gloom(pen, weather.seconds) }
  if weather.is_won { sky.draw_firelight(pen) }
  standing_tent.draw(pen, facing)
  if weather.is_won { sky.draw_smoke(pen, weather.seconds) }
  if weather.is_raining {
    picture.draw_water(pen, :standing(facing), boldness: 0.45)
    sky.draw_rain(pen, weather.seconds)
  }
}
