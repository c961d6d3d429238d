// Everything that a key or a toolbar button does. One table feeds both, so they can't disagree.
import widgets/shortcuts
import ./game
import ./rules/nudge { Key }
import ./weather

pub table Command | label: Str                 | keys: Str {
  turn_left       | "Turn left"                | "q"
  turn_right      | "Turn right"               | "e"
  ease_left       | "Turn left a little"       | "shift+q"
  ease_right      | "Turn right a little"      | "shift+e"
  flip            | "Flip"                     | "f"
  move_left       | "Move round to the left"   | "left"
  move_right      | "Move round to the right"  | "right"
  move_up         | "Move toward the peak"     | "up"
  move_down       | "Move toward the hem"      | "down"
  lift            | "Lift over"                | "w"
  tuck            | "Tuck under"               | "s"
  take_off        | "Take off"                 | "delete"
  put_down        | "Let go of the cover"      | "escape"
  shower          | "Start or stop the shower" | "r"
  undo            | "Undo"                     | "mod+z"
  redo            | "Redo"                     | "mod+shift+z"
  start_over      | "Start over"               | ""
}

pub fn Command.shortcut(self) -> shortcuts.Command<Command> {
  shortcuts.Command { id: self, label: @label, keys: @keys }
}

pub live available = Command.all.filter(command => is_available(command))

fn is_available(command: Command) -> Bool {
  layer = game.layout.layer_of(game.chosen?.cover else -1)
  match command {
    :turn_left | :turn_right | :ease_left | :ease_right | :put_down =>
      layer is not none or game.held is not none
    :shower => true
    _ if game.held is not none => false
    :flip | :move_left | :move_right | :move_up | :move_down | :take_off => layer is not none
    :lift => game.lifted_layer is not none
    :tuck => game.tucked_layer is not none
    :undo => game.history.can_undo()
    :redo => game.history.can_redo()
    :start_over => game.layout != game.kit.start
  }
}

pub fn run(command: Command) {
  match command {
    :turn_left => game.turn(-15)
    :turn_right => game.turn(15)
    :ease_left => game.turn(Key.ease_left.turn)
    :ease_right => game.turn(Key.ease_right.turn)
    :flip => game.flip()
    :move_left => game.nudge(:left)
    :move_right => game.nudge(:right)
    :move_up => game.nudge(:up)
    :move_down => game.nudge(:down)
    :lift => game.restack_chosen(game.lifted_layer)
    :tuck => game.restack_chosen(game.tucked_layer)
    :take_off => game.take_off()
    :put_down => if game.held is none { game.choose(none) } else { game.cancel_hold() }
    :shower => weather.start_or_stop()
    :undo => game.undo()
    :redo => game.redo()
    :start_over => game.start_over()
  }
}

var listener = shortcuts.Listener()

pub fn press(event: KeyEvent) {
  var offered = @available.map(command => command.shortcut())

  // A Mac's delete key is the one that other keyboards call Backspace.
  if @available.has(:take_off) {
    offered.push(shortcuts.Command { ..Command.take_off.shortcut(), keys: "backspace" })
  }

  command = @listener.press(event, offered) else return

  // A key that's held repeats, which would switch the shower on and off, or flip to and fro.
  if command is not :shower | :flip or not event.repeat { run(command) }
}
