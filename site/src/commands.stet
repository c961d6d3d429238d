// Everything that a key or a toolbar button does. One table feeds both, so they can't disagree.
// The keys that nudge a cover have no buttons, and are in rules/nudge.stet's table.
import widgets/shortcuts
import ./game
import ./rules/nudge { Key }
import ./weather

pub table Command | label: Str                 | keys: Str {
  turn_left       | "Turn left"                | "q"
  turn_right      | "Turn right"               | "e"
  flip            | "Flip"                     | "f"
  lift            | "Lift over"                | "w"
  tuck            | "Tuck under"               | "s"
  take_off        | "Take off"                 | "delete"
  put_down        | "Let go of the cover"      | "escape"
  shower          | "Start or stop the shower" | "r"
  undo            | "Undo"                     | "mod+z"
  redo            | "Redo"                     | "mod+shift+z"
  start_over      | "Start over"               | ""
}

// What a key is bound to.
pub type Binding = command(Command) | nudge(Key)

// Every key, in the order that the help lists them.
pub fn all_shortcuts() -> List<shortcuts.Command<Binding>> {
  Command.all.flat_map(command => {
    [command.shortcut()] + nudges_listed_after(command).map(nudge_shortcut)
  })
}

fn nudges_listed_after(command: Command) -> List<Key> {
  match command {
    :turn_right => Key.all.filter(key => key.is_turn())
    :flip => Key.all.filter(key => not key.is_turn())
    else => []
  }
}

fn Command.shortcut(self) -> shortcuts.Command<Binding> {
  shortcuts.Command { id: :command(self), label: @label, keys: @keys }
}

fn nudge_shortcut(key: Key) -> shortcuts.Command<Binding> {
  label = if key.is_turn() { "Turn {key.way} a little" } else { "Move {key.way}" }
  shortcuts.Command { id: :nudge(key), label, keys: key.cap.lower_ascii() }
}

pub live available = Command.all.filter(command => is_available(command))

fn is_available(command: Command) -> Bool {
  match command {
    :turn_left | :turn_right | :put_down => game.chosen is not none or game.held is not none
    :shower => true
    _ if game.held is not none => false
    :flip | :take_off => game.chosen is not none
    :lift => game.lifted_layer is not none
    :tuck => game.tucked_layer is not none
    :undo => game.history.can_undo()
    :redo => game.history.can_redo()
    :start_over => game.layout != game.kit.start
  }
}

// As with the large turns, the small ones work in the middle of a drag. The arrows don't.
fn can_nudge(key: Key) -> Bool {
  if game.held is none { game.chosen is not none } else { key.is_turn() }
}

pub fn run(command: Command) {
  match command {
    :turn_left => game.turn(-15)
    :turn_right => game.turn(15)
    :flip => game.flip()
    :lift => game.restack_chosen(game.lifted_layer)
    :tuck => game.restack_chosen(game.tucked_layer)
    :take_off => game.take_off()
    :put_down => if game.held is none { game.choose(none) } else { game.cancel_hold() }
    :shower => weather.start_or_stop()
    :undo => game.undo()
    :redo => game.redo()
    :start_over => game.start_over()
  }
}

var listener = shortcuts.Listener()

pub fn press(event: KeyEvent) {
  var offered = @available.map(command => command.shortcut())
  offered.append(Key.all.filter(can_nudge).map(nudge_shortcut))

  // A Mac's delete key is the one that other keyboards call Backspace.
  if @available.has(:take_off) {
    offered.push(shortcuts.Command { ..Command.take_off.shortcut(), keys: "backspace" })
  }

  binding = @listener.press(event, offered) else return
  match binding {
    :nudge(key) => game.nudge(key)

    // A key that's held repeats, which would switch the shower on and off, or flip to and fro.
    :command(:shower | :flip) if event.repeat => {}
    :command(command) => run(command)
  }
}
