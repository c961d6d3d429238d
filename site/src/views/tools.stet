import icons { Icon }
import ../commands { Command }
import ../game

// What can be done to the chosen cover.
pub view CoverTools() {
  <div class="tools" role="group" aria-label="The chosen cover">
    <p id="chosen">
      if game.chosen is some(laid) {
        <strong>{game.kit.covers[laid.cover].name}</strong>
        " turned {laid.pose.turn}°"
        if laid.pose.is_flipped { ", flipped" }
      } else {
        "Pick a cover to work on"
      }
    </p>
    <Tool command={:turn_left}><Icon name={icons.rotate_ccw}/></Tool>
    <Tool command={:turn_right}><Icon name={icons.rotate_cw}/></Tool>
    <Tool command={:flip}><Icon name={icons.flip_vertical_2}/></Tool>
    <Tool command={:lift} shows_label={true}><Icon name={icons.arrow_up_from_line}/></Tool>
    <Tool command={:tuck} shows_label={true}><Icon name={icons.arrow_down_to_line}/></Tool>
    <Tool command={:take_off}><Icon name={icons.x}/></Tool>
  </div>
}

pub view HistoryTools() {
  <div class="tools" role="group" aria-label="History">
    <Tool command={:undo}><Icon name={icons.undo_2}/></Tool>
    <Tool command={:redo}><Icon name={icons.redo_2}/></Tool>
    <Tool command={:start_over}><Icon name={icons.eraser}/></Tool>
  </div>
}

view Tool(command: Command, shows_label: Bool = false, children: view()) {
  <button
    class.icon={not shows_label}
    aria-label={command.label}
    data-tip={command.label}
    data-tip-keys={command.keys.replace("mod", "ctrl").upper_ascii()}
    disabled={not commands.available.has(command)}
    on.click={commands.run(command)}
  >
    children()
    if shows_label { {command.label} }
  </button>
}
