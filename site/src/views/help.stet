import icons { Icon }
import widgets/dialog
import widgets/shortcuts
import ../commands

pub view Help() {
  var is_open = false

  <button class="ghost" aria-label="How to play" on.click={@is_open = true}>
    <Icon name={icons.circle_question_mark}/>
    <span class="wide-only">"How to play"</span>
  </button>
  if @is_open {
    <dialog.Dialog class="help" aria-label="How to play" on.close={@is_open = false}>
      <h2 tabindex="-1" autofocus>"How to play"</h2>
      <p>
        "The fan is the tent, unrolled. Drag covers onto it, and turn them by the knob. "
        "Its two straight edges are joined, so a cover can lie across both. "
        "Only the smoke hole at the peak stays open. "
        "Flip (F) turns a cover over, so that its left and right change places."
      </p>
      <div class="laps">
        <Lap is_right={true}/>
        <Lap is_right={false}/>
      </div>
      <p>
        "Water runs straight down from the peak, and never climbs. "
        "At an upper edge that’s left outside, it slips underneath. "
        "It gets in when the cover that it’s on ends, with no other beneath to catch it."
      </p>
      <p>
        "To win, come through a test shower dry. You can mend leaks while it rains. "
        "Choose one, in the list or by its number on the board, to see into it from the side."
      </p>
      <details>
        <summary>"Keys"</summary>
        <shortcuts.Sheet commands={commands.all_shortcuts()}/>
      </details>
      <button class="primary" on.click={@is_open = false}>"Back to the tent"</button>
    </dialog.Dialog>
  }
}

// A cut through two covers on a pole, with the path that a drip takes.
view Lap(is_right: Bool) {
  <figure>
    <svg viewBox="0 0 200 124" aria-hidden="true">
      <path class="pole" d="M14 24L176 120"/>
      if is_right {
        <path class="lower" d="M76 52L182 115"/>
        <path class="upper" d="M18 18L58 41Q72 42 82 47L116 67"/>
        <path class="drip" d="M22 11L60 33Q74 34 85 39L122 61Q126 66 127 74L186 108"/>
        <circle class="shed" cx="190" cy="113" r="4.5"/>
      } else {
        <path class="upper" d="M18 18L104 69"/>
        <path class="lower" d="M78 38L124 66Q134 78 142 91L182 115"/>
        <path class="drip" d="M22 12L108 63Q113 68 112 78L112 104"/>
        <circle class="inside" cx="112" cy="111" r="4.5"/>
      }
    </svg>
    <figcaption>
      if is_right { "Upper over lower: it runs off." } else { "Lower over upper: it gets in." }
    </figcaption>
  </figure>
}
