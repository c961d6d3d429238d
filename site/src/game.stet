// The camp that's being played, how its tent is covered, and what the player has hold of.
import storage
import extra/undo { History }
import ./rules/camp { Camp }
import ./rules/cone { Point }
import ./rules/coverage
import ./rules/hand { Hand, first_pose }
import ./rules/hint { Hint }
import ./rules/journey { Journey }
import ./rules/layout { Layout }
import ./rules/nudge { Key }
import ./rules/overlap

live saved = storage.slot("herders-tent", Journey {}, on.outside_change: begin_sitting())
pub live journey = @saved.value
pub live camp = @journey.camp
pub live kit = @camp.kit()

// `settled` leaves out a drag that's still going on, and `layout` is what the player sees.
pub live settled = @journey.layout(@camp)
pub var held: Hand? = none
pub live layout = if @held is some(held) { held.let_go(@settled) } else { @settled }

// This goes up when the herders move camp, or when another tab changes the journey.
pub var sitting = 0

pub var history = History<Layout>.new()
var chosen_cover: Int? = none

// The cover that the tools work on, with its pose. It's always one that's on the tent.
pub live chosen = @layout.layers.first_where(laid => laid.cover == @chosen_cover)
live chosen_layer = @layout.layers.find_where(laid => laid.cover == @chosen_cover)

pub live on_sledge = List.filled_by(@kit.covers.size, at => at).filter(at => not @settled.has(at))
pub live runs = @kit.runs(@layout)
pub live percent_covered = coverage.percent_covered(@runs)

// The layers that Lift over and Tuck under would take the chosen cover to.
pub live lifted_layer = if @chosen_layer is some(at) {
  overlap.next_outside(@runs, at, @layout.layers.size)
} else {
  none
}

pub live tucked_layer = if @chosen_layer is some(at) {
  overlap.next_inside(@runs, at)
} else {
  none
}

pub fn go_to(next: Camp) {
  if next == @camp { return }
  begin_sitting()
  @saved.change(it => it.camp = next)
}

// Undo mustn't reach into another camp, or take back what was done in another tab.
fn begin_sitting() {
  @sitting += 1
  @held = none
  @chosen_cover = none
  @history.clear()
}

pub fn record_dry_tent() {
  (here, covers_used) = (@camp, @settled.layers.size)
  @saved.change(it => it.record_win(here, covers_used))
}

pub fn choose(cover: Int?) {
  if @held is none { @chosen_cover = cover }
}

pub fn take_hold(hand: Hand) {
  @chosen_cover = hand.cover
  @held = hand
}

pub fn move_hand(point: Point) {
  if edit @held is some(hand) { hand.follow(point) }
}

pub fn let_go() {
  after = copy @layout
  @held = none
  change(it => it = after)
}

pub fn cancel_hold() { @held = none }

pub fn bring_from_sledge(cover: Int) {
  pose = first_pose(@kit.covers[cover].askew)
  choose(cover)
  change(it => it.lay(cover, pose))
}

// Turns the chosen cover, even in the middle of a drag.
pub fn turn(degrees: Int) {
  if edit @held is some(hand) {
    hand.turn(degrees)
  } else if copy @chosen is some(laid) {
    change(it => it.lay(laid.cover, laid.pose.turned(degrees)))
  }
}

pub fn flip() {
  laid = copy @chosen else return
  change(it => it.flip(laid.cover))
}

// A cover that's held can be turned, but only the pointer moves it.
pub fn nudge(key: Key) {
  if edit @held is some(hand) {
    hand.turn(key.turn)
  } else if copy @chosen is some(laid) {
    change(it => it.lay(laid.cover, key.pressed(laid.pose)))
  }
}

pub fn take_off() {
  laid = copy @chosen else return
  change(it => it.take_off(laid.cover))
}

pub fn restack(cover: Int, layer: Int) {
  choose(cover)
  change(it => it.restack(cover, layer))
}

pub fn restack_chosen(wanted: Int?) {
  if @chosen?.cover is some(cover) and wanted is some(layer) { restack(cover, layer) }
}

pub fn follow(hint: Hint) {
  match hint {
    :nudge(small) => choose(small.cover)
    :place(laid) => choose(laid.cover)
    :restack(cover, _, _) => choose(cover)
    :none_needed => return
  }

  change(it => hint.follow(edit it))
}

pub fn start_over() {
  start = copy @kit.start
  change(it => it = start)
}

pub fn undo() { save(it => _ = @history.undo(edit it)) }
pub fn redo() { save(it => _ = @history.redo(edit it)) }

// Makes a change as one step that can be undone.
fn change(make_change: fn(edit Layout)) { save(it => @history.change(edit it, make_change)) }

// Every change to the tent comes through here. None is made in the middle of a drag.
fn save(make_change: fn(edit Layout)) {
  if @held is not none { return }
  var changed = copy @settled
  make_change(edit changed)
  (here, was) = (@camp, copy @settled)
  if changed != was { @saved.change(it => it.keep(here, was, changed)) }
}
