// The camp that's being played, how its tent is covered, and what the player has hold of.
import ./rules/camp { Camp }
import ./rules/cone { Point }
import ./rules/coverage
import ./rules/hand { Hand, first_pose }
import ./rules/layout { Layout }

pub var camp = Camp.calving
pub live kit = @camp.kit()

// `settled` leaves out a drag that's still going on, and `layout` is what the player sees.
pub var settled: Layout = Camp.calving.kit().start
pub var held: Hand? = none
pub live layout = if @held is some(held) { held.let_go(@settled) } else { @settled }

var chosen_cover: Int? = none

// The cover that the tools work on, with its pose. It's always one that's on the tent.
pub live chosen = @layout.layers.first_where(laid => laid.cover == @chosen_cover)

pub live on_sledge = List.filled_by(@kit.covers.size, at => at).filter(at => not @settled.has(at))
pub live runs = @kit.runs(@layout)
pub live percent_covered = coverage.percent_covered(@runs)

pub fn go_to(next: Camp) {
  @held = none
  @chosen_cover = none
  @camp = next
  @settled = @kit.start
}

pub fn choose(cover: Int?) {
  if @held is none { @chosen_cover = cover }
}

pub fn take_hold(hand: Hand) {
  @chosen_cover = hand.cover
  @held = hand
}

pub fn move_hand(point: Point) {
  if edit @held is some(hand) { hand.follow(point) }
}

pub fn let_go() {
  after = copy @layout
  @held = none
  change(it => it = after)
}

pub fn cancel_hold() { @held = none }

pub fn bring_from_sledge(cover: Int) {
  pose = first_pose(@kit.covers[cover].askew)
  choose(cover)
  change(it => it.lay(cover, pose))
}

// Every change to the tent comes through here. None is made in the middle of a drag.
fn change(make_change: fn(edit Layout)) {
  if @held is none { make_change(edit @settled) }
}
