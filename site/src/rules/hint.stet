// Grandmother's advice. She starts from the player's tent, and only turns to the camp's known
// answer when neither a new order nor a nudge would make it dry.
import ./camp { Kit }
import ./fit
import ./footprint
import ./layout { Laid, Layout, Pose }
import ./nudge { Nudge }
import ./order
import ./tent

// In a `restack`, `cover` goes just over or under the cover `past`, whichever side it isn't on now.
// One that doesn't leave the tent dry is a step toward an order that does.
pub type Hint =
  | none_needed
  | restack(cover: Int, past: Int, leaves_dry: Bool)
  | nudge(Nudge)
  | place(Laid)

// She only fusses over a cover that's nearly right once everything else has been mended.
const near_enough = 18.0

pub fn next(kit: Kit, layout: Layout) -> Hint {
  claim is_right(result, kit, layout)

  find(kit, layout) else panic("every camp's answer is dry")
}

// Grandmother always has something to say, so long as her answer is dry where she has put it.
fn find(kit: Kit, layout: Layout) -> Hint? {
  claim if tent.sheds_rain(fit.best(kit.answer, layout), kit.shapes()) { result is not none }
  claim if result is some(hint) { is_right(hint, kit, layout) }

  if tent.is_dry(layout, kit.shapes()) { return Hint.none_needed }
  misordered(kit, layout) else nudged(kit, layout) else toward_answer(kit, layout)
}

// What has to be true of a tent for her to give it a hint.
spec fn is_right(hint: Hint, kit: Kit, layout: Layout) -> Bool {
  shapes = kit.shapes()
  (hint == :none_needed) == tent.sheds_rain(layout, shapes) and match hint {
    :none_needed => true
    :restack(cover, past, leaves_dry) => (layout.is_under(cover, past)
        or layout.is_under(past, cover))
      and leaves_dry == tent.sheds_rain(hint.followed(layout), shapes)
    :nudge(small) => not tent.has_dry_order(layout, shapes)
      and nudge.is_enough(small, layout, shapes)
      and every other: Nudge {
        if nudge.is_enough(other, layout, shapes) { small.presses <= other.presses }
      }
    :place(laid) => not tent.has_dry_order(layout, shapes)
      and (every other: Nudge { not nudge.is_enough(other, layout, shapes) })
      and fit.best(kit.answer, layout).layers.has(laid)
      and layout.pose_of(laid.cover) != laid.pose
  }
}

// If some order of the covers is dry as they lie, she never slides, turns, flips, adds or removes
// one.
pub proof fn good_covers_are_left_alone(kit: Kit, layout: Layout, dry: Layout, hint: Hint) {
  require is_right(hint, kit, layout)
  require tent.is_drawn_from(dry, layout) and tent.sheds_rain(dry, kit.shapes())
  claim every cover: Int {
    hint.followed(layout).pose_of(cover) == layout.pose_of(cover)
  }
}

// She can't go on pointing at places for ever, though her answer may move round as the tent
// changes.
pub proof fn pointing_comes_to_an_end(kit: Kit, layout: Layout, laid: Laid) {
  require is_right(:place(laid), kit, layout)
  claim 0
    <= fit.distance(kit.answer, Hint.place(laid).followed(layout))
    < fit.distance(kit.answer, layout)

  fit.placing_comes_nearer(kit.answer, layout, Hint.place(laid).followed(layout), laid)
}

pub fn Hint.follow(self, edit layout: Layout) {
  claim match self {
    :none_needed => layout == old layout
    :nudge(small) => layout == small.made(old layout)
    :place(laid) => layout.pose_of(laid.cover) == laid.pose
    :restack(cover, past, _) => not (old layout).has(cover)
      or not (old layout).has(past)
      or layout.layer_of(cover) == old layout.layer_of(past)
  }

  claim if self is :restack(cover, past, _) and old layout.is_under(past, cover) {
    layout.is_under(cover, past)
  }

  match self {
    :none_needed => {}
    :nudge(small) => layout = small.made(layout)
    :place(laid) => layout.lay(laid.cover, laid.pose)
    :restack(cover, past, _) => move_past(edit layout, cover, past)
  }
}

fn move_past(edit layout: Layout, cover: Int, past: Int) {
  if layout.layer_of(past) is some(layer) { layout.restack(cover, layer) }
}

fn Hint.followed(self, layout: Layout) -> Layout {
  var after = copy layout
  @follow(edit after)
  after
}

// The cover that's to be moved, and where its green line is drawn.
pub fn Hint.green_line(self, layout: Layout) -> Laid? {
  match self {
    :nudge(small) => Laid { cover: small.cover, pose: try small.pose(layout) }
    :place(laid) => laid
    :none_needed | :restack(_, _, _) => none
  }
}

// No drag or turn brings a cover onto its green line while it's the other side up.
pub fn Hint.needs_flip(self, layout: Layout) -> Bool {
  claim result == any laid in layout.layers {
    @followed(layout).pose_of(laid.cover) is some(after)
      and after.is_flipped != laid.pose.is_flipped
  }

  self is :place(laid)
    and layout.pose_of(laid.cover) is some(pose)
    and pose.is_flipped != laid.pose.is_flipped
}

fn misordered(kit: Kit, layout: Layout) -> Hint? {
  require layout.fits(kit.covers.size)
  proved require not tent.sheds_rain(layout, kit.shapes())
  claim if result is some(hint) {
    is_right(hint, kit, layout)
  } else {
    not tent.has_dry_order(layout, kit.shapes())
  }

  runs = kit.runs(layout)
  prove every dry: Layout {
    if tent.is_drawn_from(dry, layout) and tent.sheds_rain(dry, kit.shapes()) {
      layout.layers.size > 1
        and any rank: List<Int> { order.is_dry_by(runs, rank, layout.layers.size) }
    }
  } by {
    tent.a_dry_order_shows_in_the_runs(dry, layout, kit.shapes(), runs)
  }

  move = try order.best_restack(runs, layout.layers.size)
  (cover, past) = (layout.layers[move.from].cover, layout.layers[move.to].cover)
  var after = copy layout
  move_past(edit after, cover, past)
  Hint.restack(cover, past, leaves_dry: tent.is_dry(after, kit.shapes()))
}

fn nudged(kit: Kit, layout: Layout) -> Hint? { Hint.nudge(try nudge.find(layout, kit.shapes())) }

fn toward_answer(kit: Kit, layout: Layout) -> Hint? {
  answer = fit.best(kit.answer, layout)
  far_out(kit, answer, layout) else furthest_out(kit, answer, layout)
}

fn far_out(kit: Kit, answer: Layout, layout: Layout) -> Hint? {
  Hint.place(try answer.layers.first_where(wanted => {
    pose = layout.pose_of(wanted.cover) else return true
    pose != wanted.pose and distance_from_line(kit, wanted, pose) > near_enough
  }))
}

// No hand is exact, so she points at the worst of the covers that aren't quite right.
fn furthest_out(kit: Kit, answer: Layout, layout: Layout) -> Hint? {
  proved require every laid in answer.layers { layout.has(laid.cover) }

  inexact = answer.layers.filter(wanted => layout.pose_of(wanted.cover) != wanted.pose)
  Hint.place(try inexact.max_by(wanted => {
    distance_from_line(kit, wanted, layout.pose_of(wanted.cover) else never)
  }))
}

// How far a cover strays from the line that's drawn for it. An oblong fits either way round.
fn distance_from_line(kit: Kit, wanted: Laid, pose: Pose) -> F64 {
  shape = kit.covers[wanted.cover].shape
  line = shape.map(corner => footprint.unrolled(wanted.pose, corner))
  cover = shape.map(corner => footprint.unrolled(pose, corner))

  // A point and its opposite are the same place on the tent.
  min(cover.distance_from(line), cover.map(corner => -corner).distance_from(line))
}
