// Grandmother's advice. She starts from the player's tent, and only turns to the camp's known
// answer when neither a new order nor a nudge would make it dry.
import ./camp { Kit }
import ./fit
import ./footprint
import ./layout { Laid, Layout, Pose }
import ./nudge { Nudge }
import ./order
import ./tent

// A `restack` makes the tent dry, and a `reorder` is a step on the way. In both, `cover` goes just
// over or under the cover `past`, whichever side it isn't on now.
pub type Hint =
  | none_needed
  | restack(cover: Int, past: Int)
  | reorder(cover: Int, past: Int)
  | nudge(Nudge)
  | place(Laid)

// She only fusses over a cover that's nearly right once everything else has been mended.
const near_enough = 18.0

pub fn next(kit: Kit, layout: Layout) -> Hint {
  claim (result == :none_needed) == tent.sheds_rain(layout, kit.shapes())
  claim if result is :place(laid) { is_toward(fit.best(kit.answer, layout), layout, laid) }

  find(kit, layout) else panic("every camp's answer is dry")
}

// Grandmother always has something to say, so long as her own answer is dry.
fn find(kit: Kit, layout: Layout) -> Hint? {
  claim if tent.sheds_rain(kit.answer, kit.shapes()) { result is not none }

  claim (result == some(:none_needed)) == tent.sheds_rain(layout, kit.shapes())
  claim if result is some(:place(laid)) { is_toward(fit.best(kit.answer, layout), layout, laid) }

  if tent.is_dry(layout, kit.shapes()) { return Hint.none_needed }
  misordered(kit, layout) else nudged(kit, layout) else toward_answer(kit, layout)
}

// The answer has this cover in this place, and the layout hasn't.
spec fn is_toward(answer: Layout, layout: Layout, laid: Laid) -> Bool {
  answer.layers.has(laid) and layout.pose_of(laid.cover) != laid.pose
}

pub fn Hint.follow(self, edit layout: Layout) {
  claim match self {
    :none_needed => layout == old layout
    :nudge(small) => layout == small.made(old layout)
    :place(laid) => layout.pose_of(laid.cover) == laid.pose
    :restack(cover, past) | :reorder(cover, past) => (if old layout.is_under(past, cover) {
      layout.is_under(cover, past)
    }) and (if old layout.is_under(cover, past) { layout.is_under(past, cover) })
  }

  match self {
    :none_needed => {}
    :nudge(small) => layout = small.made(layout)
    :place(laid) => layout.lay(laid.cover, laid.pose)
    :restack(cover, past) | :reorder(cover, past) => if layout.layer_of(past) is some(layer) {
      layout.restack(cover, layer)
    }
  }
}

// The cover that's to be moved, and where its green line is drawn.
pub fn Hint.green_line(self, layout: Layout) -> Laid? {
  match self {
    :nudge(small) => Laid { cover: small.cover, pose: try small.pose(layout) }
    :place(laid) => laid
    :none_needed | :restack(_, _) | :reorder(_, _) => none
  }
}

fn misordered(kit: Kit, layout: Layout) -> Hint? {
  move = try order.best_restack(kit.runs(layout), layout.layers.size)
  (cover, past) = (layout.layers[move.from].cover, layout.layers[move.to].cover)
  var after = copy layout
  Hint.restack(cover, past).follow(edit after)
  if tent.is_dry(after, kit.shapes()) {
    Hint.restack(cover, past)
  } else {
    Hint.reorder(cover, past)
  }
}

fn nudged(kit: Kit, layout: Layout) -> Hint? { Hint.nudge(try nudge.find(layout, kit.shapes())) }

fn toward_answer(kit: Kit, layout: Layout) -> Hint? {
  answer = fit.best(kit.answer, layout)
  far_out(kit, answer, layout) else furthest_out(kit, answer, layout)
}

fn far_out(kit: Kit, answer: Layout, layout: Layout) -> Hint? {
  Hint.place(try answer.layers.first_where(wanted => {
    pose = layout.pose_of(wanted.cover) else return true
    pose != wanted.pose and distance_from_line(kit, wanted, pose) > near_enough
  }))
}

// No hand is exact, so she points at the worst of the covers that aren't quite right.
fn furthest_out(kit: Kit, answer: Layout, layout: Layout) -> Hint? {
  proved require every laid in answer.layers { layout.has(laid.cover) }

  inexact = answer.layers.filter(wanted => layout.pose_of(wanted.cover) != wanted.pose)
  Hint.place(try inexact.max_by(wanted => {
    distance_from_line(kit, wanted, layout.pose_of(wanted.cover) else never)
  }))
}

// How far a cover strays from the line that's drawn for it. An oblong fits either way round.
fn distance_from_line(kit: Kit, wanted: Laid, pose: Pose) -> F64 {
  shape = kit.covers[wanted.cover].shape
  line = shape.map(corner => footprint.unrolled(wanted.pose, corner))
  cover = shape.map(corner => footprint.unrolled(pose, corner))

  // A point and its opposite are the same place on the tent.
  min(cover.distance_from(line), cover.map(corner => -corner).distance_from(line))
}
