// Grandmother's advice. It leads to the camp's known answer one move at a time, though there are
// many other ways to make a tent dry.
import ./camp { Kit }
import ./footprint
import ./layout { Laid, Layout, Pose }
import ./tent

// `cover` and `under` are covers.
pub type Hint = none_needed | place(Laid) | tuck(cover: Int, under: Int)

// She only fusses over a cover that's nearly right once everything else has been mended.
const near_enough = 18.0

pub fn next(kit: Kit, layout: Layout) -> Hint {
  claim (result == :none_needed) == tent.sheds_rain(layout, kit.shapes())
  claim result == :none_needed or is_toward(kit.answer, layout, result)

  find(kit, layout) else panic("every camp's answer is dry")
}

// Grandmother always has something to say, so long as her own answer is dry.
fn find(kit: Kit, layout: Layout) -> Hint? {
  claim if tent.sheds_rain(kit.answer, kit.shapes()) { result is not none }

  claim (result == some(:none_needed)) == tent.sheds_rain(layout, kit.shapes())
  claim if result is some(hint) { hint == :none_needed or is_toward(kit.answer, layout, hint) }

  if tent.is_dry(layout, kit.shapes()) { return Hint.none_needed }
  prove if layout.includes(kit.answer) { not tent.sheds_rain(kit.answer, kit.shapes()) } by {
    if tent.sheds_rain(kit.answer, kit.shapes()) {
      tent.spare_covers_do_no_harm(kit.answer, layout, kit.shapes())
    }
  }

  far_out(kit, layout) else misordered(kit.answer, layout) else furthest_out(kit, layout)
}

// The hint names something that the answer has and the layout hasn't.
spec fn is_toward(answer: Layout, layout: Layout, hint: Hint) -> Bool {
  match hint {
    :none_needed => false
    :place(laid) => answer.layers.has(laid) and layout.pose_of(laid.cover) != laid.pose
    :tuck(cover, under) => answer.is_under(cover, under) and layout.is_under(under, cover)
  }
}

pub fn Hint.follow(self, edit layout: Layout) {
  claim match self {
    :none_needed => layout == old layout
    :place(laid) => layout.pose_of(laid.cover) == laid.pose
    :tuck(cover, under) => if old layout.is_under(under, cover) { layout.is_under(cover, under) }
  }

  match self {
    :none_needed => {}
    :place(laid) => layout.lay(laid.cover, laid.pose)
    :tuck(cover, under) => if layout.layer_of(under) is some(layer) { layout.restack(cover, layer) }
  }
}

fn far_out(kit: Kit, layout: Layout) -> Hint? {
  Hint.place(try kit.answer.layers.first_where(wanted => {
    pose = layout.pose_of(wanted.cover) else return true
    pose != wanted.pose and distance_from_line(kit, wanted, pose) > near_enough
  }))
}

// No hand is exact, so she points at the worst of the covers that aren't quite right.
fn furthest_out(kit: Kit, layout: Layout) -> Hint? {
  proved require every laid in kit.answer.layers { layout.has(laid.cover) }

  inexact = kit.answer.layers.filter(wanted => layout.pose_of(wanted.cover) != wanted.pose)
  Hint.place(try inexact.max_by(wanted => {
    distance_from_line(kit, wanted, layout.pose_of(wanted.cover) else never)
  }))
}

// How far a cover strays from the line that's drawn for it. An oblong fits either way round.
fn distance_from_line(kit: Kit, wanted: Laid, pose: Pose) -> F64 {
  shape = kit.covers[wanted.cover].shape
  line = shape.map(corner => footprint.unrolled(wanted.pose, corner))
  cover = shape.map(corner => footprint.unrolled(pose, corner))

  // A point and its opposite are the same place on the tent.
  min(cover.distance_from(line), cover.map(corner => -corner).distance_from(line))
}

// Finds the innermost layer at which the order differs from the answer's, leaving out spare covers.
fn misordered(answer: Layout, layout: Layout) -> Hint? {
  proved require every laid in answer.layers { layout.has(laid.cover) }
  claim if result is some(hint) { is_toward(answer, layout, hint) }
  claim if result is none {
    every upper in 0..answer.layers.size {
      every lower in 0..upper {
        layout.is_under(answer.layers[lower].cover, answer.layers[upper].cover)
      }
    }
  }

  var matched = 0
  for layer, laid in layout.layers {
    invariant every at, wanted in answer.layers {
      (at < matched) == (layout.layer_of(wanted.cover) is some(found) and found < layer)
    }

    invariant every upper in 0..matched {
      every lower in 0..upper {
        layout.is_under(answer.layers[lower].cover, answer.layers[upper].cover)
      }
    }

    if not answer.has(laid.cover) { continue }
    wanted = answer.layers[matched].cover
    if wanted != laid.cover { return Hint.tuck(wanted, laid.cover) }
    matched += 1
  }

  none
}
